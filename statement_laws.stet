// Laws about whole statements, which compare one with exact arithmetic, or with another statement.

import ./access { find_routes }
import ./bands {
  after_bands_of, after_bands_of_each, hundredths, lists_bands, more_floor_never_counts_less,
  one_list_of_bands,
}
import ./closets {
  each_closet_counts_once, has_right_closets, less_floor_never_gives_more, storage_floor,
}
import ./doors { joins_distant_rooms }
import ./floor_area { accounts_for, doors_except, has_every_cut, measure, qualifies }
import ./floors { areas_reaching }
import ./geometry/outline { twice_the_area }
import ./home { Door, Home, Room }
import ./openings { openings_cut_from }
import ./rules { BedroomRules, Rules }
import ./statement { RoomStatement }
import ./valid_input {
  are_valid_bands, are_valid_rules, has_allowed_percents, is_valid_home, sorted_bands_are_valid,
}

// The laws below are about any lines that meet `are_lines_of`. This shows that `measure`'s do.
pub fn lines_of(home: Home, rules: Rules) -> List<RoomStatement>? {
  claim (result is not none)
    == (is_valid_home(home) and are_valid_rules(rules) and has_allowed_percents(home, rules))
  claim if result is some(lines) { are_lines_of(lines, home, rules) }

  statement = measure(home, rules) catch _ { return none }
  proof same_doors(home.doors, statement.stray_doors, home, rules.max_wall_thickness)
  prove doors_except(home, statement.stray_doors) == fitting_doors(home, rules.max_wall_thickness)
  statement.rooms
}

spec fn are_lines_of(lines: [RoomStatement], home: Home, rules: Rules) -> Bool {
  doors = fitting_doors(home, rules.max_wall_thickness)

  lines.size == home.rooms.size
    and (every i, room in home.rooms { is_line_of(lines[i], room, home, rules) })
    and has_right_closets(lines, home.rooms, doors, rules.bedroom)
}

spec fn is_line_of(line: RoomStatement, room: Room, home: Home, rules: Rules) -> Bool {
  line.area == twice_the_area(room.outline) / 2
    and accounts_for(line, room, rules)
    and has_every_cut(line, room, home, rules)
    and line.is_bedroom == qualifies(line, room, rules)
    and if rules.bedroom.access is some(rule) {
      line.route.is_empty()
        != find_routes(home.rooms, fitting_doors(home, rules.max_wall_thickness), rule)
          .has(room.name)
    } else {
      true
    }
}

spec fn fitting_doors(home: Home, max_wall_thickness: Int?) -> [Door] {
  opaque

  claim result.size <= home.doors.size
  claim every door in result { home.doors.has(door) }

  home.doors.filter(door => not is_stray(door, home, max_wall_thickness))
}

spec fn is_stray(door: Door, home: Home, max_wall_thickness: Int?) -> Bool {
  max_wall_thickness is some(limit) and joins_distant_rooms(door, home, limit)
}

proof fn same_doors(doors: [Door], strays: [Door], home: Home, max_wall_thickness: Int?) {
  require every door in doors { strays.has(door) == is_stray(door, home, max_wall_thickness) }
  claim doors.filter(door => not strays.has(door))
    == doors.filter(door => not is_stray(door, home, max_wall_thickness))

  if not doors.is_empty() {
    same_doors(doors[..doors.size - 1], strays, home, max_wall_thickness)
  }
}

// `exact` has the true floor that reaches each height, in units of 1 / `scale` cm². So long as the
// geometry overstates none of those, the room includes no more than they'd give with no rounding.
pub proof fn rounding_never_adds(
  line: RoomStatement,
  room: Room,
  home: Home,
  rules: Rules,
  exact: [Int],
  scale: Int,
) {
  spec rising = rules.rising_bands()
  spec rounded = areas_reaching(room, home, rules)

  require are_valid_bands(rules) and is_line_of(line, room, home, rules)
  require scale > 0
    and exact.size == rounded.size
    and every i, area in rounded { area * scale <= exact[i] }

  claim line.included * scale * 100 * 100 <= line.percent * hundredths(rising, exact)

  more_floor_never_counts_less(rising, rounded, exact, scale, 100)
  after_bands = after_bands_of(line)
  prove lists_bands(line.bands, rules.min_height, rising, rounded)
  prove line.bands.sum(band => band.area * band.percent) >= 0
  prove after_bands * 100 * scale <= hundredths(rising, exact)
  prove line.percent >= 0 and line.included * 100 <= after_bands * line.percent
}

pub proof fn bands_never_add(
  before: [RoomStatement],
  after: [RoomStatement],
  at: Size,
  home: Home,
  rules: Rules,
) {
  spec unbanded = Rules { ..rules, height_bands: [] }

  require are_lines_of(before, home, unbanded) and are_lines_of(after, home, rules)
  require at < home.rooms.size

  claim after[at].included <= before[at].included
  claim after[at].closet_area <= before[at].closet_area
  claim before[at].is_bedroom or not after[at].is_bedroom

  prove every i, room in home.rooms {
    after_bands_of_each(after)[i] <= after_bands_of_each(before)[i]
  } by {
    bands_never_add_floor(before[i], after[i], room, home, rules)
  }

  doors = fitting_doors(home, rules.max_wall_thickness)

  // Which closets are a room's own doesn't depend on the bands, so they can only lose floor.
  less_floor_never_gives_more(
    at,
    home.rooms,
    doors,
    after_bands_of_each(after),
    after_bands_of_each(before),
  )
  bands_never_add_floor(before[at], after[at], home.rooms[at], home, rules)
}

proof fn bands_never_add_floor(
  before: RoomStatement,
  after: RoomStatement,
  room: Room,
  home: Home,
  rules: Rules,
) {
  spec unbanded = Rules { ..rules, height_bands: [] }

  require is_line_of(before, room, home, unbanded) and is_line_of(after, room, home, rules)

  claim after.included <= before.included
  claim after_bands_of(after) <= after_bands_of(before)
  claim if after.closet_area <= before.closet_area { before.is_bedroom or not after.is_bedroom }

  prove lists_bands(
    before.bands,
    rules.min_height,
    unbanded.rising_bands(),
    areas_reaching(room, home, unbanded),
  )
}

pub proof fn band_order_is_ignored(
  lines: [RoomStatement],
  others: [RoomStatement],
  at: Size,
  home: Home,
  rules: Rules,
  reordered: Rules,
) {
  require reordered == Rules { ..rules, height_bands: reordered.height_bands }
  require are_valid_bands(rules) and is_permutation(reordered.height_bands, rules.height_bands)
  require are_lines_of(lines, home, rules) and are_lines_of(others, home, reordered)
  require at < home.rooms.size
  claim has_same_floor(others[at], lines[at])
  claim others[at].closet_area == lines[at].closet_area
  claim others[at].is_bedroom == lines[at].is_bedroom

  prove every i, room in home.rooms { has_same_floor(others[i], lines[i]) } by {
    band_order_changes_no_floor(lines[i], others[i], room, home, rules, reordered)
  }

  prove after_bands_of_each(others) == after_bands_of_each(lines)
}

spec fn has_same_floor(a: RoomStatement, b: RoomStatement) -> Bool {
  a.bands == b.bands
    and a.usable == b.usable
    and a.tall_area == b.tall_area
    and a.included == b.included
    and a.excluded == b.excluded
}

proof fn band_order_changes_no_floor(
  line: RoomStatement,
  other: RoomStatement,
  room: Room,
  home: Home,
  rules: Rules,
  reordered: Rules,
) {
  require reordered == Rules { ..rules, height_bands: reordered.height_bands }
  require are_valid_bands(rules) and is_permutation(reordered.height_bands, rules.height_bands)
  require is_line_of(line, room, home, rules) and is_line_of(other, room, home, reordered)
  claim has_same_floor(other, line)

  sorted_bands_are_valid(rules)
  permutation_sorted(reordered.rising_bands(), rules.rising_bands(), (a, b) => a.below < b.below)
  unfold openings_cut_from(room, home, rules)
  unfold openings_cut_from(room, home, reordered)
  prove areas_reaching(room, home, rules) == areas_reaching(room, home, reordered)
  one_list_of_bands(
    line.bands,
    other.bands,
    rules.min_height,
    rules.rising_bands(),
    areas_reaching(room, home, rules),
  )
}

pub proof fn closets_never_take_away(
  before: [RoomStatement],
  after: [RoomStatement],
  at: Size,
  home: Home,
  rules: Rules,
) {
  spec without = Rules { ..rules, bedroom: BedroomRules { ..rules.bedroom, count_closets: false } }

  require are_valid_bands(rules) and at < home.rooms.size
  require are_lines_of(before, home, without) and are_lines_of(after, home, rules)

  claim has_same_floor(after[at], before[at])
  claim after[at].is_bedroom or not before[at].is_bedroom

  room = home.rooms[at]
  sorted_bands_are_valid(rules)
  unfold openings_cut_from(room, home, rules)
  unfold openings_cut_from(room, home, without)
  prove without.rising_bands() == rules.rising_bands()
  prove areas_reaching(room, home, rules) == areas_reaching(room, home, without)
  one_list_of_bands(
    after[at].bands,
    before[at].bands,
    rules.min_height,
    rules.rising_bands(),
    areas_reaching(room, home, rules),
  )
  prove every floor in after_bands_of_each(after) { floor >= 0 }
  prove after[at].closet_area >= 0 and before[at].closet_area == 0
}

// Between them, the bedrooms are never given more storage than the home has.
pub proof fn no_storage_is_counted_twice(lines: [RoomStatement], home: Home, rules: Rules) {
  require are_lines_of(lines, home, rules)
  claim lines.sum(line => line.closet_area) <= storage_floor(lines)

  if rules.bedroom.count_closets {
    doors = fitting_doors(home, rules.max_wall_thickness)
    each_closet_counts_once(lines.map(line => line.closet_area), lines, home.rooms, doors)
  }
}
