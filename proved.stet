// What's proved by comparing a statement with exact arithmetic, or with another statement.

import ./access { find_routes }
import ./bands { hundredths, lists_bands, more_floor_never_counts_less, one_list_of_bands }
import ./doors { joins_distant_rooms }
import ./floor_area { accounts_for, doors_except, has_every_cut, measure, qualifies }
import ./floors { areas_reaching }
import ./geometry/outline { twice_the_area }
import ./home { Door, Home, Room }
import ./openings { holes_in }
import ./rules { Rules }
import ./statement { RoomStatement }
import ./valid_input {
  are_valid_bands, are_valid_rules, has_allowed_percents, is_valid_home, sorted_bands_are_valid,
}

// The laws below are about any line that meets `is_line_of`. This shows that all of `measure`'s do.
pub fn line_at(index: Size, home: Home, rules: Rules) -> RoomStatement? {
  require index < home.rooms.size
  claim (result is not none)
    == (is_valid_home(home) and are_valid_rules(rules) and has_allowed_percents(home, rules))
  claim if result is some(line) { is_line_of(line, home.rooms[index], home, rules) }

  statement = measure(home, rules) catch _ { return none }
  proof same_doors(home.doors, statement.stray_doors, home, rules.max_wall_thickness)
  prove doors_except(home, statement.stray_doors) == fitting_doors(home, rules.max_wall_thickness)
  statement.rooms[index]
}

spec fn is_line_of(line: RoomStatement, room: Room, home: Home, rules: Rules) -> Bool {
  line.area == twice_the_area(room.outline) / 2
    and accounts_for(line, room, rules)
    and has_every_cut(line, room, home, rules)
    and line.is_bedroom == qualifies(line, room, rules)
    and if rules.bedroom.access is some(rule) {
      line.route.is_empty()
        != find_routes(home.rooms, fitting_doors(home, rules.max_wall_thickness), rule)
          .has(room.name)
    } else {
      true
    }
}

spec fn fitting_doors(home: Home, max_wall_thickness: Int?) -> [Door] {
  opaque

  claim result.size <= home.doors.size
  claim every door in result { home.doors.has(door) }

  home.doors.filter(door => not is_stray(door, home, max_wall_thickness))
}

spec fn is_stray(door: Door, home: Home, max_wall_thickness: Int?) -> Bool {
  max_wall_thickness is some(limit) and joins_distant_rooms(door, home, limit)
}

proof fn same_doors(doors: [Door], strays: [Door], home: Home, max_wall_thickness: Int?) {
  require every door in doors { strays.has(door) == is_stray(door, home, max_wall_thickness) }
  claim doors.filter(door => not strays.has(door))
    == doors.filter(door => not is_stray(door, home, max_wall_thickness))

  if not doors.is_empty() {
    same_doors(doors[..doors.size - 1], strays, home, max_wall_thickness)
  }
}

// `exact` has the true floor that reaches each height, in units of 1 / `scale` cm². So long as the
// geometry overstates none of those, the room includes no more than they'd give with no rounding.
pub proof fn rounding_never_adds(
  line: RoomStatement,
  room: Room,
  home: Home,
  rules: Rules,
  exact: [Int],
  scale: Int,
) {
  spec rising = rules.rising_bands()
  spec rounded = areas_reaching(room, home, rules)

  require are_valid_bands(rules) and is_line_of(line, room, home, rules)
  require scale > 0
    and exact.size == rounded.size
    and every i, area in rounded { area * scale <= exact[i] }

  claim line.included * scale * 100 * 100 <= line.percent * hundredths(rising, exact)

  more_floor_never_counts_less(rising, rounded, exact, scale, 100)
  counted = line.usable - line.excluded.reduced
  prove lists_bands(line.bands, rules.min_height, rising, rounded)
  prove line.bands.sum(band => band.area * band.percent) >= 0
  prove counted * 100 * scale <= hundredths(rising, exact)
  prove line.percent >= 0 and line.included * 100 <= counted * line.percent
}

pub proof fn bands_never_add(
  before: RoomStatement,
  after: RoomStatement,
  room: Room,
  home: Home,
  rules: Rules,
) {
  spec unbanded = Rules { ..rules, height_bands: [] }

  require is_line_of(before, room, home, unbanded) and is_line_of(after, room, home, rules)

  claim after.included <= before.included
  claim before.is_bedroom or not after.is_bedroom

  prove lists_bands(
    before.bands,
    rules.min_height,
    unbanded.rising_bands(),
    areas_reaching(room, home, unbanded),
  )
}

pub proof fn band_order_is_ignored(
  line: RoomStatement,
  other: RoomStatement,
  room: Room,
  home: Home,
  rules: Rules,
  reordered: Rules,
) {
  require reordered == Rules { ..rules, height_bands: reordered.height_bands }
  require are_valid_bands(rules) and is_permutation(reordered.height_bands, rules.height_bands)
  require is_line_of(line, room, home, rules) and is_line_of(other, room, home, reordered)
  claim other.bands == line.bands
    and other.usable == line.usable
    and other.tall_area == line.tall_area
  claim other.included == line.included and other.excluded == line.excluded
  claim other.is_bedroom == line.is_bedroom

  sorted_bands_are_valid(rules)
  permutation_sorted(reordered.rising_bands(), rules.rising_bands(), (a, b) => a.below < b.below)
  unfold holes_in(room, home, rules)
  unfold holes_in(room, home, reordered)
  prove areas_reaching(room, home, rules) == areas_reaching(room, home, reordered)
  one_list_of_bands(
    line.bands,
    other.bands,
    rules.min_height,
    rules.rising_bands(),
    areas_reaching(room, home, rules),
  )
}
