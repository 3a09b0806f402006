// Works out a home's advertisable area from its room outlines and an agency's measuring rules.

import ./access { Routes, find_routes, is_route_to }
import ./areas { area_left }
import ./bands { after_bands_by_rule, after_bands_of, after_bands_of_each, area_after_bands }
import ./bedrooms { Evidence, meets_conditions, names_what_is_missed, shortfalls }
import ./checks { Problem, check_home, check_room_percents, check_rules }
import ./closets { find_closet_areas, has_right_closets }
import ./doors { find_stray_doors, joins_distant_rooms }
import ./floors {
  Floor, are_bands_of, area_reaching, bands_count_in_part, has_ceiling_below, measure_floors,
  tall_height,
}
import ./geometry/outline { twice_the_area }
import ./home { Door, Home, Room }
import ./openings { names_stray_openings, openings_cut_from }
import ./overlaps { is_reported, is_true_of, keepers_of, loses_floor_to, shares_floor }
import ./rules { Rules }
import ./statement { Exclusions, Overlap, RoomStatement, Statement, totals_of }
import ./valid_input { are_valid_rules, has_allowed_percents, is_valid_home }

// Returns a room-by-room statement, or fails if the home can't be measured.
export fn measure(home: Home, rules: Rules) -> Statement fails Problem {
  claim succeeds
    == (is_valid_home(home) and are_valid_rules(rules) and has_allowed_percents(home, rules))

  claim if succeeds {
    result.rooms.size == home.rooms.size
      and every i, room in home.rooms { accounts_for(result.rooms[i], room, rules) }
  }

  // A room's area is its outline's, rounded down.
  claim if succeeds {
    every i, room in home.rooms { result.rooms[i].area == twice_the_area(room.outline) / 2 }
  }

  // Two rooms that share floor are reported, one way round, and every report is true.
  claim if succeeds {
    every i, a in home.rooms {
      every j, b in home.rooms {
        if i != j and shares_floor(a, b) and shares_floor(b, a) {
          is_reported(a, b, result.overlaps) != is_reported(b, a, result.overlaps)
        }
      }
    }
  }

  claim if succeeds {
    every report in result.overlaps { is_true_of(report, home.rooms) }
  }

  // A room's figures are what's left of its outline after each cut that's due.
  claim if succeeds {
    every i, room in home.rooms { has_every_cut(result.rooms[i], room, home, rules) }
  }

  // The rooms that are cut from a room are the ones that it's reported to yield to.
  claim if succeeds {
    every room in home.rooms {
      every other in home.rooms {
        is_reported(room, other, result.overlaps) == loses_floor_to(room, other)
      }
    }
  }

  // No floor is excluded as an overlap without a report.
  claim if succeeds {
    every i, room in home.rooms {
      result.rooms[i].excluded.overlap == 0
        or any other in home.rooms { is_reported(room, other, result.overlaps) }
    }
  }

  claim if succeeds { names_stray_openings(result.stray_openings, home) }

  // A door is reported exactly when its rooms are on one story, and too far apart.
  claim if succeeds {
    every door: Door {
      result.stray_doors.has(door)
        == (home.doors.has(door)
          and rules.max_wall_thickness is some(limit)
          and joins_distant_rooms(door, home, limit))
    }
  }

  claim if succeeds {
    has_right_closets(
      result.rooms,
      home.rooms,
      doors_except(home, result.stray_doors),
      rules.bedroom,
    )
  }

  // A room is a bedroom exactly when it's meant as one, and meets every condition.
  claim if succeeds {
    every i, room in home.rooms {
      result.rooms[i].is_bedroom == qualifies(result.rooms[i], room, rules)
    }
  }

  claim if succeeds {
    every i, room in home.rooms { has_right_shortfalls(result.rooms[i], room, rules) }
  }

  // A route that's given is one that the access rule allows, and none is missed.
  claim if succeeds and rules.bedroom.access is some(rule) {
    every line in result.rooms {
      line.route.is_empty()
        or is_route_to(
          line.name,
          line.route,
          home.rooms,
          doors_except(home, result.stray_doors),
          rule,
        )
    }
  }

  claim if succeeds and rules.bedroom.access is some(rule) {
    every line in result.rooms {
      line.route.is_empty()
        != find_routes(home.rooms, doors_except(home, result.stray_doors), rule).has(line.name)
    }
  }

  claim if succeeds {
    every i, room in home.rooms { not misleads(result.rooms[i], room, rules) }
  }

  // A height rule always rules something out: a room with no headroom never passes one.
  claim if succeeds and rules.bedroom.height is not none {
    every i, room in home.rooms {
      if room.ceiling_height == 0 { not result.rooms[i].is_bedroom }
    }
  }

  claim if succeeds { has_right_totals(result) }

  check_home(home)
  check_rules(rules)
  check_room_percents(home, rules)

  stray_doors = if rules.max_wall_thickness is some(limit) {
    find_stray_doors(home, limit)
  } else {
    []
  }

  routes = if rules.bedroom.access is some(rule) {
    find_routes(home.rooms, doors_except(home, stray_doors), rule)
  } else {
    Routes()
  }

  survey = measure_floors(home, rules)
  closet_areas = if rules.bedroom.count_closets {
    after_bands = survey.floors.map(floor => area_after_bands(floor.usable, floor.bands))
    prove after_bands == survey.floors.map(floor => after_bands_by_rule(floor.usable, floor.bands))
    find_closet_areas(home.rooms, doors_except(home, stray_doors), after_bands)
  } else {
    List.filled(home.rooms.size, 0)
  }

  var rooms = List<RoomStatement>()
  for i, room in home.rooms {
    invariant rooms.size == i and every k, line in rooms { shows(line, survey.floors[k]) }
    invariant every k, line in rooms { line.closet_area == closet_areas[k] }

    proof bands_count_in_part(survey.floors[i].bands, room, home, rules)
    rooms.push(
      room_statement(room, survey.floors[i], closet_areas[i], routes.get(room.name) else [], rules)
    )
  }

  prove after_bands_of_each(rooms)
    == survey.floors.map(floor => after_bands_by_rule(floor.usable, floor.bands))
  Statement {
    totals: totals_of(rooms),
    rooms,
    overlaps: survey.overlaps,
    stray_openings: survey.stray_openings,
    stray_doors,
  }
}

pub fn doors_except(home: Home, strays: [Door]) -> List<Door> {
  claim every door in result { home.doors.has(door) and not strays.has(door) }
  claim every door in home.doors { strays.has(door) or result.has(door) }

  home.doors.filter(door => not strays.has(door))
}

fn room_statement(
  room: Room,
  floor: Floor,
  closet_area: Int,
  route: [Text],
  rules: Rules,
) -> RoomStatement {
  proved require every band in floor.bands { 1 <= band.percent <= 99 }
  proved require 0 <= share_by_use(room, rules) <= 100
  claim accounts_for(result, room, rules)
  claim result.is_bedroom == qualifies(result, room, rules)
  claim has_right_shortfalls(result, room, rules)
  claim result.route == route and result.closet_area == closet_area and shows(result, floor)

  after_bands = area_after_bands(floor.usable, floor.bands)
  percent = rules.percent_for(room)
  included = after_bands * percent / 100
  tall_area = if percent == 0 { 0 } else { floor.tall }

  evidence = Evidence {
    included,
    closet_area,
    usable: floor.usable,
    tall_area,
    is_reachable: not route.is_empty(),
  }

  missed = if room.use == :bedroom { shortfalls(room, evidence, rules.bedroom) } else { [] }
  RoomStatement {
    name: room.name,
    story: room.story,
    use: room.use,
    area: floor.whole,
    usable: floor.usable,
    bands: floor.bands,
    percent,
    included,
    excluded: Exclusions {
      overlap: floor.whole - floor.own,
      opening: floor.own - floor.solid,
      low_ceiling: floor.solid - floor.usable,
      reduced: floor.usable - after_bands,
      by_use: after_bands - included,
    },
    tall_area,
    closet_area,
    route,
    is_bedroom: room.use == :bedroom and missed.is_empty(),
    shortfalls: missed,
  }
}

spec fn shows(line: RoomStatement, floor: Floor) -> Bool {
  line.area == floor.whole
    and line.excluded.overlap == floor.whole - floor.own
    and line.excluded.opening == floor.own - floor.solid
    and line.usable == floor.usable
    and line.bands == floor.bands
    and (line.percent == 0 or line.tall_area == floor.tall)
}

// The line is about this room, its parts add up, and it only includes what the room's use allows.
pub spec fn accounts_for(line: RoomStatement, room: Room, rules: Rules) -> Bool {
  out = line.excluded

  line.name == room.name
    and line.story == room.story
    and line.use == room.use
    and line.included + out.overlap + out.opening + out.low_ceiling + out.reduced + out.by_use
      == line.area
    and line.included + out.reduced + out.by_use == line.usable
    and line.usable >= line.tall_area >= 0
    and line.included >= 0
    and out.overlap >= 0
    and out.opening >= 0
    and out.low_ceiling >= 0
    and out.reduced >= 0
    and out.by_use >= 0
    and after_bands_of(line) == after_bands_by_rule(line.usable, line.bands)
    and (every band in line.bands { band.area > 0 })
    and 0 <= line.percent <= 100
    and line.percent == share_by_use(room, rules)
    and line.included == after_bands_of(line) * line.percent / 100
    and (line.percent > 0 or line.tall_area == 0)
}

spec fn share_by_use(room: Room, rules: Rules) -> Int {
  given = match room.use {
    :storage if not rules.include_storage => rules.storage_share
    :balcony if not rules.include_balconies => rules.balcony_share
    else => return 100
  }

  share = given else return 0
  if room.percent == 0 { share.percent } else { room.percent }
}

pub spec fn has_every_cut(line: RoomStatement, room: Room, home: Home, rules: Rules) -> Bool {
  out = line.excluded
  kept = keepers_of(room, home)

  line.area - out.overlap == area_left(room.outline, kept)
    and line.area - out.overlap - out.opening
      == area_left(room.outline, kept, openings_cut_from(room, home, rules))
    and line.usable == area_reaching(rules.min_height, room, home, rules)
    and are_bands_of(line.bands, room, home, rules)
    and (line.percent == 0
      or line.tall_area == area_reaching(tall_height(rules), room, home, rules))
}

pub spec fn qualifies(line: RoomStatement, room: Room, rules: Rules) -> Bool {
  room.use == :bedroom and meets_conditions(room, evidence_in(line), rules.bedroom)
}

spec fn has_right_shortfalls(line: RoomStatement, room: Room, rules: Rules) -> Bool {
  opaque

  if room.use != :bedroom { return line.shortfalls.is_empty() }
  names_what_is_missed(line.shortfalls, room, evidence_in(line), rules.bedroom)
}

spec fn evidence_in(line: RoomStatement) -> Evidence {
  Evidence {
    included: line.included,
    closet_area: line.closet_area,
    usable: line.usable,
    tall_area: line.tall_area,
    is_reachable: not line.route.is_empty(),
  }
}

// What a buyer would complain of, on walking into the room.
spec fn misleads(line: RoomStatement, room: Room, rules: Rules) -> Bool {
  line.included > line.area
    or (line.included > 0 and has_ceiling_below(room, rules.min_height))
    or (line.is_bedroom and line.included == 0)
    or (line.is_bedroom and rules.bedroom.window is not none and room.windows.is_empty())
    or (line.is_bedroom
      and rules.bedroom.height is some(rule)
      and has_ceiling_below(room, rule.height))
}

spec fn has_right_totals(statement: Statement) -> Bool {
  rooms = statement.rooms
  totals = statement.totals

  totals.advertisable == rooms.sum(line => line.included)
    and totals.advertisable + totals.excluded == rooms.sum(line => line.area)
    and totals.living
      == rooms.sum(line => if line.use is :storage | :balcony { 0 } else { after_bands_of(line) })
    and totals.storage
      == rooms.sum(line => if line.use == :storage { after_bands_of(line) } else { 0 })
    and totals.balcony
      == rooms.sum(line => if line.use == :balcony { after_bands_of(line) } else { 0 })
    and totals.bedrooms == rooms.count(line => line.is_bedroom)
}
