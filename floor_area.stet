// Works out a home's advertisable area from its room outlines and an agency's measuring rules.

import ./access { Routes, find_routes, is_route_to }
import ./bedrooms { Evidence, meets_conditions, shortfalls }
import ./checks { Problem, check_home, check_rules }
import ./doors { find_stray_doors }
import ./floors { Floor, has_ceiling_below, measure_floor }
import ./footprints { Footprint }
import ./geometry/outline { twice_the_area }
import ./home { Door, Home, Room }
import ./rules { Rules }
import ./statement { Exclusions, Overlap, RoomStatement, Statement, totals_of }

// Returns a room-by-room statement, or fails if the home can't be measured.
export fn measure(home: Home, rules: Rules) -> Statement fails Problem {
  claim if succeeds {
    result.rooms.size == home.rooms.size
      and every i, room in home.rooms { accounts_for(result.rooms[i], room, rules) }
  }

  // A room's area is its outline's, rounded down.
  claim if succeeds {
    every i, room in home.rooms { result.rooms[i].area == twice_the_area(room.outline) / 2 }
  }

  // A room is a bedroom exactly when it's meant as one, and meets every condition.
  claim if succeeds {
    every i, room in home.rooms {
      result.rooms[i].is_bedroom == qualifies(result.rooms[i], room, rules)
    }
  }

  // A route that's given is one that the access rule allows, and none is missed.
  claim if succeeds and rules.bedroom.access is some(rule) {
    every line in result.rooms {
      line.route.is_empty()
        or is_route_to(
          line.name,
          line.route,
          home.rooms,
          doors_except(home, result.stray_doors),
          rule,
        )
    }
  }

  claim if succeeds and rules.bedroom.access is some(rule) {
    every line in result.rooms {
      line.route.is_empty()
        != find_routes(home.rooms, doors_except(home, result.stray_doors), rule).has(line.name)
    }
  }

  claim if succeeds {
    every i, room in home.rooms { not misleads(result.rooms[i], room, rules) }
  }

  claim if succeeds { has_right_totals(result) }

  check_home(home)
  check_rules(rules)

  footprints = home.rooms.map(room => Footprint(room.name, room.story, room.outline))
  openings = home.openings.map(opening => Footprint(opening.name, opening.story, opening.outline))
  holes = openings.filter(opening => opening.double_area / 2 >= rules.min_opening_area)

  stray_doors = if rules.max_wall_thickness is some(limit) {
    find_stray_doors(home, limit)
  } else {
    []
  }

  routes = if rules.bedroom.access is some(rule) {
    find_routes(home.rooms, doors_except(home, stray_doors), rule)
  } else {
    Routes()
  }

  var rooms = List<RoomStatement>(), overlaps = List<Overlap>()
  for i, room in home.rooms {
    keepers = find_keepers(footprints[i], footprints, edit overlaps)
    floor = measure_floor(room, footprints[i], keepers, holes, rules)
    rooms.push(room_statement(room, floor, routes.get(room.name) else [], rules))
  }

  stray_openings = openings.filter(opening => footprints.all(room => room.overlap(opening) == 0))
  Statement {
    totals: totals_of(rooms),
    rooms,
    overlaps,
    stray_openings: stray_openings.map(opening => opening.name),
    stray_doors,
  }
}

fn doors_except(home: Home, strays: [Door]) -> List<Door> {
  claim every door in result { home.doors.has(door) and not strays.has(door) }

  home.doors.filter(door => not strays.has(door))
}

// Returns the rooms that keep some of this one's floor, and reports each of them.
fn find_keepers(
  room: Footprint,
  rooms: [Footprint],
  edit overlaps: List<Overlap>,
) -> List<Footprint> {
  var keepers = List<Footprint>()
  for other in rooms {
    area = if room.yields_to(other) { room.overlap(other) } else { 0 }
    if area > 0 {
      overlaps.push(Overlap { room: room.name, yields_to: other.name, area })
      keepers.push(other)
    }
  }

  keepers
}

fn room_statement(room: Room, floor: Floor, route: [Text], rules: Rules) -> RoomStatement {
  claim accounts_for(result, room, rules)
  claim result.is_bedroom == qualifies(result, room, rules)
  claim result.route == route and result.area == floor.whole
  claim result.included <= floor.usable and result.tall_area <= floor.tall

  (included, tall_area) = if rules.includes(room.use.space) {
    (floor.usable, floor.tall)
  } else {
    (0, 0)
  }

  evidence = Evidence { area: included, tall_area, is_reachable: not route.is_empty() }
  missed = if room.use == :bedroom { shortfalls(room, evidence, rules.bedroom) } else { [] }
  RoomStatement {
    name: room.name,
    story: room.story,
    use: room.use,
    area: floor.whole,
    included,
    excluded: Exclusions {
      overlap: floor.whole - floor.own,
      opening: floor.own - floor.solid,
      low_ceiling: floor.solid - floor.usable,
      by_use: floor.usable - included,
    },
    tall_area,
    route,
    is_bedroom: room.use == :bedroom and missed.is_empty(),
    shortfalls: missed,
  }
}

// The line is about this room, its parts add up, and it only includes what the room's use allows.
spec fn accounts_for(line: RoomStatement, room: Room, rules: Rules) -> Bool {
  out = line.excluded
  is_left_out = (room.use == :storage and not rules.include_storage)
    or (room.use == :balcony and not rules.include_balconies)

  line.name == room.name
    and line.story == room.story
    and line.use == room.use
    and line.included + out.overlap + out.opening + out.low_ceiling + out.by_use == line.area
    and line.included >= line.tall_area >= 0
    and out.overlap >= 0
    and out.opening >= 0
    and out.low_ceiling >= 0
    and out.by_use >= 0
    and (if is_left_out { line.included == 0 } else { out.by_use == 0 })
}

spec fn qualifies(line: RoomStatement, room: Room, rules: Rules) -> Bool {
  room.use == :bedroom
    and meets_conditions(room, line.included, line.tall_area, rules.bedroom)
    and (rules.bedroom.access is none or not line.route.is_empty())
}

// What a buyer would complain of, on walking into the room.
spec fn misleads(line: RoomStatement, room: Room, rules: Rules) -> Bool {
  line.included > line.area
    or (line.included > 0 and has_ceiling_below(room, rules.min_height))
    or (line.is_bedroom and line.included == 0)
    or (line.is_bedroom and rules.bedroom.window is not none and room.windows.is_empty())
    or (line.is_bedroom
      and rules.bedroom.height is some(rule)
      and has_ceiling_below(room, rule.height))
}

spec fn has_right_totals(statement: Statement) -> Bool {
  rooms = statement.rooms
  totals = statement.totals

  totals.advertisable == rooms.sum(line => line.included)
    and totals.advertisable + totals.excluded == rooms.sum(line => line.area)
    and totals.living == rooms.sum(line => if line.use is :storage | :balcony {
      0
    } else {
      line.included + line.excluded.by_use
    })
    and totals.storage == rooms.sum(line => if line.use == :storage {
      line.included + line.excluded.by_use
    } else {
      0
    })
    and totals.balcony == rooms.sum(line => if line.use == :balcony {
      line.included + line.excluded.by_use
    } else {
      0
    })
    and totals.bedrooms == rooms.count(line => line.is_bedroom)
}
