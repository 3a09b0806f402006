// Works out a home's advertisable area from its room outlines and an agency's measuring rules.

import ./checks { Problem, check_home }
import ./geometry/outline { signed_double_area }
import ./home { Home, Room }
import ./rules { Rules }
import ./statement { Exclusions, RoomStatement, Statement, totals_of }

// Returns a room-by-room statement, or fails if the home can't be measured.
export fn measure(home: Home, rules: Rules) -> Statement fails Problem {
  claim if succeeds {
    result.rooms.size == home.rooms.size
      and every i, room in home.rooms { accounts_for(result.rooms[i], room, rules) }
  }

  claim if succeeds { has_right_totals(result) }

  check_home(home)
  rooms = home.rooms.map(room => room_statement(room, rules))
  Statement { totals: totals_of(rooms), rooms }
}

fn room_statement(room: Room, rules: Rules) -> RoomStatement {
  claim accounts_for(result, room, rules)

  area = signed_double_area(room.outline).abs() / 2
  included = if rules.includes(room.use.space) { area } else { 0 }
  RoomStatement {
    name: room.name,
    story: room.story,
    use: room.use,
    area,
    included,
    excluded: Exclusions { by_use: area - included },
  }
}

// The line is about this room, its parts add up, and it only includes what the room's use allows.
spec fn accounts_for(line: RoomStatement, room: Room, rules: Rules) -> Bool {
  out = line.excluded
  is_left_out = (room.use == :storage and not rules.include_storage)
    or (room.use == :balcony and not rules.include_balconies)

  line.name == room.name
    and line.story == room.story
    and line.use == room.use
    and line.included + out.by_use == line.area
    and line.included >= 0
    and out.by_use >= 0
    and (if is_left_out { line.included == 0 } else { out.by_use == 0 })
}

spec fn has_right_totals(statement: Statement) -> Bool {
  rooms = statement.rooms
  totals = statement.totals

  totals.advertisable == rooms.sum(line => line.included)
    and totals.advertisable + totals.excluded == rooms.sum(line => line.area)
}
