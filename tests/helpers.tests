// Rooms that many tests start from, and short ways to measure a room and read its line.

import /checks { explain }
import /floor_area { measure }
import /geometry/drawing { rectangle, spot }
import /home { Home, Room, Slope }
import /rules { Rules }
import /statement { RoomStatement }

pub fn den(name: Str = "Den", x: Int = 0) -> Room {
  Room { name, outline: rectangle(x, 0, 400, 300), ceiling_height: 250 }
}

// It rises from 50 cm at x to 250 cm, 2 m further east.
pub fn roof(x: Int = 0) -> Slope {
  Slope { spots: [spot(x, 0, 50), spot(x, 300, 50), spot(x + 200, 0, 250)] }
}

// Moving the room to x doesn't move its slope.
pub fn attic(slope: Slope = roof(), x: Int = 0) -> Room {
  Room { ..den("Attic", x), slopes: [slope] }
}

pub fn line_of(room: Room, rules: Rules = Rules { min_height: 150 }) -> RoomStatement {
  measure(Home { rooms: [room] }, rules).rooms[0]
}

pub fn refusal(room: Room, rules: Rules = Rules { min_height: 150 }) -> Text? {
  _ = line_of(room, rules) catch problem { return "{problem.subject} {explain(problem.fault)}" }
  none
}

// The models use this, and not the library's own method, so that they don't share its mistakes.
pub fn model_after_bands(line: RoomStatement) -> Int { line.usable - line.excluded.reduced }
