// Which slopes can be trusted, and which are refused.

import /checks { explain }
import /floor_area { measure }
import /geometry/drawing { rectangle, spot }
import /home { Home, Room, Slope }
import /rules { Rules }

const above_ceiling = "room \"Attic\" has a slope that's wholly above its ceiling"

// It rises from 50 cm at x to 250 cm, 2 m further east.
fn roof(x: Int = 0) -> Slope {
  Slope { spots: [spot(x, 0, 50), spot(x, 300, 50), spot(x + 200, 0, 250)] }
}

fn attic(slope: Slope, x: Int = 0) -> Room {
  Room {
    name: "Attic",
    use: :bedroom,
    outline: rectangle(x, 0, 400, 300),
    ceiling_height: 250,
    slopes: [slope],
  }
}

fn included(room: Room) -> Int {
  rules = Rules { min_height: 150, include_balconies: true }
  measure(Home { rooms: [room] }, rules).rooms[0].included
}

fn refusal(room: Room) -> Text? {
  _ = included(room) catch problem { return "{problem.subject} {explain(problem.fault)}" }
  none
}

test "a room that's moved out from under its slope is refused" {
  expect refusal(attic(roof(), x: each(500, 201))) == above_ceiling
  expect included(attic(roof(), x: 200)) == 120_000
  expect included(attic(roof(500), x: 500)) == 90_000
}

test "outlining a misplaced slope doesn't get it accepted" {
  expect refusal(attic(Slope { ..roof(), over: rectangle(500, 0, 200, 300) }, x: 500))
    == above_ceiling
  expect refusal(attic(Slope { ..roof(), over: rectangle(0, 0, 200, 300) }, x: 500))
    == "room \"Attic\" has a slope that's over none of its floor"
}

fn level(height: Int) -> Slope {
  Slope { spots: [spot(0, 0, height), spot(0, 300, height), spot(200, 0, height)] }
}

test "a slope may be exactly as high as the ceiling" {
  expect included(attic(level(250))) == 120_000
  expect refusal(attic(level(251))) == above_ceiling
}

test "a balcony's slope may only be of any height if it's open to the sky" {
  balcony = Room { ..attic(roof(), x: 500), use: :balcony }
  expect included(Room { ..balcony, ceiling_height: none }) == 120_000
  expect refusal(balcony) == above_ceiling
}
