// Which slopes can be trusted, and which are refused.

import random
import ./helpers { attic, line_of, refusal, roof }
import ./random_homes { grid_steps, random_outline }
import /geometry/drawing { rectangle, spot }
import /geometry/plane { Spot, lower_than, signed_double_area_under }
import /geometry/region { Shape, shared_area }
import /home { Room, Slope }
import /rules { Rules }

const above_ceiling = "room \"Attic\" has a slope that's wholly above its ceiling"
const nearly_in_line = "room \"Attic\" has a slope whose three spots are nearly in a line"

test "a room that's moved out from under its slope is refused" {
  expect refusal(attic(roof(), x: each(500, 201))) == above_ceiling
  expect line_of(attic(roof(), x: 200)).included == 120_000
  expect line_of(attic(roof(500), x: 500)).included == 90_000
}

test "outlining a misplaced slope doesn't get it accepted" {
  expect refusal(attic(Slope { ..roof(), over: rectangle(500, 0, 200, 300) }, x: 500))
    == above_ceiling
  expect refusal(attic(Slope { ..roof(), over: rectangle(0, 0, 200, 300) }, x: 500))
    == "room \"Attic\" has a slope that's over none of its floor"
}

fn level(height: Int) -> Slope {
  Slope { spots: [spot(0, 0, height), spot(0, 300, height), spot(200, 0, height)] }
}

test "a slope may be exactly as high as the ceiling" {
  expect line_of(attic(level(250))).included == 120_000
  expect refusal(attic(level(251))) == above_ceiling
}

test "a balcony's slope may only be of any height if it's open to the sky" {
  balcony = Room { ..attic(roof(), x: 500), use: :balcony }
  rules = Rules { min_height: 150, include_balconies: true }
  expect line_of(Room { ..balcony, ceiling_height: none }, rules).included == 120_000
  expect refusal(balcony, rules) == above_ceiling
}

// This goes by the floor that's cut, and not by the room's corners.
test "a roof is accepted exactly when it comes down to the ceiling somewhere in the room" {
  step = each(grid_steps)
  var rng = random.new(5), refused = 0
  for _ in 0..300 {
    // It rises by whole centimeters, so no corner has between 250 and 251 cm under it.
    (x, y) = ((rng.below(9) - 4) * step, (rng.below(9) - 4) * step)
    (east, north) = (20 * (rng.below(7) - 3), 20 * (rng.below(7) - 3))
    height = 249 + rng.below(3)
    var spots = [
      spot(x, y, height),
      spot(x + 20, y, height + east),
      spot(x, y + 20, height + north),
    ]
    rng.shuffle(edit spots)
    room = Room { ..attic(Slope { spots }), outline: random_outline(edit rng, step) }

    low_floor = shared_area(Shape.polygon(room.outline), Shape.half_plane(lower_than(spots, 251)))
    if low_floor.is_zero() {
      expect refusal(room) == above_ceiling
      refused += 1
    } else {
      expect refusal(room) is none
    }
  }

  expect 30 <= refused <= 270
}

// The roof with another second spot, and with its spots in each of their orders.
fn roof_through(second: Spot) -> Slope {
  var spots = [spot(0, 0, 50), second, spot(200, 0, 250)]
  spots.swap(0, each(0..3))
  spots.swap(1, each(1..3))
  Slope { spots }
}

test "heights that were taken while walking up the slope are refused" {
  second = each(spot(100, 1, 151), spot(100, 1, 149), spot(100, 9, 150), spot(0, 10, 50))
  expect refusal(attic(roof_through(second))) == nearly_in_line
}

test "it's enough for each spot to be 10 cm from the line through the others" {
  expect line_of(attic(roof_through(each(spot(100, 10, 150), spot(0, 11, 50))))).included == 90_000

  slanted = Slope { spots: [spot(0, 0, 50), spot(400, 300, 450), spot(194, 158, 244)] }
  expect line_of(attic(slanted)).included == 90_000
}

test "being nearly in a line comes after a slope's other faults, but before being too high" {
  expect refusal(attic(roof_through(spot(100, 0, 150))))
    == "room \"Attic\" has a slope whose three spots are in a line"

  narrow = roof_through(spot(100, 1, 151))
  expect refusal(attic(Slope { ..narrow, over: rectangle(500, 0, 200, 300) }))
    == "room \"Attic\" has a slope that's over none of its floor"
  expect refusal(attic(narrow, x: 500)) == nearly_in_line
}

fn across_the_plan(x: Int, y: Int) -> Slope {
  Slope {
    spots: [spot(-1_000_000, -1_000_000, 200), spot(1_000_000, 1_000_000, 200), spot(x, y, 200)],
  }
}

test "spots at the ends of the plan are judged exactly" {
  expect refusal(attic(across_the_plan(0, 14))) == nearly_in_line
  expect line_of(attic(across_the_plan(0, 15))).included == 120_000
  expect line_of(attic(across_the_plan(-1_000_000, 1_000_000))).included == 120_000
}

// True if a slip of 1 cm in one of these equal heights tilts their plane by more than 1 in 10.
fn is_tilted_by_slip(take spots: [Spot; 3], slipped: Int) -> Bool {
  spots[slipped].height += 1
  tilt = lower_than(spots, 0)
  100 * (tilt.a * tilt.a + tilt.b * tilt.b) > signed_double_area_under(spots).pow(2)
}

test "spots are accepted exactly when no slip of 1 cm tilts the roof by more than 1 in 10" {
  reach = each(12, 30, 200)
  var rng = random.new(6), accepted = 0, refused = 0
  for _ in 0..2000 {
    var spots = [spot(0, 0, 200); 3]
    for edit next in spots {
      next = spot(rng.below(2 * reach) - reach, rng.below(2 * reach) - reach, 200)
    }

    if signed_double_area_under(spots) == 0 { continue }
    if [0, 1, 2].any(slipped => is_tilted_by_slip(spots, slipped)) {
      expect refusal(attic(Slope { spots })) == nearly_in_line
      refused += 1
    } else {
      expect refusal(attic(Slope { spots })) is none
      accepted += 1
    }
  }

  expect accepted >= 100 and refused >= 100
}
