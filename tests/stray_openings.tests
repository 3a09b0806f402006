// Openings that are just half in the rooms, in ways that the random homes seldom or never draw.

import /floor_area { measure }
import /geometry/drawing { corners, rectangle }
import /home { Home, Opening, Room, Use }
import /rules { Rules }

test "half of an opening is judged before any rounding" {
  // Half of the well is 5100.5 cm². The rooms hold about 5100.45, exactly that, and about 5100.55.
  (y, is_stray) = each((99_999, true), (100_000, false), (100_001, false))
  outline = corners([(101, 0), (-99_899, y), (-99_899, 0)])
  home = Home {
    rooms: [Room { name: "Wedge", outline, ceiling_height: 250 }],
    openings: [Opening { name: "Well", outline: rectangle(0, 0, 101, 101) }],
  }

  expect measure(home, Rules {}).stray_openings.has("Well") == is_stray
}

test "every room under an opening counts, whatever its use and however many there are" {
  count = each(1, 2, 7, 100)
  rooms = List.filled_by(count, i => Room {
    name: "{i}",
    use: Use.all[i % Use.all.size],
    outline: rectangle(20 * i, 0, 10, 300),
    ceiling_height: 250,
  })

  openings: List<Opening> = [
    Opening { name: "Half in", outline: rectangle(0, 0, 20 * count, 1) },
    Opening { name: "Mostly out", outline: rectangle(0, 100, 20 * count + 1, 1) },
  ]
  expect measure(Home { rooms, openings }, Rules {}).stray_openings == ["Mostly out"]
}

test "each piece of a hole is judged by itself, and named in the listing's order" {
  room = Room { name: "Den", outline: rectangle(0, 0, 400, 300), ceiling_height: 250 }
  openings: List<Opening> = [
    Opening { name: "Top step", outline: rectangle(399, 0, 3, 1) },
    Opening { name: "Flight", outline: rectangle(100, 0, 299, 90) },
    Opening { name: "Chute", outline: rectangle(399, 200, 3, 1) },
    Opening { name: "Top step", outline: rectangle(399, 1, 3, 1) },
  ]
  rules = Rules { min_opening_area: each(0, 10, 100_000) }
  expect measure(Home { rooms: [room], openings }, rules).stray_openings
    == ["Top step", "Chute", "Top step"]
}
