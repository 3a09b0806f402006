// A hole in the floor is the same hole however an agent divides it into outlines.

import random
import ./random_homes { grid_steps, homes_per_grid, random_home, random_rules }
import /floor_area { measure }
import /geometry/drawing { rectangle }
import /geometry/outline { Point }
import /home { Home, Opening, Room }
import /rules { Rules }

// A random outline is a row of trapezoids. This draws each by itself, and some of them twice.
fn divided(edit rng: random.Rng, opening: Opening) -> List<Opening> {
  last = opening.outline.size - 1
  var pieces = List<Opening>()
  for i in 0..last / 2 {
    outline: List<Point> = [i, i + 1, last - i - 1, last - i].map(at => opening.outline[at])
    pieces.grow_by(1 + rng.below(2), Opening { ..opening, outline })
  }

  pieces
}

test "a home gets the same figures however its openings are divided" {
  set_time_limit(120s)
  step = each(grid_steps)
  var rng = random.new(4)
  for _ in 0..homes_per_grid {
    home = random_home(edit rng, step)
    rules = random_rules(edit rng, step)
    var openings = List<Opening>()
    for opening in home.openings { openings.append(divided(edit rng, opening)) }
    rng.shuffle(edit openings)

    expect measure(Home { ..home, openings }, rules).rooms == measure(home, rules).rooms
  }
}

// Draws a hole in pieces, each of which starts at a square centimeter of an earlier one or beside
// it, and adds some of its own. Returns them with the number of square centimeters that they cover.
fn grown_hole(edit rng: random.Rng, count: Int) -> (List<Opening>, Int) {
  var pieces = List<Opening>(), cells = Set<(Int, Int)>(), x = 0, y = 0
  while pieces.size < count {
    (width, depth, before) = (1 + rng.below(3), 1 + rng.below(3), cells.size)
    for i in 0..width * depth { cells.add((x + i % width, y + i / width)) }
    if cells.size > before {
      pieces.push(Opening { name: "Tread", outline: rectangle(x, y, width, depth) })
    }

    (from_x, from_y) = cells.keys()[rng.below(cells.size)]
    (x, y) = (from_x + rng.below(3) - 1, from_y + rng.below(3) - 1)
  }

  (pieces, cells.size)
}

test "a hole is judged on all of its pieces, however many it has" {
  set_time_limit(120s)
  count = each(List.filled_by(19, i => i + 2) + [40, 70, 150, 300])
  var rng = random.new(u64(count))
  (pieces, area) = grown_hole(edit rng, count)

  // These are no part of the hole, though they're listed among its pieces.
  vents =
    List.filled_by(count, i => Opening { name: "Vent", outline: rectangle(2 * i, -999, 1, 1) })
  var home = Home {
    rooms: [
      Room { name: "Hall", outline: rectangle(-1000, -1000, 2000, 2000), ceiling_height: 250 },
    ],
    openings: pieces + vents,
  }

  rng.shuffle(edit home.openings)
  expect measure(home, Rules { min_opening_area: area }).rooms[0].excluded.opening == area
  expect measure(home, Rules { min_opening_area: area + 1 }).rooms[0].excluded.opening == 0
}
