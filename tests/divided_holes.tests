// A hole in the floor is the same hole however an agent divides it into outlines.

import random
import ./random_homes { grid_steps, homes_per_grid, random_home, random_rules }
import /floor_area { measure }
import /geometry/outline { Point }
import /home { Home, Opening }

// A random outline is a row of trapezoids. This draws each by itself, and some of them twice.
fn divided(edit rng: random.Rng, opening: Opening) -> List<Opening> {
  last = opening.outline.size - 1
  var pieces = List<Opening>()
  for i in 0..last / 2 {
    outline: List<Point> = [i, i + 1, last - i - 1, last - i].map(at => opening.outline[at])
    pieces.grow_by(1 + rng.below(2), Opening { ..opening, outline })
  }

  pieces
}

test "a home gets the same figures however its openings are divided" {
  set_time_limit(120s)
  step = each(grid_steps)
  var rng = random.new(4)
  for _ in 0..homes_per_grid {
    home = random_home(edit rng, step, 70)
    rules = random_rules(edit rng, step, 70)
    var openings = List<Opening>()
    for opening in home.openings { openings.append(divided(edit rng, opening)) }
    rng.shuffle(edit openings)

    expect measure(Home { ..home, openings }, rules).rooms == measure(home, rules).rooms
  }
}
