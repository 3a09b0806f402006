// Compares the library with plain clipping, on random homes. Their corners lie on a coarse grid, so
// that walls often coincide, touch and cross at corners.

import random
import ./clipping { Piece, Vertex, area, clip, divide, turn }
import /floor_area { measure }
import /geometry/outline { Point }
import /geometry/plane { Spot }
import /home { Home, Opening, Room, Slope }
import /rules { BedroomRules, HeightRule, Rules }

const homes_per_grid = 300

// Corners are from -5 to 5 steps from the origin, so the last of these reaches the 10 km limit.
const grid_steps = [1, 37, 200_000]

// Draws a row of trapezoids, which is often concave. It lists the bottom corners from left to
// right, and then the top ones from right to left.
fn random_outline(edit rng: random.Rng, step: Int) -> List<Point> {
  var bottom = List<Point>(), top = List<Point>(), x = rng.below(4) - 5
  for _ in 0..2 + rng.below(3) {
    y = rng.below(5) - 5
    bottom.push(Point { x: x * step, y: y * step })
    top.push(Point { x: x * step, y: (y + 1 + rng.below(6)) * step })
    x += 1 + rng.below(2)
  }

  bottom + top.reversed()
}

fn vertex(point: Point) -> Vertex { Vertex { x: F64(point.x), y: F64(point.y) } }

fn trapezoids(outline: [Point]) -> List<Piece> {
  last = outline.size - 1
  List.filled_by(
    outline.size / 2 - 1,
    i => [i, i + 1, last - i - 1, last - i].map(at => vertex(outline[at])),
  )
}

fn random_spot(edit rng: random.Rng, step: Int, height_step: Int) -> Spot {
  at = Point { x: (rng.below(11) - 5) * step, y: (rng.below(11) - 5) * step }
  Spot { at, height: rng.below(5) * height_step }
}

fn random_home(edit rng: random.Rng, step: Int, height_step: Int) -> Home {
  var home = Home { rooms: [] }
  for number in 0..1 + rng.below(4) {
    var slopes = List<Slope>()
    outline = random_outline(edit rng, step)
    for _ in 0..rng.below(3) {
      var spots = [Spot { at: outline[0], height: 0 }; 3]
      for edit spot in spots { spot = random_spot(edit rng, step, height_step) }
      over = random_outline(edit rng, step)
      is_over_room = area(divide(trapezoids(outline), trapezoids(over)).inside) > noise(step)
      if turn(vertex(spots[0].at), vertex(spots[1].at), vertex(spots[2].at)) != 0.0 {
        slopes.push(Slope {
          spots,
          over: if is_over_room and rng.below(2) == 0 { over } else { [] },
        })
      }
    }

    ceiling_height = (2 + rng.below(3)) * height_step
    home.rooms.push(Room {
      name: "{number}",
      story: rng.below(4) / 3,
      outline,
      ceiling_height,
      slopes,
    })
  }

  for _ in 0..rng.below(3) {
    home.openings.push(Opening {
      name: "Stairs",
      story: rng.below(2),
      outline: random_outline(edit rng, step),
    })
  }

  home
}

// The most that floating point may be out by.
fn noise(step: Int) -> F64 { F64(step * step) * 1e-12 }

fn is_rounded_down(figure: Int, region: [Piece], step: Int) -> Bool {
  -noise(step) <= area(region) - F64(figure) < 1.0 + noise(step)
}

// This has the sign of the headroom to spare under a slope.
fn spare(slope: Slope, p: Vertex, height: Int) -> F64 {
  corners = slope.spots.map(spot => vertex(spot.at))
  var weighted = 0.0
  for i, spot in slope.spots {
    weighted += F64(spot.height - height) * turn(corners[(i + 1) % 3], corners[(i + 2) % 3], p)
  }

  weighted / turn(corners[0], corners[1], corners[2])
}

fn with_headroom(region: [Piece], room: Room, height: Int) -> List<Piece> {
  if room.ceiling_height is some(ceiling) and ceiling < height { return [] }

  var rest = copy region
  for slope in room.slopes {
    if slope.over.is_empty() {
      rest = clip(rest, p => spare(slope, p, height))
    } else {
      parts = divide(rest, trapezoids(slope.over))
      rest = parts.outside + clip(parts.inside, p => spare(slope, p, height))
    }
  }

  rest
}

fn expect_same_as_model(home: Home, rules: Rules, step: Int) {
  statement = measure(home, rules)
  var reports = 0
  for i, room in home.rooms {
    line = statement.rooms[i]
    whole = trapezoids(room.outline)
    expect is_rounded_down(line.area, whole, step)

    var rest = copy whole
    for other in home.rooms {
      rival = trapezoids(other.outline)
      is_first =
        area(rival) < area(whole) or (area(rival) == area(whole) and other.name < room.name)
      shared = area(divide(whole, rival).inside)
      if other.story == room.story and is_first and shared > noise(step) {
        report =
          statement.overlaps.first_where(o => o.room == room.name and o.yields_to == other.name)
        expect report is some(found)
          and -noise(step) <= F64(found.area) - shared < 1.0 + noise(step)
        reports += 1
        rest = divide(rest, rival).outside
      }
    }

    expect is_rounded_down(line.area - line.excluded.overlap, rest, step)

    for opening in home.openings {
      hole = trapezoids(opening.outline)
      if opening.story == room.story and area(hole) >= F64(rules.min_opening_area) {
        rest = divide(rest, hole).outside
      }
    }

    expect is_rounded_down(line.area - line.excluded.overlap - line.excluded.opening, rest, step)

    rest = with_headroom(rest, room, rules.min_height)
    expect is_rounded_down(line.included, rest, step)

    if rules.bedroom.height is some(rule) { rest = with_headroom(rest, room, rule.height) }
    expect is_rounded_down(line.tall_area, rest, step)
  }

  expect statement.overlaps.size == reports
}

test "every figure agrees with plain clipping" {
  set_time_limit(120s)
  step = each(grid_steps)
  height_step = each(70, 25_000)
  var rng = random.new(u64(step + height_step))
  for _ in 0..homes_per_grid {
    rules = Rules {
      min_height: rng.below(4) * height_step,
      min_opening_area: rng.below(12) * step * step,
      bedroom: BedroomRules {
        height: HeightRule { height: rng.below(5) * height_step, min_percent: 50 },
      },
    }

    expect_same_as_model(random_home(edit rng, step, height_step), rules, step)
  }
}

// This doesn't depend on which room keeps shared floor.
test "the rooms' own floor adds up to the ground that they cover, and never to more" {
  set_time_limit(120s)
  step = each(grid_steps)
  var rng = random.new(1)
  for _ in 0..homes_per_grid {
    var home = random_home(edit rng, step, 70), ground = List<Piece>()
    for edit room in home.rooms {
      room.story = 0
      ground = divide(ground, trapezoids(room.outline)).outside + trapezoids(room.outline)
    }

    counted = measure(home, Rules {}).rooms.sum(line => line.area - line.excluded.overlap)
    expect -noise(step) <= area(ground) - F64(counted) < F64(home.rooms.size) + noise(step)
  }
}

fn mirrored(point: Point) -> Point { Point { x: point.y, y: point.x } }

// Mirrors an outline, which reverses its direction, and starts it at another corner.
fn redrawn(outline: [Point]) -> List<Point> {
  List.filled_by(outline.size, i => mirrored(outline[(i + 1) % outline.size]))
}

test "a home that's drawn and listed another way gets the same figures" {
  set_time_limit(120s)
  step = each(grid_steps)
  rules = Rules { min_height: 100 }
  var rng = random.new(2)
  for _ in 0..homes_per_grid {
    home = random_home(edit rng, step, 70)
    var other = Home { rooms: home.rooms.reversed(), openings: home.openings.reversed() }
    for edit opening in other.openings { opening.outline = redrawn(opening.outline) }
    for edit room in other.rooms {
      room.outline = redrawn(room.outline)
      room.slopes.reverse()
      for edit slope in room.slopes {
        slope.over = redrawn(slope.over)
        for edit spot in slope.spots { spot.at = mirrored(spot.at) }
      }
    }

    expect measure(other, rules).rooms.reversed() == measure(home, rules).rooms
  }
}
