// Draws homes and rules at random. Corners lie on a coarse grid, so that walls often coincide,
// touch and cross at corners.

import random
import ./clipping { area, divide, turn }
import ./model_geometry { noise, spare_headroom, trapezoids, vertex }
import /geometry/outline { Point }
import /geometry/plane { Spot }
import /home { Door, Home, Opening, Room, Slope, Use, Window }
import /rules { AccessRule, BedroomRules, HeightBand, HeightRule, Rules, Share, WindowRule }

pub const homes_per_grid = 300

// Corners are from -5 to 5 steps from the origin, so the last of these reaches the 10 km limit.
pub const grid_steps = [1, 37, 200_000]

// Heights lie on a grid too, so that they often tie. This step gives ceilings of 140 to 280 cm.
pub const usual_height_step = 70

// Draws a row of trapezoids, which is often concave. It lists the bottom corners from left to
// right, and then the top ones from right to left.
pub fn random_outline(edit rng: random.Rng, step: Int) -> List<Point> {
  var bottom = List<Point>(), top = List<Point>(), x = rng.below(4) - 5
  for _ in 0..2 + rng.below(3) {
    y = rng.below(5) - 5
    bottom.push(Point { x: x * step, y: y * step })
    top.push(Point { x: x * step, y: (y + 1 + rng.below(6)) * step })
    x += 1 + rng.below(2)
  }

  bottom + top.reversed()
}

fn random_spot(edit rng: random.Rng, step: Int, height_step: Int) -> Spot {
  at = Point { x: (rng.below(11) - 5) * step, y: (rng.below(11) - 5) * step }
  Spot { at, height: rng.below(5) * height_step }
}

// Draws again until the spots are ones that the library should accept.
fn random_slope(edit rng: random.Rng, room: Room, step: Int, height_step: Int) -> Slope {
  over = random_outline(edit rng, step)
  is_over_room = area(divide(trapezoids(room.outline), trapezoids(over)).inside) > noise(step)
  var slope = Slope {
    spots: [Spot { at: room.outline[0], height: 0 }; 3],
    over: if is_over_room and flip(edit rng) { over } else { [] },
  }

  while not (is_well_spread(slope) and reaches_ceiling(slope, room)) {
    for edit spot in slope.spots { spot = random_spot(edit rng, step, height_step) }

    // The finest grid is too small for spots that are well spread.
    if step == 1 {
      near = slope.spots
      for edit spot in slope.spots { spot = spot_on_same_plane(edit rng, near) }
    }
  }

  slope
}

fn spot_on_same_plane(edit rng: random.Rng, spots: [Spot; 3]) -> Spot {
  var spot = spots[0]
  for other in spots[1..] {
    times = rng.below(21) - 10
    spot.at.x += times * (other.at.x - spots[0].at.x)
    spot.at.y += times * (other.at.y - spots[0].at.y)
    spot.height += times * (other.height - spots[0].height)
  }

  if 0 <= spot.height <= 100_000 { spot } else { spot_on_same_plane(edit rng, spots) }
}

fn is_well_spread(slope: Slope) -> Bool {
  corners = slope.spots.map(spot => vertex(spot.at))
  for i, corner in corners {
    (a, b) = (corners[(i + 1) % 3], corners[(i + 2) % 3])
    length = ((b.x - a.x).powi(2) + (b.y - a.y).powi(2)).sqrt()
    if length == 0.0 or turn(a, b, corner).abs() < 10.0 * length { return false }
  }

  true
}

fn reaches_ceiling(slope: Slope, room: Room) -> Bool {
  ceiling = room.ceiling_height else return true
  room.outline.any(corner => spare_headroom(slope, vertex(corner), ceiling) <= 0.0)
}

// Windows and walls are drawn on a finer grid if they'd otherwise pass the 1 km limit.
fn small_step(step: Int) -> Int { min(step, 50_000) }

fn random_windows(edit rng: random.Rng, step: Int) -> List<Window> {
  List.filled_by(rng.below(4), _ => Window {
    width: (1 + rng.below(2)) * small_step(step),
    height: (1 + rng.below(2)) * small_step(step),
    opens: flip(edit rng),
  })
}

fn random_room(edit rng: random.Rng, name: Str, story: Int, step: Int, height_step: Int) -> Room {
  use = if rng.below(4) == 0 { Use.bedroom } else { Use.all[rng.below(Use.all.size)] }
  outline = random_outline(edit rng, step)
  is_open = use == :balcony and flip(edit rng)
  var room = Room {
    name,
    story,
    use,
    ceiling_height: if is_open { none } else { (2 + rng.below(3)) * height_step },
    outline,
    windows: random_windows(edit rng, step),
    has_entrance: rng.below(3) == 0,
  }

  for _ in 0..rng.below(3) {
    room.slopes.push(random_slope(edit rng, room, step, height_step))
  }

  room
}

// A home is on one of these and the story above, so that its rooms often share a floor plan.
const lower_stories = [Int.min_value(), -2, -1, 0, 1, 30, Int.max_value() - 1]

pub fn random_home(edit rng: random.Rng, step: Int, height_step: Int = usual_height_step) -> Home {
  lower = lower_stories[rng.below(lower_stories.size)]
  var home = Home { rooms: [] }
  for number in 0..1 + rng.below(5) {
    story = lower + rng.below(4) / 3
    home.rooms.push(random_room(edit rng, "{number}", story, step, height_step))
  }

  // Names settle a tie, so they mustn't follow the order of the list.
  rng.shuffle(edit home.rooms)

  for number in 0..rng.below(3) {
    home.openings.push(Opening {
      name: if flip(edit rng) { "Stairs" } else { "Hatch {number}" },
      story: lower + rng.below(2),
      outline: random_outline(edit rng, step),
    })
  }

  for from in home.rooms {
    for to in home.rooms {
      if from.name != to.name and rng.below(3) == 0 {
        home.doors.push(Door { from: from.name, to: to.name })
      }
    }
  }

  rng.shuffle(edit home.doors)
  home
}

pub fn random_rules(
  edit rng: random.Rng,
  step: Int,
  height_step: Int = usual_height_step,
) -> Rules {
  min_height = rng.below(4) * height_step
  (storage_share, balcony_share) = (random_share(edit rng), random_share(edit rng))
  Rules {
    min_height,
    height_bands: if rng.below(3) == 0 {
      []
    } else {
      random_bands(edit rng, min_height, height_step)
    },
    min_opening_area: rng.below(12) * step * step,
    include_storage: storage_share is none and flip(edit rng),
    include_balconies: balcony_share is none and flip(edit rng),
    storage_share,
    balcony_share,
    max_wall_thickness: if rng.below(4) == 0 { none } else { rng.below(3) * small_step(step) / 2 },
    bedroom: random_bedroom_rules(edit rng, step, height_step),
  }
}

// A band often stops at just a ceiling's height.
fn random_bands(edit rng: random.Rng, min_height: Int, height_step: Int) -> List<HeightBand> {
  var bands = List<HeightBand>(), below = min_height, percent = 0
  loop {
    below += (1 + rng.below(2)) * height_step / 2
    percent += 1 + rng.below(50)
    if below > 4 * height_step or percent > 99 { break }
    bands.push(HeightBand { below, percent })
  }

  rng.shuffle(edit bands)
  bands
}

fn random_share(edit rng: random.Rng) -> Share? {
  if rng.below(3) > 0 { return none }
  percent = 1 + rng.below(100)
  Share {
    percent,
    max_percent: if flip(edit rng) { 0 } else { percent + rng.below(101 - percent) },
  }
}

fn random_bedroom_rules(edit rng: random.Rng, step: Int, height_step: Int) -> BedroomRules {
  var rules = BedroomRules { min_area: rng.below(4) * step * step, count_closets: flip(edit rng) }
  if rng.below(8) > 0 {
    rules.height = HeightRule {
      height: max(1, rng.below(5) * height_step),
      min_percent: 25 * (1 + rng.below(4)),
    }
  }

  if flip(edit rng) {
    rules.window = WindowRule {
      min_area: rng.below(5) * small_step(step).pow(2),
      min_percent: 25 * rng.below(3),
      must_open: flip(edit rng),
    }
  }

  if rng.below(4) > 0 {
    var never_through = Use.all.filter(_ => rng.below(4) == 0)
    rng.shuffle(edit never_through)
    rules.access = AccessRule { never_through }
  }

  rules
}

fn flip(edit rng: random.Rng) -> Bool { rng.below(2) == 0 }
