// Compares the library's areas with plain clipping, on random homes.

import random
import ./clipping { Piece, area, clip, divide }
import ./distances { are_within }
import ./helpers { model_after_bands }
import ./model_geometry { noise, spare_headroom, trapezoids }
import ./random_homes { grid_steps, homes_per_grid, random_home, random_rules, usual_height_step }
import /floor_area { measure }
import /geometry/outline { Point }
import /home { Door, Home, Opening, Room, Slope }
import /rules { Rules }
import /statement { RoomStatement }

fn is_rounded_down(figure: Int, region: [Piece], step: Int) -> Bool {
  -noise(step) <= area(region) - F64(figure) < 1.0 + noise(step)
}

fn with_headroom(region: [Piece], room: Room, height: Int) -> List<Piece> {
  if room.ceiling_height is some(ceiling) and ceiling < height { return [] }

  var rest = copy region
  for slope in room.slopes {
    if slope.over.is_empty() {
      rest = clip(rest, p => spare_headroom(slope, p, height))
    } else {
      parts = divide(rest, trapezoids(slope.over))
      rest = parts.outside + clip(parts.inside, p => spare_headroom(slope, p, height))
    }
  }

  rest
}

// The area of an opening and of all that are joined to it, directly or through others.
fn hole_area(opening: Opening, home: Home, step: Int) -> F64 {
  var joined: List<Opening> = [opening], hole = trapezoids(opening.outline)
  for _ in home.openings {
    for other in home.openings {
      is_joined = other.story == opening.story
        and joined.any(piece => are_within(piece.outline, other.outline, 0, step))
      if is_joined and not joined.has(other) {
        joined.push(other)
        hole.append(divide(trapezoids(other.outline), hole).outside)
      }
    }
  }

  area(hole)
}

// The random rooms give no percentage of their own. Those of the model in Go do.
fn percent_by_use(room: Room, rules: Rules) -> Int {
  if room.use == :storage and not rules.include_storage {
    return rules.storage_share?.percent else 0
  }

  if room.use == :balcony and not rules.include_balconies {
    return rules.balcony_share?.percent else 0
  }

  100
}

fn is_mostly_outside(opening: Opening, home: Home, step: Int) -> Bool {
  whole = trapezoids(opening.outline)
  var outside = copy whole
  for room in home.rooms {
    if room.story == opening.story { outside = divide(outside, trapezoids(room.outline)).outside }
  }

  area(outside) > area(whole) / 2.0 + noise(step)
}

// Checks a line's bands, and returns what its usable floor counts for when nothing is rounded.
fn expect_same_bands(
  line: RoomStatement,
  usable: [Piece],
  room: Room,
  rules: Rules,
  step: Int,
) -> F64 {
  var exact = area(usable), hundredths = 100 * line.usable, listed = 0
  for given in rules.height_bands {
    lower = rules.height_bands.filter(other => other.below < given.below)
    from = lower.map(other => other.below).max() else rules.min_height
    above = with_headroom(usable, room, given.below)
    under = line.bands.filter(band => band.below <= given.below).sum(band => band.area)
    expect is_rounded_down(line.usable - under, above, step)

    inside = area(with_headroom(usable, room, from)) - area(above)
    exact -= inside * F64(100 - given.percent) / 100.0
    if line.bands.first_where(band => band.below == given.below) is some(band) {
      expect band.from == from and band.percent == given.percent and band.area > 0
      hundredths -= band.area * (100 - given.percent)
      listed += 1
    }
  }

  expect line.bands.size == listed and line.bands.map(band => band.below).is_sorted()
  expect model_after_bands(line) == hundredths / 100
  exact
}

fn expect_same_as_model(home: Home, rules: Rules, step: Int) {
  statement = measure(home, rules)
  var reports = 0
  for i, room in home.rooms {
    line = statement.rooms[i]
    whole = trapezoids(room.outline)
    expect is_rounded_down(line.area, whole, step)

    var rest = copy whole
    for other in home.rooms {
      rival = trapezoids(other.outline)
      is_first =
        area(rival) < area(whole) or (area(rival) == area(whole) and other.name < room.name)
      shared = area(divide(whole, rival).inside)
      if other.story == room.story and is_first and shared > noise(step) {
        report =
          statement.overlaps.first_where(o => o.room == room.name and o.yields_to == other.name)
        expect report is some(found)
          and -noise(step) <= F64(found.area) - shared < 1.0 + noise(step)
        reports += 1
        rest = divide(rest, rival).outside
      }
    }

    expect is_rounded_down(line.area - line.excluded.overlap, rest, step)

    for opening in home.openings {
      is_large = hole_area(opening, home, step) + noise(step) >= F64(rules.min_opening_area)
      if opening.story == room.story and is_large {
        rest = divide(rest, trapezoids(opening.outline)).outside
      }
    }

    expect is_rounded_down(line.area - line.excluded.overlap - line.excluded.opening, rest, step)

    rest = with_headroom(rest, room, rules.min_height)
    expect is_rounded_down(line.usable, rest, step)

    exact = expect_same_bands(line, rest, room, rules, step)
    after_bands = model_after_bands(line)
    percent = percent_by_use(room, rules)
    expect line.included == after_bands * percent / 100
    expect line.included + line.excluded.by_use == after_bands
    expect F64(line.included) <= exact * F64(percent) / 100.0 + noise(step)

    if percent == 0 { rest = [] }
    if rules.bedroom.height is some(rule) { rest = with_headroom(rest, room, rule.height) }
    expect is_rounded_down(line.tall_area, rest, step)
  }

  expect statement.overlaps.size == reports

  strays = home.openings.filter(opening => is_mostly_outside(opening, home, step))
  expect statement.stray_openings == strays.map(opening => opening.name)
}

test "every figure agrees with plain clipping" {
  set_time_limit(120s)
  step = each(grid_steps)

  // Between spots that are well spread, a steeper roof would rise by more than 1 km.
  height_step = each(usual_height_step, min(25_000, 1000 * step))
  var rng = random.new(u64(step + height_step))
  for _ in 0..homes_per_grid {
    rules = random_rules(edit rng, step, height_step)
    expect_same_as_model(random_home(edit rng, step, height_step), rules, step)
  }
}

// This doesn't depend on which room keeps shared floor.
test "the rooms' own floor adds up to the ground that they cover, and never to more" {
  set_time_limit(120s)
  step = each(grid_steps)
  var rng = random.new(1)
  for _ in 0..homes_per_grid {
    var home = random_home(edit rng, step), ground = List<Piece>()
    for edit room in home.rooms {
      room.story = 0
      ground = divide(ground, trapezoids(room.outline)).outside + trapezoids(room.outline)
    }

    own = measure(home, Rules {}).rooms.sum(line => line.area - line.excluded.overlap)
    expect -noise(step) <= area(ground) - F64(own) < F64(home.rooms.size) + noise(step)
  }
}

test "bands never make a room larger or a bedroom, and their order changes nothing" {
  set_time_limit(120s)
  step = each(grid_steps)
  var rng = random.new(4), smaller = 0
  for _ in 0..homes_per_grid {
    home = random_home(edit rng, step)
    var rules = random_rules(edit rng, step)
    statement = measure(home, rules)
    for i, before in measure(home, Rules { ..rules, height_bands: [] }).rooms {
      line = statement.rooms[i]
      expect line.included <= before.included and (before.is_bedroom or not line.is_bedroom)
      expect before.shortfalls.all(shortfall => line.shortfalls.has(shortfall))
      if line.included < before.included { smaller += 1 }
    }

    rng.shuffle(edit rules.height_bands)
    expect measure(home, rules) == statement
  }

  expect smaller >= 100
}

fn mirrored(point: Point) -> Point { Point { x: point.y, y: point.x } }

// Mirrors an outline, which reverses its direction, and starts it at another corner.
fn redrawn(outline: [Point]) -> List<Point> {
  List.filled_by(outline.size, i => mirrored(outline[(i + 1) % outline.size]))
}

test "a home that's drawn and listed another way gets the same figures" {
  set_time_limit(120s)
  step = each(grid_steps)
  has_random_rules = each(false, true)
  var rng = random.new(2)
  for _ in 0..homes_per_grid {
    rules = if has_random_rules { random_rules(edit rng, step) } else { Rules { min_height: 100 } }

    home = random_home(edit rng, step)
    var other = Home {
      rooms: home.rooms.reversed(),
      openings: home.openings.reversed(),
      doors: home.doors.reversed().map(door => Door { from: door.to, to: door.from }),
    }

    for edit opening in other.openings { opening.outline = redrawn(opening.outline) }
    for edit room in other.rooms {
      room.outline = redrawn(room.outline)
      room.slopes.reverse()
      for edit slope in room.slopes {
        slope.over = redrawn(slope.over)
        for edit spot in slope.spots { spot.at = mirrored(spot.at) }
      }
    }

    (first, second) = (measure(home, rules), measure(other, rules))
    expect first.totals == second.totals
    expect first.overlaps == second.overlaps.reversed()
    for i, line in second.rooms.reversed() {
      // Of two routes that are equally short, either may be given.
      route = first.rooms[i].route
      expect line.route.size == route.size and RoomStatement { ..line, route } == first.rooms[i]
    }
  }
}
