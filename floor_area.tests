import ./geometry/drawing { corners, rectangle, spot }
import ./home { Door, Opening, Slope, Use }
import ./rules { AccessRule, BedroomRules, HeightRule, WindowRule }
import ./statement { Totals }
import ./tests/helpers { den, line_of }

fn flat() -> Home {
  Home {
    rooms: [
      Room { name: "Lounge", outline: rectangle(0, 0, 500, 400), ceiling_height: 250 },
      Room {
        name: "Store",
        use: :storage,
        outline: rectangle(510, 0, 100, 200),
        ceiling_height: 250,
      },
      Room {
        name: "Balcony",
        use: :balcony,
        outline: rectangle(0, 430, 300, 150),
        ceiling_height: none,
      },
    ],
  }
}

test "storage and balconies are kept apart from living space" {
  statement = measure(flat(), Rules {})
  expect statement.rooms.map(room => room.included) == [200_000, 0, 0]
  expect statement.rooms.map(room => room.excluded.by_use) == [0, 20_000, 45_000]
  expect statement.totals == Totals {
    advertisable: 200_000,
    excluded: 65_000,
    living: 200_000,
    storage: 20_000,
    balcony: 45_000,
    bedrooms: 0,
  }
}

test "the rules may include storage or balconies, which still aren't living space" {
  expect measure(flat(), Rules { include_storage: true }).totals.advertisable == 220_000
  totals = measure(flat(), Rules { include_balconies: true }).totals
  expect totals.advertisable == 245_000 and totals.living == 200_000
}

test "half a square centimeter isn't advertised" {
  nook = Room { name: "Nook", outline: corners([(0, 0), (101, 0), (0, 101)]), ceiling_height: 250 }
  expect line_of(nook, Rules {}).area == 5100
}

test "a closet that's drawn inside a room is reported, and stays a closet" {
  lounge = Room { name: "Lounge", outline: rectangle(0, 0, 500, 400), ceiling_height: 250 }
  closet = Room {
    name: "Closet",
    use: :storage,
    outline: rectangle(0, 0, 100, 60),
    ceiling_height: 250,
  }

  rooms: List<Room> = if each(true, false) { [lounge, closet] } else { [closet, lounge] }
  statement = measure(Home { rooms }, Rules {})
  expect statement.overlaps == [Overlap { room: "Lounge", yields_to: "Closet", area: 6000 }]
  expect statement.totals.advertisable == 194_000 and statement.totals.storage == 6000
}

test "a room that's entered three times is counted once" {
  rooms = ["B", "A", "C"].map(name => Room {
    name,
    outline: rectangle(0, 0, 300, 300),
    ceiling_height: 250,
  })

  statement = measure(Home { rooms }, Rules {})
  expect statement.rooms.map(room => room.included) == [0, 90_000, 0]
  expect statement.rooms.map(room => room.excluded.overlap) == [90_000, 0, 90_000]
  expect statement.overlaps.size == 3
}

test "shared floor is counted once, whatever the rooms' uses and story" {
  story = each(-1, 0, 2)
  large = Room {
    name: "Large",
    story,
    use: each(Use.all),
    outline: rectangle(0, 0, 500, 400),
    ceiling_height: 250,
  }

  small = Room { ..large, name: "Small", use: each(Use.all), outline: rectangle(490, 0, 200, 300) }
  rules = Rules { include_storage: true, include_balconies: true }
  statement = measure(Home { rooms: [large, small] }, rules)
  expect statement.overlaps == [Overlap { room: "Large", yields_to: "Small", area: 3000 }]
  expect statement.rooms.map(room => room.included) == [197_000, 60_000]
}

test "rooms don't overlap along a shared wall, or on different stories" {
  rooms: List<Room> = [
    Room { name: "West", outline: corners([(0, 0), (301, 0), (0, 200)]), ceiling_height: 250 },
    Room { name: "East", outline: corners([(301, 0), (301, 200), (0, 200)]), ceiling_height: 250 },
    Room { name: "Upstairs", story: 1, outline: rectangle(0, 0, 301, 200), ceiling_height: 250 },
  ]
  statement = measure(Home { rooms }, Rules {})
  expect statement.overlaps.is_empty() and statement.totals.advertisable == 120_400
}

test "an overlap of less than a square centimeter is still reported" {
  rooms: List<Room> = [
    Room { name: "Lounge", outline: rectangle(0, 0, 500, 400), ceiling_height: 250 },
    Room {
      name: "Bay",
      outline: corners([(499, 200), (599, 190), (599, 210)]),
      ceiling_height: 250,
    },
  ]
  statement = measure(Home { rooms }, Rules {})
  expect statement.overlaps == [Overlap { room: "Lounge", yields_to: "Bay", area: 1 }]
  expect statement.rooms[0].included == 199_999
}

fn stairs(x: Int, story: Int = 0) -> Opening {
  Opening { name: "Stairs", story, outline: rectangle(x, 0, 200, 100) }
}

test "an opening is cut from each room that it lies in" {
  statement = measure(Home { ..flat(), openings: [stairs(350)] }, Rules {})
  expect statement.rooms.map(room => room.excluded.opening) == [15_000, 4000, 0]
  expect statement.totals.storage == 16_000 and statement.stray_openings.is_empty()
}

test "an opening is cut from a basement" {
  cellar = Room { ..flat().rooms[0], story: -1 }
  statement = measure(Home { rooms: [cellar], openings: [stairs(0, story: -1)] }, Rules {})
  expect statement.rooms[0].excluded.opening == 20_000 and statement.stray_openings.is_empty()
}

test "openings that overlap are cut once" {
  statement = measure(Home { ..flat(), openings: [stairs(0), stairs(100)] }, Rules {})
  expect statement.rooms[0].excluded.opening == 30_000
}

test "only an opening that's under the rules' minimum counts as floor" {
  home = Home { ..flat(), openings: [stairs(0)] }
  expect measure(home, Rules { min_opening_area: 20_000 }).totals.advertisable == 180_000
  expect measure(home, Rules { min_opening_area: 20_001 }).totals.advertisable == 200_000
}

test "an L-shaped stairwell is cut, though each of its flights is under the minimum" {
  openings: List<Opening> = [
    Opening { name: "Lower flight", outline: rectangle(0, 0, 200, 90) },
    Opening { name: "Upper flight", outline: rectangle(0, 90, 90, 110) },
  ]
  statement = measure(Home { ..flat(), openings }, Rules { min_opening_area: 20_000 })
  expect statement.rooms[0].excluded.opening == 27_900
}

test "a staircase that's drawn tread by tread is judged on all of its treads" {
  (min_opening_area, area) = each((27_000, 173_000), (27_001, 200_000))
  openings = List.filled_by(12, i => Opening {
    name: "Tread",
    outline: rectangle(100 + 25 * i, 100, 25, 90),
  })

  statement = measure(Home { rooms: [flat().rooms[0]], openings }, Rules { min_opening_area })
  expect statement.rooms[0].included == area and statement.stray_openings.is_empty()
}

// Its roof rises from 50 cm at the west and east walls to 350 cm at the ridge.
fn gabled_attic() -> Room {
  west = Slope { spots: [spot(0, 0, 50), spot(0, 400, 50), spot(300, 0, 350)] }
  east = Slope { spots: [spot(600, 0, 50), spot(600, 400, 50), spot(300, 0, 350)] }
  Room {
    name: "Attic",
    outline: rectangle(0, 0, 600, 400),
    ceiling_height: 260,
    slopes: [west, east],
  }
}

test "an attic's area depends on the rules' minimum height" {
  (min_height, width) = each((0, 600), (50, 600), (150, 400), (190, 320), (260, 180), (261, 0))
  expect line_of(gabled_attic(), Rules { min_height }).included == width * 400
}

test "low floor is cut from a room of any use, and from an open balcony under the eaves" {
  room = each(
    Use.all.map(use => Room { ..gabled_attic(), use })
      + [Room { ..gabled_attic(), use: :balcony, ceiling_height: none }]
  )
  rules = Rules { min_height: 150, include_storage: true, include_balconies: true }
  line = line_of(room, rules)
  expect line.included == 160_000 and line.excluded.low_ceiling == 80_000
}

test "a dormer gives back the floor under it" {
  var room = gabled_attic()
  room.slopes[0].over =
    corners([(0, 0), (300, 0), (300, 400), (0, 400), (0, 250), (200, 250), (200, 100), (0, 100)])
  expect line_of(room, Rules { min_height: 150 }).included == 160_000 + 100 * 150
}

test "a hipped roof's corners are cut once" {
  var room = gabled_attic()
  room.slopes.push(Slope { spots: [spot(0, 0, 50), spot(600, 0, 50), spot(300, 300, 350)] })
  expect line_of(room, Rules { min_height: 150 }).included == 400 * 300
}

test "a low beam is cut, unless it just reaches the minimum" {
  var room = gabled_attic()
  room.slopes = [
    Slope {
      spots: [spot(0, 0, 180), spot(20, 0, 180), spot(0, 20, 180)],
      over: rectangle(-50, 100, 700, 20),
    },
  ]
  expect line_of(room, Rules { min_height: 181 }).included == 240_000 - 12_000
  expect line_of(room, Rules { min_height: 180 }).included == 240_000
}

test "a cut between whole centimeters is exact, and then rounded down" {
  var room = gabled_attic()
  room.slopes = [Slope { spots: [spot(0, 0, 0), spot(0, 400, 0), spot(100, 0, 300)] }]
  expect line_of(room, Rules { min_height: 100 }).included == 226_666  // The cut is at x = 33 1/3.
}

test "low floor in an opening is listed once, as the opening" {
  statement =
    measure(Home { rooms: [gabled_attic()], openings: [stairs(0)] }, Rules { min_height: 150 })
  expect statement.rooms[0].excluded
    == Exclusions { overlap: 0, opening: 20_000, low_ceiling: 70_000, reduced: 0, by_use: 0 }
}

test "every cut is made, however many a room has" {
  count = each(1, 4, 5, 40)
  var hall = Room { name: "Hall", outline: rectangle(0, 0, 1000, 300), ceiling_height: 250 }
  var closets = List<Room>(), openings = List<Opening>()
  for i in 0..count {
    closets.push(Room { name: "{i}", outline: rectangle(20 * i, 0, 10, 10), ceiling_height: 250 })
    openings.push(Opening { name: "Hatch", outline: rectangle(20 * i, 100, 10, 20) })
    hall.slopes.push(Slope {
      spots: [spot(0, 0, 100), spot(20, 0, 100), spot(0, 20, 100)],
      over: rectangle(20 * i, 200, 10, 30),
    })
  }

  statement = measure(Home { rooms: closets + [hall], openings }, Rules { min_height: 150 })
  expect statement.rooms[count].excluded == Exclusions {
    overlap: 100 * count,
    opening: 200 * count,
    low_ceiling: 300 * count,
    reduced: 0,
    by_use: 0,
  }
}

test "a bedroom is judged on the floor that's left after the cuts" {
  home = Home { rooms: [Room { ..gabled_attic(), use: :bedroom }] }
  bedroom = BedroomRules { min_area: 160_000, height: HeightRule { height: 230, min_percent: 60 } }
  statement = measure(home, Rules { min_height: 150, bedroom })
  expect statement.rooms[0].tall_area == 96_000 and statement.totals.bedrooms == 1

  line =
    measure(Home { ..home, openings: [stairs(200)] }, Rules { min_height: 150, bedroom }).rooms[0]
  expect not line.is_bedroom and line.shortfalls == [:size, :height]
}

test "whichever of its fields are left out, a condition is refused or can turn a room down" {
  bedroom = match each(0..3) {
    0 => BedroomRules { height: HeightRule { height: each(0, 220), min_percent: each(0, 50) } }
    1 => BedroomRules {
      window: WindowRule {
        min_area: each(0, 5000),
        min_percent: each(0, 10),
        must_open: each(false, true),
      },
    }
    else => BedroomRules { access: AccessRule { never_through: Use.all.first_items(each(0, 1)) } }
  }

  // It has no headroom, window or way in.
  void = Room { ..den(), use: :bedroom, ceiling_height: 0 }
  line = line_of(void, Rules { bedroom }) catch _ { return }
  expect not line.is_bedroom
}

test "a room with another use is never a bedroom" {
  use = each(Use.all)
  line = line_of(Room { ..gabled_attic(), use }, Rules { include_storage: true })
  expect line.is_bedroom == (use == :bedroom) and line.shortfalls.is_empty()
}

// The rooms are in a row, with walls that are 10 cm thick.
fn railroad_flat() -> Home {
  hall = Room {
    name: "Hall",
    use: :hall,
    outline: rectangle(0, 0, 100, 300),
    ceiling_height: 250,
    has_entrance: true,
  }

  front = Room {
    name: "Front",
    use: :bedroom,
    outline: rectangle(110, 0, 300, 300),
    ceiling_height: 250,
  }

  back = Room { ..front, name: "Back", outline: rectangle(420, 0, 300, 300) }
  Home {
    rooms: [hall, front, back],
    doors: [Door { from: "Hall", to: "Front" }, Door { from: "Front", to: "Back" }],
  }
}

fn private_access() -> Rules {
  Rules { bedroom: BedroomRules { access: AccessRule { never_through: [:bedroom] } } }
}

test "a room behind a bedroom is only a bedroom if the rules allow that" {
  expect measure(railroad_flat(), Rules {}).totals.bedrooms == 2

  rooms = measure(railroad_flat(), private_access()).rooms
  expect rooms[1].is_bedroom and rooms[1].route == ["Hall", "Front"]
  expect not rooms[2].is_bedroom and rooms[2].shortfalls == [:access] and rooms[2].route.is_empty()
}

test "a door between distant rooms is reported, and gives no access" {
  var home = railroad_flat()
  shortcut = Door { from: "Hall", to: "Back" }
  home.doors.push(shortcut)
  rules = Rules { ..private_access(), max_wall_thickness: 10 }
  statement = measure(home, rules)
  expect statement.stray_doors == [shortcut] and statement.totals.bedrooms == 1

  // Between stories, it's a flight of stairs, which may go up or down.
  home.rooms[2].story = each(1, -1, 2, -2)
  with_stairs = measure(home, rules)
  expect with_stairs.stray_doors.is_empty() and with_stairs.totals.bedrooms == 2
}
