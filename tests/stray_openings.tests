// Cases that were worked by hand, of openings that lie mostly outside the rooms, or nearly do.

import ./helpers { den }
import /floor_area { measure }
import /geometry/drawing { corners, rectangle }
import /home { Home, Opening, Room, Use }
import /rules { Rules }
import /statement { Overlap }

fn well(x: Int) -> Opening { Opening { name: "Well", outline: rectangle(x, 0, 100, 200) } }

test "an opening on the wrong story is reported" {
  statement =
    measure(Home { rooms: [den()], openings: [Opening { ..well(0), story: 1 }] }, Rules {})
  expect statement.stray_openings == ["Well"] and statement.totals.advertisable == 120_000
}

test "an opening is stray if less than half of it is in the room, whether or not it's cut" {
  (x, min_opening_area, is_stray, area) =
    each((350, 0, false, 110_000), (351, 0, true, 110_200), (351, 30_000, true, 120_000))
  statement = measure(Home { rooms: [den()], openings: [well(x)] }, Rules { min_opening_area })
  expect statement.stray_openings.has("Well") == is_stray and statement.rooms[0].included == area
}

test "the rooms of an opening's story hold it together" {
  var home = Home { rooms: [den(), den("Study", 420)], openings: [well(360)] }
  together = measure(home, Rules {})
  expect together.stray_openings.is_empty() and together.overlaps.is_empty()
  expect together.rooms.map(room => room.included) == [112_000, 112_000]

  home.rooms[1].story = 1
  apart = measure(home, Rules {})
  expect apart.stray_openings == ["Well"]
  expect apart.rooms.map(room => room.included) == [112_000, 120_000]
}

test "floor that two rooms claim holds an opening once" {
  store = Room { ..den("Store"), use: :storage, outline: rectangle(300, 0, 100, 300) }
  statement = measure(Home { rooms: [den(), store], openings: [well(370)] }, Rules {})
  expect statement.stray_openings == ["Well"] and statement.totals.advertisable == 90_000
  expect statement.overlaps == [Overlap { room: "Den", yields_to: "Store", area: 30_000 }]
}

test "half of an opening is judged before any rounding" {
  // Half of the well is 5100.5 cm². The rooms hold about 5100.45, exactly that, and about 5100.55.
  (y, is_stray) = each((99_999, true), (100_000, false), (100_001, false))
  outline = corners([(101, 0), (-99_899, y), (-99_899, 0)])
  home = Home {
    rooms: [Room { name: "Wedge", outline, ceiling_height: 250 }],
    openings: [Opening { name: "Well", outline: rectangle(0, 0, 101, 101) }],
  }

  expect measure(home, Rules {}).stray_openings.has("Well") == is_stray
}

test "every room under an opening counts, whatever its use and however many there are" {
  count = each(1, 2, 7, 100)
  rooms = List.filled_by(count, i => Room {
    name: "{i}",
    use: Use.all[i % Use.all.size],
    outline: rectangle(20 * i, 0, 10, 300),
    ceiling_height: 250,
  })

  openings: List<Opening> = [
    Opening { name: "Half in", outline: rectangle(0, 0, 20 * count, 1) },
    Opening { name: "Mostly out", outline: rectangle(0, 100, 20 * count + 1, 1) },
  ]
  expect measure(Home { rooms, openings }, Rules {}).stray_openings == ["Mostly out"]
}

test "each piece of a hole is judged by itself, and named in the listing's order" {
  openings: List<Opening> = [
    Opening { name: "Top step", outline: rectangle(399, 0, 3, 1) },
    Opening { name: "Flight", outline: rectangle(100, 0, 299, 90) },
    Opening { name: "Chute", outline: rectangle(399, 200, 3, 1) },
    Opening { name: "Top step", outline: rectangle(399, 1, 3, 1) },
  ]
  rules = Rules { min_opening_area: each(0, 10, 100_000) }
  expect measure(Home { rooms: [den()], openings }, rules).stray_openings
    == ["Top step", "Chute", "Top step"]
}
