import ./geometry/drawing { corners, rectangle }
import ./statement { Totals }

fn flat() -> Home {
  Home {
    rooms: [
      Room { name: "Lounge", outline: rectangle(0, 0, 500, 400) },
      Room { name: "Store", use: :storage, outline: rectangle(510, 0, 100, 200) },
      Room { name: "Balcony", use: :balcony, outline: rectangle(0, 430, 300, 150) },
    ],
  }
}

test "storage and balconies are kept apart from living space" {
  statement = measure(flat(), Rules {})
  expect statement.rooms.map(room => room.included) == [200_000, 0, 0]
  expect statement.rooms.map(room => room.excluded.by_use) == [0, 20_000, 45_000]
  expect statement.totals == Totals {
    advertisable: 200_000,
    excluded: 65_000,
    living: 200_000,
    storage: 20_000,
    balcony: 45_000,
  }
}

test "the rules may include storage or balconies, which still aren't living space" {
  expect measure(flat(), Rules { include_storage: true }).totals.advertisable == 220_000
  totals = measure(flat(), Rules { include_balconies: true }).totals
  expect totals.advertisable == 245_000 and totals.living == 200_000
}

test "half a square centimeter isn't advertised" {
  nook = Room { name: "Nook", outline: corners([(0, 0), (101, 0), (0, 101)]) }
  expect measure(Home { rooms: [nook] }, Rules {}).rooms[0].area == 5100
}
