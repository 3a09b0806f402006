// Cases that were worked by hand, of floor that counts in part.

import ./helpers { attic, den, line_of }
import /checks { Problem }
import /floor_area { measure }
import /geometry/drawing { corners, rectangle }
import /home { Home, Opening, Room, Use, Window }
import /rules { BedroomRules, HeightBand, HeightRule, Rules, Share, WindowRule }
import /statement { Band, Exclusions, Overlap, RoomStatement, Totals }

fn half_rule() -> Rules {
  Rules { min_height: 100, height_bands: [HeightBand { below: 200, percent: 50 }] }
}

fn two_bands() -> Rules {
  Rules {
    min_height: 100,
    height_bands: [HeightBand { below: 220, percent: 75 }, HeightBand { below: 150, percent: 25 }],
  }
}

test "a band starts at the minimum height, and stops just short of its own" {
  (ceiling_height, included, reduced, too_low) = each(
    (200, 120_000, 0, 0),
    (199, 60_000, 60_000, 0),
    (100, 60_000, 60_000, 0),
    (99, 0, 0, 120_000),
  )
  line = line_of(Room { ..den(), ceiling_height }, half_rule())
  expect (line.included, line.excluded.reduced, line.excluded.low_ceiling)
    == (included, reduced, too_low)
  expect line.bands.is_empty() == (reduced == 0)
}

test "bands are listed lowest first, and their areas are differences of rounded figures" {
  line = line_of(Room { ..attic(), outline: corners([(0, 0), (400, 0), (0, 301)]) }, two_bands())
  expect (line.area, line.excluded.low_ceiling, line.usable) == (60_200, 14_110, 46_090)
  expect line.bands == [
    Band { from: 100, below: 150, percent: 25, area: 12_228 },
    Band { from: 150, below: 220, percent: 75, area: 13_959 },
  ]
  expect line.excluded.reduced == 12_661 and line.included == 33_429
}

test "the bands are added up before they're rounded" {
  // They count for 12.5 and 52.5, and 230 is above them.
  expect line_of(Room { ..attic(), outline: rectangle(0, 0, 400, 1) }, two_bands()).included == 295
}

test "a band starts where the next lower one stops, even if that one is omitted" {
  expect line_of(Room { ..den(), ceiling_height: 180 }, two_bands()).bands
    == [Band { from: 150, below: 220, percent: 75, area: 120_000 }]
}

test "an open balcony is only in a band where it's under the eaves" {
  (room, included) = each((den(), 120_000), (attic(), 90_000))
  balcony = Room { ..room, use: :balcony, ceiling_height: none }
  expect line_of(balcony, Rules { ..half_rule(), include_balconies: true }).included == included
}

fn attic_bedroom(
  min_area: Int = 90_000,
  height: Int = 220,
  min_percent: Int = 65,
  window_height: Int = 105,
) -> RoomStatement {
  window = Window { width: 100, height: window_height, opens: false }
  bedroom = BedroomRules {
    min_area,
    height: HeightRule { height, min_percent },
    window: WindowRule { min_percent: 10 },
  }

  line_of(Room { ..attic(), use: :bedroom, windows: [window] }, Rules { ..half_rule(), bedroom })
}

test "a bedroom's size is after bands, and its height and windows are judged on real floor" {
  line = attic_bedroom()
  expect (line.usable, line.included, line.tall_area) == (105_000, 90_000, 69_000)
  expect line.is_bedroom
  expect attic_bedroom(min_area: 90_001).shortfalls == [:size]
  expect attic_bedroom(min_percent: 66).shortfalls == [:height]
  expect attic_bedroom(window_height: 104).shortfalls == [:window]
  expect attic_bedroom(height: 120).tall_area == 99_000
}

test "overlaps, openings and low floor are cut before the bands and the share" {
  store = Room { ..attic(), name: "Store", use: :storage, outline: rectangle(0, 0, 100, 100) }
  stairs = Opening { name: "Stairs", outline: rectangle(120, 200, 100, 100) }
  rules = Rules { ..two_bands(), storage_share: Share { percent: 50 } }
  statement = measure(Home { rooms: [attic(), store], openings: [stairs] }, rules)

  room = statement.rooms[0]
  expect room.usable == 90_000 and room.included == 78_500
  expect room.excluded == Exclusions {
    overlap: 10_000,
    opening: 10_000,
    low_ceiling: 10_000,
    reduced: 11_500,
    by_use: 0,
  }

  expect room.bands == [
    Band { from: 100, below: 150, percent: 25, area: 10_000 },
    Band { from: 150, below: 220, percent: 75, area: 16_000 },
  ]

  storage = statement.rooms[1]
  expect storage.included == 625
  expect storage.excluded
    == Exclusions { overlap: 0, opening: 0, low_ceiling: 5000, reduced: 3750, by_use: 625 }
  expect storage.bands == [Band { from: 100, below: 150, percent: 25, area: 5000 }]

  expect statement.overlaps == [Overlap { room: "Attic", yields_to: "Store", area: 10_000 }]
  expect statement.totals == Totals {
    advertisable: 79_125,
    excluded: 50_875,
    living: 78_500,
    storage: 1250,
    balcony: 0,
    bedrooms: 0,
  }
}

test "a room is rounded down after its bands, and again after its share" {
  loft = Room {
    name: "Loft",
    use: :storage,
    outline: rectangle(0, 0, 101, 103),
    ceiling_height: 180,
  }

  line = line_of(loft, Rules { ..half_rule(), storage_share: Share { percent: 75 } })
  expect (line.area, line.excluded.reduced, line.excluded.by_use) == (10_403, 5202, 1301)
  expect line.included == 3900 and line.tall_area == 10_403
}

fn balconies(terrace_percent: Int) -> Home {
  north = Room {
    name: "North",
    use: :balcony,
    outline: rectangle(0, 0, 200, 300),
    ceiling_height: none,
  }

  terrace = Room {
    ..north,
    name: "Terrace",
    outline: rectangle(300, 0, 400, 300),
    percent: terrace_percent,
  }

  Home { rooms: [north, terrace] }
}

fn quarter_balconies(max_percent: Int) -> Rules {
  Rules { ..half_rule(), balcony_share: Share { percent: 25, max_percent } }
}

test "a balcony may give its own percentage" {
  (percent, included) = each((50, 60_000), (10, 12_000))
  statement = measure(balconies(percent), quarter_balconies(max_percent: 50))
  expect statement.rooms.map(line => (line.percent, line.included))
    == [(25, 15_000), (percent, included)]
  expect statement.totals.balcony == 180_000
}

test "a room's own percentage has to be one that the rules allow" {
  (percent, rules) = each(
    (51, quarter_balconies(max_percent: 50)),
    (-1, quarter_balconies(max_percent: 50)),
    (26, quarter_balconies(max_percent: 0)),
    (50, Rules { ..half_rule(), include_balconies: true }),
    (50, half_rule()),
  )
  expect measure(balconies(percent), rules) fails Problem {
    subject: "room \"Terrace\"",
    fault: :bad_room_percent,
  }
}

test "a share for one use lets no other room give a percentage" {
  room = Room { ..den(), use: each(Use.all.filter(use => use != :balcony)), percent: each(25, 100) }
  expect line_of(room, quarter_balconies(max_percent: 100)) fails Problem {
    fault: :bad_room_percent,
    ..,
  }
}
