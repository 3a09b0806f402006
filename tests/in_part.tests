// Cases that were worked by hand, of floor that counts in part.

import /floor_area { measure }
import /geometry/drawing { corners, rectangle, spot }
import /home { Home, Room, Slope, Window }
import /rules { BedroomRules, HeightBand, HeightRule, Rules, WindowRule }
import /statement { Band, RoomStatement }

fn half_rule() -> Rules {
  Rules { min_height: 100, height_bands: [HeightBand { below: 200, percent: 50 }] }
}

fn two_bands() -> Rules {
  Rules {
    min_height: 100,
    height_bands: [HeightBand { below: 220, percent: 75 }, HeightBand { below: 150, percent: 25 }],
  }
}

fn den() -> Room {
  Room { name: "Den", outline: rectangle(0, 0, 400, 300), ceiling_height: 250 }
}

// Its roof rises from 50 cm at the west wall to 250 cm, 2 m into the room.
fn attic() -> Room {
  roof = Slope { spots: [spot(0, 0, 50), spot(0, 300, 50), spot(200, 0, 250)] }
  Room { ..den(), name: "Attic", slopes: [roof] }
}

fn line_of(room: Room, rules: Rules) -> RoomStatement {
  measure(Home { rooms: [room] }, rules).rooms[0]
}

test "a band starts at the minimum height, and stops just short of its own" {
  (ceiling_height, included, reduced, too_low) = each(
    (200, 120_000, 0, 0),
    (199, 60_000, 60_000, 0),
    (100, 60_000, 60_000, 0),
    (99, 0, 0, 120_000),
  )
  line = line_of(Room { ..den(), ceiling_height }, half_rule())
  expect (line.included, line.excluded.reduced, line.excluded.low_ceiling)
    == (included, reduced, too_low)
  expect line.bands.is_empty() == (reduced == 0)
}

test "bands are listed lowest first, and their areas are differences of rounded figures" {
  line = line_of(Room { ..attic(), outline: corners([(0, 0), (400, 0), (0, 301)]) }, two_bands())
  expect (line.area, line.excluded.low_ceiling, line.usable) == (60_200, 14_110, 46_090)
  expect line.bands == [
    Band { from: 100, below: 150, percent: 25, area: 12_228 },
    Band { from: 150, below: 220, percent: 75, area: 13_959 },
  ]
  expect line.excluded.reduced == 12_661 and line.included == 33_429
}

test "the bands are added up before they're rounded" {
  // They count for 12.5 and 52.5, and 230 is above them.
  expect line_of(Room { ..attic(), outline: rectangle(0, 0, 400, 1) }, two_bands()).included == 295
}

test "a band starts where the next lower one stops, even if that one is omitted" {
  expect line_of(Room { ..den(), ceiling_height: 180 }, two_bands()).bands
    == [Band { from: 150, below: 220, percent: 75, area: 120_000 }]
}

test "an open balcony is only in a band where it's under the eaves" {
  (room, included) = each((den(), 120_000), (attic(), 90_000))
  balcony = Room { ..room, use: :balcony, ceiling_height: none }
  expect line_of(balcony, Rules { ..half_rule(), include_balconies: true }).included == included
}

fn attic_bedroom(
  min_area: Int = 90_000,
  height: Int = 220,
  min_percent: Int = 65,
  window_height: Int = 105,
) -> RoomStatement {
  window = Window { width: 100, height: window_height, opens: false }
  bedroom = BedroomRules {
    min_area,
    height: HeightRule { height, min_percent },
    window: WindowRule { min_percent: 10 },
  }

  line_of(Room { ..attic(), use: :bedroom, windows: [window] }, Rules { ..half_rule(), bedroom })
}

test "a bedroom's size is after bands, and its height and windows are judged on real floor" {
  line = attic_bedroom()
  expect (line.usable, line.included, line.tall_area) == (105_000, 90_000, 69_000)
  expect line.is_bedroom
  expect attic_bedroom(min_area: 90_001).shortfalls == [:size]
  expect attic_bedroom(min_percent: 66).shortfalls == [:height]
  expect attic_bedroom(window_height: 104).shortfalls == [:window]
  expect attic_bedroom(height: 120).tall_area == 99_000
}
