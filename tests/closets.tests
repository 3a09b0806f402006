// Cases that were worked by hand, of closets that count toward a bedroom's size.

import /floor_area { measure }
import /geometry/drawing { rectangle }
import /home { Door, Home, Opening, Room, Use, Window }
import /rules { AccessRule, BedroomRules, HeightBand, HeightRule, Rules, Share, WindowRule }
import /statement { Totals }

fn bed() -> Room {
  Room { name: "Bed", use: :bedroom, outline: rectangle(0, 0, 200, 300), ceiling_height: 250 }
}

fn wardrobe() -> Room {
  Room { name: "Wardrobe", use: :storage, outline: rectangle(210, 0, 60, 200), ceiling_height: 250 }
}

// This is on the wardrobe's other side.
fn guest() -> Room {
  Room { ..bed(), name: "Guest", outline: rectangle(280, 0, 200, 300) }
}

fn suite(bedroom: Room = bed(), closet: Room = wardrobe()) -> Home {
  Home { rooms: [bedroom, closet], doors: [Door { from: "Bed", to: "Wardrobe" }] }
}

fn with_room(home: Home, room: Room, from: Str, to: Str) -> Home {
  Home { ..home, rooms: home.rooms + [room], doors: home.doors + [Door { from, to }] }
}

fn counting(min_area: Int = 70_000) -> Rules {
  Rules { max_wall_thickness: 40, bedroom: BedroomRules { min_area, count_closets: true } }
}

fn closet_areas(home: Home, rules: Rules = counting()) -> List<Int> {
  measure(home, rules).rooms.map(line => line.closet_area)
}

test "a wardrobe makes up a bedroom's size, and stays storage" {
  statement = measure(suite(), counting())
  expect statement.rooms.map(line => (line.included, line.closet_area, line.is_bedroom))
    == [(60_000, 12_000, true), (0, 0, false)]
  expect statement.totals == Totals {
    advertisable: 60_000,
    excluded: 12_000,
    living: 60_000,
    storage: 12_000,
    balcony: 0,
    bedrooms: 1,
  }

  expect measure(suite(), counting(72_000)).rooms[0].is_bedroom
  expect measure(suite(), counting(72_001)).rooms[0].shortfalls == [:size]
}

test "closets don't count unless the rules say so" {
  line =
    measure(suite(), Rules { ..counting(), bedroom: BedroomRules { min_area: 70_000 } }).rooms[0]
  expect line.closet_area == 0 and line.shortfalls == [:size]
}

test "closets are added up, but not storage that's behind one" {
  linen = Room { ..wardrobe(), name: "Linen", outline: rectangle(0, 310, 100, 50) }
  home = with_room(suite(), linen, from: "Linen", to: "Bed")
  expect closet_areas(home) == [17_000, 0, 0]

  box = Room { ..wardrobe(), name: "Box", outline: rectangle(280, 0, 100, 100) }
  expect closet_areas(with_room(home, box, from: "Wardrobe", to: "Box")) == [17_000, 0, 0, 0]
}

test "a closet is storage on the same story, with a door" {
  home = each(
    suite(closet: Room { ..wardrobe(), use: :bathroom }),
    suite(closet: Room { ..wardrobe(), use: :balcony }),
    suite(closet: Room { ..wardrobe(), story: 1 }),
    Home { ..suite(), doors: [] },
  )
  line = measure(home, counting()).rooms[0]
  expect line.closet_area == 0 and line.shortfalls == [:size]
}

test "only a room whose use is bedroom has closets" {
  use = each(Use.all)
  expect closet_areas(suite(Room { ..bed(), use })) == [if use == :bedroom { 12_000 } else { 0 }, 0]
}

test "a door that's reported gives no closet" {
  home = suite(closet: Room { ..wardrobe(), outline: rectangle(241, 0, 60, 200) })
  statement = measure(home, counting())
  expect statement.stray_doors == home.doors
  expect statement.rooms[0].closet_area == 0 and statement.rooms[0].shortfalls == [:size]
  expect closet_areas(home, Rules { ..counting(), max_wall_thickness: none }) == [12_000, 0]
}

test "a closet's floor is after its bands, and before its share" {
  (ceiling_height, included, closet_area) = each((180, 1500, 6000), (99, 0, 0))
  rules = Rules {
    ..counting(),
    min_height: 100,
    height_bands: [HeightBand { below: 200, percent: 50 }],
    storage_share: Share { percent: 25 },
  }

  lines = measure(suite(closet: Room { ..wardrobe(), ceiling_height }), rules).rooms
  expect lines[1].included == included
  expect lines[0].closet_area == closet_area and lines[0].shortfalls == [:size]
}

test "an opening is cut from a closet's floor" {
  hatch = Opening { name: "Hatch", outline: rectangle(210, 0, 60, 50) }
  expect closet_areas(Home { ..suite(), openings: [hatch] }) == [9000, 0]
}

test "a bedroom needs some included floor of its own" {
  home = suite(Room { ..bed(), ceiling_height: 140 })
  line = measure(home, Rules { ..counting(10_000), min_height: 150 }).rooms[0]
  expect (line.included, line.closet_area) == (0, 12_000) and line.shortfalls == [:size]
}

test "height and windows are judged without the closets" {
  var rules = counting()
  rules.bedroom.height = HeightRule { height: 220, min_percent: 100 }
  rules.bedroom.window = WindowRule { min_percent: 10 }
  low = Room { ..wardrobe(), ceiling_height: 200 }
  window = Window { width: 60, height: 100, opens: false }

  line = measure(suite(Room { ..bed(), windows: [window] }, low), rules).rooms[0]
  expect line.is_bedroom and line.tall_area == 60_000
  expect measure(suite(closet: Room { ..low, windows: [window] }), rules).rooms[0].shortfalls
    == [:window]
}

test "an entrance in a closet gives no access if storage is barred" {
  var rules = counting()
  rules.bedroom.access = AccessRule { never_through: [:storage] }
  line = measure(suite(closet: Room { ..wardrobe(), has_entrance: true }), rules).rooms[0]
  expect line.closet_area == 12_000 and line.shortfalls == [:access]
}

test "a closet with several doors to its bedroom counts once" {
  var home = suite()
  home.doors.append([Door { from: "Bed", to: "Wardrobe" }, Door { from: "Wardrobe", to: "Bed" }])
  expect closet_areas(home) == [12_000, 0]
}

test "a closet that's drawn inside its bedroom only gives back the floor that it took" {
  home = suite(closet: Room { ..wardrobe(), outline: rectangle(70, 50, 60, 200) })
  line = measure(home, counting()).rooms[0]
  expect (line.included, line.closet_area) == (48_000, 12_000)
}

test "storage that opens off two bedrooms counts for neither" {
  home = with_room(suite(), guest(), from: "Wardrobe", to: "Guest")
  expect closet_areas(home) == [0, 0, 0]
  expect measure(home, counting()).totals.bedrooms == 0
}

test "a closet isn't shared with a hall, or with a bedroom that's upstairs or too far away" {
  other = each(
    Room { ..guest(), use: :hall },
    Room { ..guest(), story: 1 },
    Room { ..guest(), outline: rectangle(311, 0, 200, 300) },
  )
  expect closet_areas(with_room(suite(), other, from: "Wardrobe", to: "Guest")) == [12_000, 0, 0]
}
