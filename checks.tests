import ./geometry/drawing { corners, rectangle, spot }
import ./home { Door, Opening }
import ./rules { BedroomRules, HeightBand, HeightRule, WindowRule }
import ./tests/helpers { den, refusal }

test "a home needs rooms, each with a name of its own" {
  expect check_home(Home { rooms: [] }) fails Problem { fault: :no_rooms, .. }
  expect check_home(Home { rooms: [den(), Room { ..den(), name: " " }] }) fails Problem {
    subject: "room 2",
    fault: :no_name,
  }

  expect check_home(Home { rooms: [den(), Room { ..den(), story: 1 }] }) fails Problem {
    subject: "room \"Den\"",
    fault: :repeated_name,
  }
}

test "an outline has to enclose something, once, within range" {
  (outline, fault) = each(
    (corners([]), Fault.empty_outline),
    (corners([(0, 0), (5, 5), (9, 9)]), Fault.empty_outline),
    (corners([(0, 0), (10, 10), (10, 0), (0, 10)]), Fault.tangled_outline),
    (rectangle(0, 0, 1_000_001, 5), Fault.too_far),
    (corners([(0, 0), (5, 0), (0, Int.min_value())]), Fault.too_far),
  )
  expect room_fault(Room { ..den(), outline }) == fault
}

test "an opening needs a name and an outline" {
  expect check_home(Home {
    rooms: [den()],
    openings: [Opening { name: "", outline: den().outline }],
  }) fails Problem { subject: "opening 1", fault: :no_name }

  expect check_home(Home {
    rooms: [den()],
    openings: [Opening { name: "Stairs", outline: [] }],
  }) fails Problem { subject: "opening \"Stairs\"", fault: :empty_outline }
}

test "a rule's limit can't be negative" {
  expect check_rules(Rules { min_opening_area: -1 }) fails Problem { fault: :negative_limit, .. }
}

test "only a balcony may have no ceiling, and heights have to be in range" {
  expect room_fault(Room { ..den(), ceiling_height: none }) == :no_ceiling
  expect room_fault(Room { ..den(), ceiling_height: none, use: :balcony }) is none
  height = each(-1, max_height + 1)
  expect room_fault(Room { ..den(), ceiling_height: height }) == :bad_height
  expect check_rules(Rules { min_height: height }) fails Problem { fault: :bad_height, .. }
}

test "a slope has to fix a plane over some of its room" {
  (last, over, fault) = each(
    (spot(0, 600, 90), corners([]), Fault.spots_in_line),
    (spot(200, 0, -1), corners([]), Fault.bad_height),
    (spot(Int.max_value(), 0, 250), corners([]), Fault.too_far),
    (spot(200, 0, 250), corners([(0, 0)]), Fault.empty_outline),
    (spot(200, 0, 250), rectangle(400, 0, 100, 100), Fault.stray_slope),
  )
  slope = Slope { spots: [spot(0, 0, 50), spot(0, 300, 50), last], over }
  expect room_fault(Room { ..den(), slopes: [slope] }) == fault
}

test "a window needs a size" {
  (width, height) = each((0, 100), (100, -1), (Int.max_value(), 2))
  expect room_fault(Room { ..den(), windows: [Window { width, height, opens: true }] })
    == :bad_window
}

test "a bedroom's conditions have to be in range" {
  bedroom = each(
    BedroomRules { min_area: -1 },
    BedroomRules { height: HeightRule { height: -1, min_percent: 50 } },
    BedroomRules { height: HeightRule { height: 230, min_percent: 0 } },
    BedroomRules { height: HeightRule { height: 230, min_percent: 101 } },
    BedroomRules { window: WindowRule { min_area: -1 } },
    BedroomRules { window: WindowRule { min_percent: -1 } },
    BedroomRules { window: WindowRule { min_percent: 101 } },
  )
  expect check_rules(Rules { bedroom }) fails Problem { .. }
}

test "a door joins two of the home's rooms" {
  door = each(Door { from: "Den", to: "den" }, Door { from: "Hall", to: "Den" })
  expect check_home(Home { rooms: [den()], doors: [door] }) fails Problem {
    fault: :unknown_room,
    ..,
  }

  expect check_home(Home {
    rooms: [den()],
    doors: [Door { from: "Den", to: "Den" }],
  }) fails Problem { fault: :door_to_itself, .. }
}

test "the thickness of a wall has to be in range" {
  rules = Rules { max_wall_thickness: each(-1, Int.max_value()) }
  expect check_rules(rules) fails Problem { fault: :bad_thickness, .. }
}

fn with_bands(bands: [(Int, Int)]) -> Rules {
  Rules {
    min_height: 100,
    height_bands: bands.map(((below, percent)) => HeightBand { below, percent }),
  }
}

test "a band that's out of range is named by its place as given" {
  expect refusal(den(), with_bands([(100_000, 99), (101, 1)])) is none
  expect refusal(den(), with_bands([(200, 50), (each(100, 0, -1), 25)]))
    == "height band 2 isn't above the minimum height"
  expect refusal(den(), with_bands([(100_001, 50)]))
    == "height band 1 has a height that's negative or over 1 km"
  expect refusal(den(), with_bands([(200, each(0, 100))]))
    == "height band 1 has a percentage that's out of range"
}

test "bands have to rise, and a fault of one comes before a fault between two" {
  (a, b) = each(((150, 50), (200, 50)), ((200, 25), (200, 50)), ((150, 51), (200, 50)))
  rules = with_bands(if each(true, false) { [a, b] } else { [b, (300, 90), a] })
  expect refusal(den(), rules) == "the height bands don't rise in both height and percentage"
  expect refusal(den(), with_bands([a, b, (300, 100)]))
    == "height band 3 has a percentage that's out of range"
}

test "a share is from 1 to 100, and its maximum is from there to 100" {
  (percent, max_percent) = each((0, 0), (0, 50), (-1, 0), (101, 0), (50, 49), (50, -1), (50, 101))
  share = Share { percent, max_percent }
  expect refusal(den(), Rules { storage_share: share })
    == "the storage share has a percentage that's out of range"
  expect refusal(den(), Rules { balcony_share: share })
    == "the balcony share has a percentage that's out of range"
}

test "a use can't have a share and also count in full" {
  share = Share { percent: each(1, 25, 100), max_percent: each(0, 100) }
  expect refusal(den(), Rules { balcony_share: share, include_balconies: true })
    == "the balcony share is given for floor that counts in full"
  expect refusal(den(), Rules { storage_share: share, include_storage: true })
    == "the storage share is given for floor that counts in full"
  expect refusal(den(), Rules { balcony_share: share, include_storage: true }) is none
  expect refusal(den(), Rules { storage_share: share, include_balconies: true }) is none
}
