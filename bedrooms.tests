import ./geometry/drawing { rectangle }

fn room_with(windows: List<Window>) -> Room {
  Room {
    name: "Bed",
    use: :bedroom,
    outline: rectangle(0, 0, 300, 300),
    ceiling_height: 250,
    windows,
  }
}

fn window(width: Int, opens: Bool = true) -> Window { Window { width, height: 100, opens } }

fn in_full(area: Int, tall_area: Int) -> Evidence {
  Evidence { included: area, usable: area, tall_area }
}

fn strict() -> BedroomRules {
  BedroomRules {
    min_area: 70_000,
    height: HeightRule { height: 230, min_percent: 50 },
    window: WindowRule { min_area: 7000, min_percent: 10, must_open: true },
  }
}

test "a room that just meets every condition has no shortfalls" {
  expect shortfalls(room_with([window(70)]), in_full(70_000, tall_area: 35_000), strict())
    .is_empty()
}

test "each condition is missed by one square centimeter" {
  room = room_with([window(70)])
  expect shortfalls(room, in_full(69_999, tall_area: 35_000), strict()) == [:size]
  expect shortfalls(room, in_full(70_000, tall_area: 34_999), strict()) == [:height]
  expect shortfalls(room, in_full(70_001, tall_area: 70_001), strict()) == [:window]
}

test "size is judged on the included area, and the percentages on the usable floor" {
  evidence = Evidence { included: 70_000, usable: 80_000, tall_area: 40_000 }
  room = room_with([window(80)])
  expect shortfalls(room, evidence, strict()).is_empty()
  expect shortfalls(room, Evidence { ..evidence, included: 69_999 }, strict()) == [:size]
  expect shortfalls(room, Evidence { ..evidence, usable: 80_001 }, strict()) == [:height, :window]
}

test "windows are added up, and one of them has to open" {
  rule = WindowRule { min_area: 7000, must_open: true }
  expect has_enough_windows([window(60, opens: false), window(10)], 70_000, rule)
  expect not has_enough_windows([window(59, opens: false), window(10)], 70_000, rule)
  expect not has_enough_windows([window(200, opens: false)], 70_000, rule)
  expect not has_enough_windows([], 70_000, WindowRule {})
}

test "with no conditions, a bedroom only needs some floor" {
  expect shortfalls(room_with([]), in_full(1, tall_area: 0), BedroomRules {}).is_empty()
  expect shortfalls(room_with([]), in_full(0, tall_area: 0), BedroomRules {}) == [:size]
}
