import ./drawing { corners, rectangle }

test "rooms are neighbors across a wall that's just thin enough" {
  (other, distance) = each(
    (rectangle(130, 20, 50, 50), 30),
    (rectangle(130, -200, 50, 500), 30),
    (rectangle(130, 140, 50, 50), 50),
    // This slanted wall is 14.1 cm from the corner at (100, 100).
    (corners([(220, 0), (220, 220), (0, 220)]), 15),
  )
  expect are_neighbors(rectangle(0, 0, 100, 100), other, distance)
  expect not are_neighbors(rectangle(0, 0, 100, 100), other, distance - 1)
}

test "rooms that overlap are neighbors, wherever their corners are" {
  other = each(rectangle(40, 40, 10, 10), rectangle(40, -100, 20, 300))
  expect are_neighbors(rectangle(0, 0, 100, 100), other, 0)
}

test "a repeated corner is near nothing that the corner itself isn't" {
  closed = rectangle(0, 0, 100, 100) + corners([(0, 0)])
  expect not are_neighbors(closed, rectangle(500, 500, 10, 10), 30)
}

test "rooms may be as far apart as points can be" {
  west = corners([(-1_000_000, -1_000_000), (1_000_000, -999_999), (-1_000_000, 1_000_000)])
  expect not are_neighbors(west, rectangle(999_999, 999_999, 1, 1), 100_000)
}
