import ./drawing { spot }

test "a roof is low on the side of its eaves, whichever way its spots are listed" {
  (eaves, along, ridge) = (spot(0, 0, 50), spot(0, 400, 50), spot(200, 0, 250))
  half = lower_than(each([eaves, along, ridge], [along, eaves, ridge]), 150)
  expect [99, 100, 101].map(x => (half.a * x + half.b * 77 + half.c).sign()) == [-1, 0, 1]
}

test "spots in a line have no area under them" {
  expect signed_double_area_under([spot(0, 0, 50), spot(1, 2, 90), spot(2, 4, 70)]) == 0
}
