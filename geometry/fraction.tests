test "thirds and sixths add up to exactly one" {
  sum = Fraction(1, 3).plus(Fraction(1, 6)).plus(Fraction(1, 2))
  expect sum.rounded(:floor) == 1 and sum.rounded(:ceiling) == 1
  expect sum.plus(Fraction(-1)).is_zero()
}

test "sums and products agree with whole numbers" (a: i16, b: u8, c: i16, d: u8) {
  first_parts = Int(b) + 1
  second_parts = Int(d) + 1
  first = Fraction(a, first_parts)
  second = Fraction(c, second_parts)
  parts = first_parts * second_parts
  expect first.plus(second).rounded(:floor) == (a * second_parts + c * first_parts).floor_div(parts)
  expect first.times(second).rounded(:floor) == (Int(a) * c).floor_div(parts)
}

test "a ratio's sign moves to its numerator" {
  expect Ratio(1, -2) == Ratio(-1, 2)
  expect Ratio(1, -2).is_below(Ratio(0))
}

test "ratios compare exactly when their cross products pass 128 bits" {
  huge = i128.max_value() - 2
  expect Ratio(huge, huge + 1).is_below(Ratio(huge + 1, huge + 2))
  expect not Ratio(huge + 1, huge + 2).is_below(Ratio(huge, huge + 1))
  expect not Ratio(huge, huge).is_below(Ratio(huge + 1, huge + 1))
}
