import ./drawing { corners, rectangle }

fn is_exactly(area: Fraction, numerator: Int, denominator: Int = 1) -> Bool {
  area.plus(Fraction(-numerator, denominator)).is_zero()
}

fn area_of(outline: [Point]) -> Fraction {
  area_where([Shape.polygon(outline)], windings => windings[0] > 0)
}

test "an outline may run either way, and repeat a corner" {
  ell = corners([(0, 0), (40, 0), (40, 10), (10, 10), (10, 30), (0, 30)])
  expect is_exactly(area_of(ell), 600)
  expect is_exactly(area_of(ell.reversed()), 600)
  expect is_exactly(area_of(ell + [ell[0]]), 600)
}

test "walls that cross between whole centimeters give an exact area" {
  wedge = Shape.polygon(corners([(0, 0), (3, 0), (0, 1)]))
  other = Shape.polygon(corners([(0, 0), (1, 0), (1, 1)]))

  // They share the corners (0, 0), (1, 0), (1, 2/3) and (3/4, 3/4).
  expect is_exactly(shared_area(wedge, other), 11, 24)
}

test "shapes that only touch share nothing, and equal ones share everything" {
  square = Shape.polygon(rectangle(0, 0, 10, 10))
  (x, y) = each((10, 0), (0, 10), (10, 10), (5, -10))
  expect shared_area(square, Shape.polygon(rectangle(x, y, 10, 10))).is_zero()
  expect is_exactly(shared_area(square, square), 100)
}

test "a bow tie and a double loop are tangled" {
  expect Shape.polygon(corners([(0, 0), (10, 10), (10, 0), (0, 10)])).is_tangled()
  expect Shape.polygon(rectangle(0, 0, 5, 5) + rectangle(0, 0, 5, 5)).is_tangled()
}

test "an outline may go around a chimney" {
  walls = rectangle(0, 0, 10, 10)
  chimney = rectangle(4, 4, 2, 2)
  outline = walls + [walls[0], chimney[0]] + chimney.reversed()
  expect not Shape.polygon(outline).is_tangled()
  expect is_exactly(area_of(outline), 96)
}

// With so few places, corners and walls often coincide.
type Place = Int where -3 <= it <= 3

test "an untangled outline has the shoelace formula's area, however another divides it" (
  first: [(Place, Place)],
  second: [(Place, Place)],
) {
  outline = corners(first.first_items(6).map(((x, y)) => (Int(x), Int(y))))
  divider = corners(second.first_items(12).map(((x, y)) => (Int(x), Int(y))))
  shapes = [Shape.polygon(outline), Shape.polygon(divider)]
  if shapes[0].is_tangled() { return }

  inside = area_where(shapes, windings => windings[0] > 0 and windings[1] > 0)
  outside = area_where(shapes, windings => windings[0] > 0 and windings[1] <= 0)
  expect inside.rounded(:floor) >= 0 and outside.rounded(:floor) >= 0
  expect is_exactly(inside.plus(outside), signed_double_area(outline).abs(), 2)
}

test "a half-plane may face any way, or cover all or nothing" {
  (a, b, c, sixths) = each(
    (3, 0, -10, 200),
    (-3, 0, 10, 400),
    (0, 3, -10, 200),
    (0, -3, 10, 400),
    (1, 1, -5, 75),
    (1, -1, 0, 300),
    (0, 0, -1, 600),
    (0, 0, 0, 0),
    (1, 0, 5_000_000, 0),
    (0, 1, 5_000_000, 0),
    (0, -1, -5_000_000, 600),
  )
  half = Shape.half_plane(HalfPlane { a, b, c })
  expect is_exactly(shared_area(Shape.polygon(rectangle(0, 0, 10, 10)), half), sixths, 6)
}
