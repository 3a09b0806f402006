// Points on a floor plan, and the outlines that they form. An outline lists its corners in either
// direction, and its last corner joins its first.

// How far a point may be from the origin along each axis, in centimeters. At 10 km, the place where
// any two lines cross still fits in 128 bits.
pub const max_coordinate = 1_000_000

// A place on a floor plan, in centimeters.
pub data Point { x: Int, y: Int }

pub fn Point.is_in_range(self) -> Bool {
  -max_coordinate <= @x <= max_coordinate and -max_coordinate <= @y <= max_coordinate
}

pub data Side { from: Point, to: Point }

pub fn sides(outline: [Point]) -> List<Side> {
  List.filled_by(outline.size, i => Side { from: outline[i], to: outline[(i + 1) % outline.size] })
}

// Twice the area, which is always a whole number.
pub fn double_area_of(outline: [Point]) -> Int { signed_double_area(outline).abs() }

// The same, but negative for an outline that runs clockwise.
pub fn signed_double_area(outline: [Point]) -> Int {
  claim result.abs() == twice_the_area(outline)

  sides(outline).sum(side => side.from.x * side.to.y - side.to.x * side.from.y)
}

// This is the shoelace formula.
pub spec fn twice_the_area(outline: [Point]) -> Int {
  signed = range_list(0, outline.size).sum(i => {
    next = outline[(i + 1) % outline.size]
    outline[i].x * next.y - next.x * outline[i].y
  })

  max(signed, -signed)
}

// The smallest upright rectangle around an outline.
pub data Bounds { low: Point, high: Point }

pub fn Bounds.around(outline: [Point]) -> Bounds {
  require not outline.is_empty()
  claim result.fits(outline)

  var low = outline[0], high = outline[0]
  for corner in outline {
    low = Point { x: min(low.x, corner.x), y: min(low.y, corner.y) }
    high = Point { x: max(high.x, corner.x), y: max(high.y, corner.y) }
  }

  Bounds { low, high }
}

// No corner is outside the rectangle, and each of its sides touches one.
pub spec fn Bounds.fits(self, outline: [Point]) -> Bool {
  (every p in outline { @low.x <= p.x <= @high.x and @low.y <= p.y <= @high.y })
    and (any p in outline { p.x == @low.x })
    and (any p in outline { p.x == @high.x })
    and (any p in outline { p.y == @low.y })
    and (any p in outline { p.y == @high.y })
}

// One outline is wholly to the left of the other, or to its right, or below it or above it.
pub spec fn are_apart(a: [Point], b: [Point]) -> Bool {
  opaque
  (every p in a {
    every q in b { p.x <= q.x }
  })
    or (every p in a {
      every q in b { p.x >= q.x }
    })
    or (every p in a {
      every q in b { p.y <= q.y }
    })
    or (every p in a {
      every q in b { p.y >= q.y }
    })
}

pub fn Bounds.widened(self, margin: Int) -> Bounds {
  Bounds {
    low: Point { x: @low.x - margin, y: @low.y - margin },
    high: Point { x: @high.x + margin, y: @high.y + margin },
  }
}

// Rectangles that only touch don't overlap.
pub fn Bounds.overlaps(self, other: Bounds) -> Bool {
  @low.x < other.high.x
    and other.low.x < @high.x
    and @low.y < other.high.y
    and other.low.y < @high.y
}

// True if any side of the outline is at most `distance` from the point.
pub fn comes_within(outline: [Point], point: Point, distance: Int) -> Bool {
  sides(outline).any(side => side.is_within(point, distance))
}

// Compares squares, so that it's exact.
fn Side.is_within(self, point: Point, distance: Int) -> Bool {
  (run, rise) = (@to.x - @from.x, @to.y - @from.y)
  (x, y) = (point.x - @from.x, point.y - @from.y)
  along = x * run + y * rise
  length_squared = run * run + rise * rise
  limit = distance * distance
  if along <= 0 { return x * x + y * y <= limit }
  if along >= length_squared { return (x - run).pow(2) + (y - rise).pow(2) <= limit }

  across = i128(x * rise - y * run)
  across * across <= i128(limit) * length_squared
}
