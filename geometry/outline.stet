// Points on a floor plan, and the outlines that they form. An outline lists its corners in either
// direction, and its last corner joins its first.

// How far a point may be from the origin along each axis, in centimeters. At 10 km, the place where
// any two lines cross still fits in 128 bits.
pub const max_coordinate = 1_000_000

// A place on a floor plan, in centimeters.
pub data Point { x: Int, y: Int }

pub fn Point.is_in_range(self) -> Bool {
  -max_coordinate <= @x <= max_coordinate and -max_coordinate <= @y <= max_coordinate
}

pub data Side { from: Point, to: Point }

pub fn sides(outline: [Point]) -> List<Side> {
  List.filled_by(outline.size, i => Side { from: outline[i], to: outline[(i + 1) % outline.size] })
}

// Twice the area, which is always a whole number. It's negative for an outline that runs clockwise.
pub fn signed_double_area(outline: [Point]) -> Int {
  sides(outline).sum(side => side.from.x * side.to.y - side.to.x * side.from.y)
}
