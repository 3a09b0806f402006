// The plane through three measured heights, and where it's too low.

import ./outline { Point }
import ./region { HalfPlane }

// The greatest height, in centimeters. At 1 km, a plane's equation still fits in 64 bits.
pub const max_height = 100_000

// How far each spot has to be from the line through the other two, in centimeters. The nearer it
// is, the more that a slip in its height tilts the plane.
const min_distance_from_line = 10

// The ceiling's height above a place on the floor.
pub data Spot { at: Point, height: Int }

// Twice the area of the triangle under the spots, with a sign. It's 0 if they're in a line, and
// then they don't fix a plane.
pub fn signed_double_area_under(spots: [Spot; 3]) -> Int {
  (p, q, r) = (spots[0].at, spots[1].at, spots[2].at)
  (q.x - p.x) * (r.y - p.y) - (q.y - p.y) * (r.x - p.x)
}

// A spot's distance from the line is twice the triangle's area, over the length between the other
// two. This compares squares, so that it's exact.
pub fn are_nearly_in_line(spots: [Spot; 3]) -> Bool {
  claim result != are_spread_by(spots, min_distance_from_line)

  (p, q, r) = (spots[0].at, spots[1].at, spots[2].at)
  longest_squared = max(squared_distance(p, q), max(squared_distance(q, r), squared_distance(r, p)))
  double_area = i128(signed_double_area_under(spots))
  double_area * double_area < min_distance_from_line * min_distance_from_line * longest_squared
}

fn squared_distance(p: Point, q: Point) -> Int {
  (q.x - p.x) * (q.x - p.x) + (q.y - p.y) * (q.y - p.y)
}

// Returns the part of the floor plan where the plane is lower than `height`.
pub fn lower_than(spots: [Spot; 3], height: Int) -> HalfPlane {
  require signed_double_area_under(spots) != 0

  // At each spot, the half-plane's expression is the same positive multiple of the spare headroom.
  // Both are linear, so that holds everywhere.
  claim every spot in spots {
    result.a * spot.at.x + result.b * spot.at.y + result.c
      == signed_double_area_under(spots).abs() * (spot.height - height)
  }

  (p, q, r) = (spots[0], spots[1], spots[2])
  scale = signed_double_area_under(spots)
  a = (q.height - p.height) * (r.at.y - p.at.y) - (r.height - p.height) * (q.at.y - p.at.y)
  b = (r.height - p.height) * (q.at.x - p.at.x) - (q.height - p.height) * (r.at.x - p.at.x)
  c = scale * (p.height - height) - a * p.at.x - b * p.at.y
  if scale > 0 { HalfPlane { a, b, c } } else { HalfPlane { a: -a, b: -b, c: -c } }
}

// True if the plane is higher than `height` at every corner of the outline, and so all over it.
pub fn is_wholly_above(spots: [Spot; 3], height: Int, outline: [Point]) -> Bool {
  outline.all(corner => is_above(spots, height, corner))
}

fn is_above(spots: [Spot; 3], height: Int, point: Point) -> Bool {
  claim result == is_higher_at(point, spots, height)

  low = lower_than(spots, height)
  low.a * point.x + low.b * point.y + low.c > 0
}

// Each spot is at least `distance` from the line through the other two.
pub spec fn are_spread_by(spots: [Spot; 3], distance: Int) -> Bool {
  opaque

  (p, q, r) = (spots[0].at, spots[1].at, spots[2].at)
  is_clear_of_line(p, q, r, distance)
    and is_clear_of_line(q, r, p, distance)
    and is_clear_of_line(r, p, q, distance)
}

// A triangle's height is twice its area over its base.
spec fn is_clear_of_line(point: Point, from: Point, to: Point, distance: Int) -> Bool {
  (run, rise) = (to.x - from.x, to.y - from.y)
  turn(point, from, to) * turn(point, from, to) >= distance * distance * (run * run + rise * rise)
}

// The plane's height at a point is the mean of the spots' heights, with each weighted by the
// triangle that the point makes with the other two.
pub spec fn is_higher_at(point: Point, spots: [Spot; 3], height: Int) -> Bool {
  opaque

  (p, q, r) = (spots[0], spots[1], spots[2])
  excess = (p.height - height) * turn(point, q.at, r.at)
    + (q.height - height) * turn(p.at, point, r.at)
    + (r.height - height) * turn(p.at, q.at, point)

  if turn(p.at, q.at, r.at) > 0 { excess > 0 } else { excess < 0 }
}

// Twice the area of a triangle, which is negative if its corners run clockwise.
pub spec fn turn(p: Point, q: Point, r: Point) -> Int {
  (q.x - p.x) * (r.y - p.y) - (q.y - p.y) * (r.x - p.x)
}
