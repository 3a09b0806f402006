// The plane through three measured heights, and where it's too low.

import ./outline { Point }
import ./region { HalfPlane }

// The greatest height, in centimeters. At 1 km, a plane's equation still fits in 64 bits.
pub const max_height = 100_000

// The ceiling's height above a place on the floor.
pub data Spot { at: Point, height: Int }

// Twice the area of the triangle under the spots, with a sign. It's 0 if they're in a line, and
// then they don't fix a plane.
pub fn spread(spots: [Spot; 3]) -> Int {
  (p, q, r) = (spots[0].at, spots[1].at, spots[2].at)
  (q.x - p.x) * (r.y - p.y) - (q.y - p.y) * (r.x - p.x)
}

// Returns the part of the floor plan where the plane is lower than `height`.
pub fn lower_than(spots: [Spot; 3], height: Int) -> HalfPlane {
  require spread(spots) != 0

  // At each spot, the half-plane's expression is the same positive multiple of the spare headroom.
  // Both are linear, so that holds everywhere.
  claim every spot in spots {
    result.a * spot.at.x + result.b * spot.at.y + result.c
      == spread(spots).abs() * (spot.height - height)
  }

  (p, q, r) = (spots[0], spots[1], spots[2])
  scale = spread(spots)
  a = (q.height - p.height) * (r.at.y - p.at.y) - (r.height - p.height) * (q.at.y - p.at.y)
  b = (r.height - p.height) * (q.at.x - p.at.x) - (q.height - p.height) * (r.at.x - p.at.x)
  c = scale * (p.height - height) - a * p.at.x - b * p.at.y
  if scale > 0 { HalfPlane { a, b, c } } else { HalfPlane { a: -a, b: -b, c: -c } }
}

// True if the plane is higher than `height` at every corner of the outline, and so all over it.
pub fn is_wholly_above(spots: [Spot; 3], height: Int, outline: [Point]) -> Bool {
  low = lower_than(spots, height)
  outline.all(corner => low.a * corner.x + low.b * corner.y + low.c > 0)
}
