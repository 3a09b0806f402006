// Whether two outlines are near each other.

import ./outline { Bounds, Point, comes_within }
import ./region { Shape, shared_area }

// True if the outlines overlap, or are at most `distance` apart.
pub fn are_neighbors(a: [Point], b: [Point], distance: Int) -> Bool {
  if not Bounds.around(a).widened(distance + 1).overlaps(Bounds.around(b)) { return false }

  // Outlines that don't overlap are closest at a corner of one of them.
  a.any(corner => comes_within(b, corner, distance))
    or b.any(corner => comes_within(a, corner, distance))
    or not shared_area(Shape.polygon(a), Shape.polygon(b)).is_zero()
}
