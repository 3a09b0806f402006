// Puts a random home's outlines and slopes into floating point, for the models to clip.

import ./clipping { Piece, Vertex, turn }
import /geometry/outline { Point }
import /home { Slope }

pub fn vertex(point: Point) -> Vertex { Vertex { x: F64(point.x), y: F64(point.y) } }

// The convex pieces of an outline that `random_outline` drew.
pub fn trapezoids(outline: [Point]) -> List<Piece> {
  last = outline.size - 1
  List.filled_by(
    outline.size / 2 - 1,
    i => [i, i + 1, last - i - 1, last - i].map(at => vertex(outline[at])),
  )
}

// This has the sign of the headroom to spare under a slope.
pub fn spare_headroom(slope: Slope, p: Vertex, height: Int) -> F64 {
  corners = slope.spots.map(spot => vertex(spot.at))
  var weighted = 0.0
  for i, spot in slope.spots {
    weighted += F64(spot.height - height) * turn(corners[(i + 1) % 3], corners[(i + 2) % 3], p)
  }

  weighted / turn(corners[0], corners[1], corners[2])
}

// The most that floating point may be out by, in an area on a grid with this step.
pub fn noise(step: Int) -> F64 { F64(step * step) * 1e-12 }
