// A plain way to tell whether two random outlines are near each other, in floating point.

import ./clipping { Vertex, area, divide }
import ./model_geometry { noise, trapezoids, vertex }
import /geometry/outline { Point }

fn distance_to_wall(p: Vertex, a: Vertex, b: Vertex) -> F64 {
  (run, rise) = (b.x - a.x, b.y - a.y)
  along = (((p.x - a.x) * run + (p.y - a.y) * rise) / (run * run + rise * rise)).clamp(0.0, 1.0)
  ((a.x + along * run - p.x).powi(2) + (a.y + along * rise - p.y).powi(2)).sqrt()
}

fn has_corner_near(outline: [Point], other: [Point], limit: Int) -> Bool {
  for i, from in other {
    to = other[(i + 1) % other.size]
    for corner in outline {
      if distance_to_wall(vertex(corner), vertex(from), vertex(to)) <= F64(limit) + 1e-7 {
        return true
      }
    }
  }

  false
}

pub fn are_within(a: [Point], b: [Point], limit: Int, step: Int) -> Bool {
  has_corner_near(a, b, limit)
    or has_corner_near(b, a, limit)
    or area(divide(trapezoids(a), trapezoids(b)).inside) > noise(step)
}
