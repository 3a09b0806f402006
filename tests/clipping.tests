// A plain way to find areas, which shares no code with the library's. A region is a list of convex
// pieces, which are clipped in floating point.

pub data Vertex { x: F64, y: F64 }

// Its corners run counterclockwise.
pub type Piece = List<Vertex>

// Twice the area of the triangle, which is positive if `p` is left of the line from `a` to `b`.
pub fn turn(a: Vertex, b: Vertex, p: Vertex) -> F64 {
  (b.x - a.x) * (p.y - a.y) - (b.y - a.y) * (p.x - a.x)
}

pub fn area(pieces: [Piece]) -> F64 {
  var total = 0.0
  for piece in pieces {
    for i in 2..max(2, piece.size) { total += turn(piece[0], piece[i - 1], piece[i]) / 2.0 }
  }

  total
}

// Keeps the part where a linear function isn't negative.
pub fn clip(pieces: [Piece], f: fn(Vertex) -> F64) -> List<Piece> {
  var clipped = List<Piece>()
  for piece in pieces {
    var kept = List<Vertex>()
    for i, p in piece {
      q = piece[(i + 1) % piece.size]
      if f(p) >= 0.0 { kept.push(p) }
      if f(p) * f(q) < 0.0 {
        t = f(p) / (f(p) - f(q))
        kept.push(Vertex { x: p.x + t * (q.x - p.x), y: p.y + t * (q.y - p.y) })
      }
    }

    if kept.size >= 3 { clipped.push(kept) }
  }

  clipped
}

pub data Division { inside: List<Piece>, outside: List<Piece> }

// Divides a region by another, whose pieces have no repeated corners.
pub fn divide(region: [Piece], by: [Piece]) -> Division {
  var inside = List<Piece>(), outside = copy region
  for cutter in by {
    var rest = replace(edit outside, [])
    for i, a in cutter {
      b = cutter[(i + 1) % cutter.size]
      outside.append(clip(rest, p => -turn(a, b, p)))
      rest = clip(rest, p => turn(a, b, p))
    }

    inside.append(rest)
  }

  Division { inside, outside }
}
