// The exact area of any combination of shapes.
//
// Nothing is clipped, so shared walls and touching corners need no special cases. A region's area
// is the area under its upper boundary, less the area under its lower one. So each edge is followed
// from left to right, and the edges below it say which shapes lie just under it and just over it.
// Vertical edges have no area under them, and are left out.

import ./fraction { Fraction, Ratio }
import ./outline { Point, max_coordinate, sides, signed_double_area }

// A point's winding number in a shape is the sum of the steps of the edges below it. That's 1
// inside and 0 outside, unless an outline crosses itself.
pub type Shape { edges: List<Edge> }

type Edge { line: Line, span: Span, step: Int }

// The line y = (rise * x + offset) / run.
type Line { rise: Int, offset: Int, run: Int } where run > 0

// A range of x.
type Span { from: Ratio, to: Ratio }

// A place along an edge where the winding number just below it changes, for one of the shapes.
type Change { x: Ratio, shape: Size, step: Int }

pub fn Shape.polygon(outline: [Point]) -> Shape {
  direction = if signed_double_area(outline) < 0 { -1 } else { 1 }
  var edges = List<Edge>()
  for side in sides(outline) {
    if side.from.x < side.to.x { edges.push(edge_between(side.from, side.to, direction)) }
    if side.to.x < side.from.x { edges.push(edge_between(side.to, side.from, -direction)) }
  }

  Shape { edges }
}

fn edge_between(left: Point, right: Point, step: Int) -> Edge {
  run = right.x - left.x
  rise = right.y - left.y
  line = Line { rise, offset: left.y * run - left.x * rise, run }
  Edge { line, span: Span { from: Ratio(left.x), to: Ratio(right.x) }, step }
}

// The points where a * x + b * y + c < 0.
pub data HalfPlane { a: Int, b: Int, c: Int }

// The shape is only right as far out as a point may be.
pub fn Shape.half_plane(half: HalfPlane) -> Shape {
  (a, b, c) = (half.a, half.b, half.c)
  reach = max_coordinate + 1

  // This edge is below every point, and so everything above it starts out inside.
  base = edge_between(Point { x: -reach, y: -reach }, Point { x: reach, y: -reach }, 1)
  if b < 0 {
    return Shape { edges: [Edge { ..base, line: Line { rise: a, offset: c, run: -b } }] }
  }

  if b > 0 {
    top = Edge { line: Line { rise: -a, offset: -c, run: b }, span: base.span, step: -1 }
    return Shape { edges: [base, top] }
  }

  if a == 0 {
    return Shape { edges: if c < 0 { [base] } else { [] } }
  }

  // The boundary is vertical, so the base stops there.
  boundary = Ratio(-c, a)
  side = if a > 0 {
    Span { ..base.span, to: boundary }
  } else {
    Span { ..base.span, from: boundary }
  }

  span = base.span.shared_with(side) else return Shape { edges: [] }
  Shape { edges: [Edge { ..base, span }] }
}

// Returns the area of the points that `is_wanted` accepts, given their winding number in each
// shape. It has to reject a point that's outside every polygon.
pub fn area_where(shapes: [Shape], is_wanted: fn([Int]) -> Bool) -> Fraction {
  var area = Fraction(0)
  for shape_index, shape in shapes {
    for edge_index, edge in shape.edges {
      var windings = List.filled(shapes.size, 0)

      // `sign` is 1 along an upper boundary, -1 along a lower one and 0 elsewhere. It has had the
      // same value from `start` to `x`.
      var sign = 0, start = edge.span.from, x = edge.span.from
      for change in changes_along(shapes, shape_index, edge_index) {
        if x.is_below(change.x) {
          is_wanted_below = is_wanted(windings)
          windings[shape_index] += edge.step
          is_wanted_above = is_wanted(windings)
          windings[shape_index] -= edge.step

          next_sign = (if is_wanted_below { 1 } else { 0 }) - (if is_wanted_above { 1 } else { 0 })
          if next_sign != sign {
            add_area_under(edit area, edge.line, Span { from: start, to: x }, sign)
            (sign, start) = (next_sign, x)
          }

          x = change.x
        }

        windings[change.shape] += change.step
      }

      add_area_under(edit area, edge.line, Span { from: start, to: x }, sign)
    }
  }

  area
}

// Lists the changes from left to right. The last is at the edge's right end, and may change
// nothing.
fn changes_along(shapes: [Shape], shape_index: Size, edge_index: Size) -> List<Change> {
  edge = shapes[shape_index].edges[edge_index]
  var changes: List<Change> = [Change { x: edge.span.to, shape: shape_index, step: 0 }]
  for shape, other_shape in shapes {
    for other_index, other in other_shape.edges {
      // Edges on the same line are stacked in the order that they're listed, with no gap between.
      is_earlier = (shape, other_index) < (shape_index, edge_index)
      span = other.span_below(edge, is_earlier) else continue
      changes.push(Change { x: span.from, shape, step: other.step })
      changes.push(Change { x: span.to, shape, step: -other.step })
    }
  }

  changes.sort_with((a, b) => a.x.is_below(b.x))
  changes
}

// Returns where this edge runs below another.
fn Edge.span_below(self, other: Edge, is_below_if_level: Bool) -> Span? {
  both = try @span.shared_with(other.span)

  // This edge's height above the other has the sign of gradient * x + gap.
  gradient = i128(@line.rise) * other.line.run - i128(other.line.rise) * @line.run
  gap = i128(@line.offset) * other.line.run - i128(other.line.offset) * @line.run
  if gradient == 0 {
    return if gap < 0 or (gap == 0 and is_below_if_level) { both } else { none }
  }

  crossing = Ratio(-gap, gradient)
  both.shared_with(
    if gradient > 0 { Span { ..both, to: crossing } } else { Span { ..both, from: crossing } }
  )
}

fn Span.shared_with(self, other: Span) -> Span? {
  from = if @from.is_below(other.from) { other.from } else { @from }
  to = if other.to.is_below(@to) { other.to } else { @to }
  if from.is_below(to) { Span { from, to } } else { none }
}

// Adds `sign` times the area of the trapezoid between a line and the x axis.
fn add_area_under(edit area: Fraction, line: Line, span: Span, sign: Int) {
  if sign == 0 { return }

  from = span.from.fraction()
  to = span.to.fraction()
  width = to.plus(from.times(Fraction(-1)))
  middle = from.plus(to).times(Fraction(1, 2))
  height = middle.times(Fraction(line.rise, line.run)).plus(Fraction(line.offset, line.run))
  area = area.plus(width.times(height).times(Fraction(sign)))
}

pub fn shared_area(a: Shape, b: Shape) -> Fraction {
  area_where([a, b], windings => windings[0] > 0 and windings[1] > 0)
}

// True if the outline encloses some area backward, as a bow tie does, or more than once. It may
// touch itself, as it has to in order to go around a chimney.
pub fn Shape.is_tangled(self) -> Bool {
  not area_where([self], windings => windings[0] is not 0..=1).is_zero()
}
