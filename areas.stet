// Measures outlines in whole square centimeters.
//
// The proofs stop at these functions, so they're only given geometry. They can't treat a room
// differently for its name, use or story.

import ./geometry/fraction { Fraction }
import ./geometry/outline { Point, double_area_of, twice_the_area }
import ./geometry/plane { lower_than }
import ./geometry/region { Shape, area_where, shared_area }
import ./home { Slope }

// The area that's inside both outlines. It's rounded up, so that even a sliver isn't mistaken for
// nothing.
pub fn common_area(a: [Point], b: [Point]) -> Int {
  shared_area(Shape.polygon(a), Shape.polygon(b)).rounded(:ceiling)
}

// The area that's inside any of the outlines. It's rounded down.
pub fn covered_area(outlines: [List<Point>]) -> Int {
  shapes = outlines.map(outline => Shape.polygon(outline))
  area_where(shapes, windings => windings.any(winding => winding > 0)).rounded(:floor)
}

// True if at least half of the area inside `outline` is inside any of the `covers`. It's exact.
pub fn is_half_covered(outline: [Point], covers: [List<Point>]) -> Bool {
  claim if result {
    any cover in covers { common_area(cover, outline) > 0 }
  }

  // One cover is usually enough, and measuring them together takes far longer.
  double_area = double_area_of(outline)
  var shapes: List<Shape> = [Shape.polygon(outline)]
  for cover in covers {
    shared = shared_area(Shape.polygon(cover), Shape.polygon(outline))
    if shared.rounded(:ceiling) <= 0 { continue }
    if reaches_half(shared, double_area) { return true }
    shapes.push(Shape.polygon(cover))
  }

  if shapes.size <= 2 { return false }
  covered =
    area_where(shapes, windings => windings[0] > 0 and windings[1..].any(winding => winding > 0))
  reaches_half(covered, double_area)
}

// Rounding down can't change whether a number reaches a whole one.
fn reaches_half(part: Fraction, double_area: Int) -> Bool {
  part.times(Fraction(4)).rounded(:floor) >= double_area
}

// The area inside `outline` that's in none of the `keepers` or `openings`, and that has at least
// `height` under every slope. It's rounded down.
pub fn area_left(
  outline: [Point],
  keepers: [List<Point>],
  openings: [List<Point>] = [],
  slopes: [Slope] = [],
  height: Int = 0,
) -> Int {
  claim if keepers.is_empty() and openings.is_empty() and slopes.is_empty() {
    result == twice_the_area(outline) / 2
  }

  if keepers.is_empty() and openings.is_empty() and slopes.is_empty() {
    return double_area_of(outline) / 2
  }

  var rest = Remainder { shapes: [Shape.polygon(outline)] }
  for keeper in keepers { rest.cut([Shape.polygon(keeper)]) }
  for opening in openings { rest.cut([Shape.polygon(opening)]) }
  for slope in slopes {
    low = Shape.half_plane(lower_than(slope.spots, height))
    if slope.over.is_empty() { rest.cut([low]) } else { rest.cut([low, Shape.polygon(slope.over)]) }
  }

  rest.area()
}

// The first shape is the room. A cut takes away the points that are inside all of its shapes, which
// it lists by position.
type Remainder { shapes: List<Shape>, cuts: List<List<Size>> = [] }

fn Remainder.cut(edit self, shapes: [Shape]) {
  @cuts.push(List.filled_by(shapes.size, i => Size(@shapes.size + i)))
  @shapes.extend(shapes)
}

fn Remainder.area(self) -> Int {
  left = area_where(@shapes, windings => {
    windings[0] > 0 and not @cuts.any(cut => cut.all(shape => windings[shape] > 0))
  })

  left.rounded(:floor)
}
