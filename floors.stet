// Cuts away the parts of a room's floor that don't count.

import ./footprints { Footprint }
import ./geometry/region { Shape, area_where }

// What's left of a room after each cut. Each figure is the exact area rounded down, so what's left
// is never overstated, and the differences between the figures add up to the whole.
pub data Floor {
  whole: Int,
  // Less what other rooms keep.
  own: Int,
  // Less its openings too.
  usable: Int,
} where whole >= own >= usable >= 0

// `keepers` are the rooms that overlap this one, and that it yields to.
pub fn measure_floor(footprint: Footprint, keepers: [Footprint], holes: [Footprint]) -> Floor {
  var rest = Remainder { shapes: [footprint.shape] }
  for keeper in keepers { rest.cut(keeper.shape) }
  own = rest.area()

  for hole in holes {
    if footprint.overlap(hole) > 0 { rest.cut(hole.shape) }
  }

  Floor { whole: footprint.double_area / 2, own, usable: rest.area() }
}

// The first shape is the room, and each cut is the position of another.
type Remainder { shapes: List<Shape>, cuts: List<Size> = [] }

fn Remainder.cut(edit self, take shape: Shape) {
  @cuts.push(@shapes.size)
  @shapes.push(shape)
}

fn Remainder.area(self) -> Int {
  left =
    area_where(@shapes, windings => { windings[0] > 0 and not @cuts.any(cut => windings[cut] > 0) })

  left.rounded(:floor)
}
