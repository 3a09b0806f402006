// Cuts away the parts of a room's floor that don't count.

import ./footprints { Footprint }
import ./geometry/plane { lower_than }
import ./geometry/region { Shape, area_where }
import ./home { Room }
import ./rules { Rules }

// What's left of a room after each cut. Each figure is the exact area rounded down, so what's left
// is never overstated, and the differences between the figures add up to the whole.
pub data Floor {
  whole: Int,
  // Less what other rooms keep.
  own: Int,
  // Less its openings too.
  solid: Int,
  // Less what has too little headroom too.
  usable: Int,
  // Less what's under the height for a bedroom too, if the rules give one.
  tall: Int,
} where whole >= own >= solid >= usable >= tall >= 0

// `keepers` are the rooms that overlap this one, and that it yields to.
pub fn measure_floor(
  room: Room,
  footprint: Footprint,
  keepers: [Footprint],
  holes: [Footprint],
  rules: Rules,
) -> Floor {
  claim result.whole == footprint.double_area / 2
  claim if has_ceiling_below(room, rules.min_height) { result.usable == 0 }
  claim if rules.bedroom.height is some(rule) and has_ceiling_below(room, rule.height) {
    result.tall == 0
  }

  var rest = Remainder { shapes: [footprint.shape] }
  for keeper in keepers { rest.cut([keeper.shape]) }
  own = rest.area()

  for hole in holes {
    if footprint.overlap(hole) > 0 { rest.cut([hole.shape]) }
  }

  solid = rest.area()

  rest.cut_below(room, rules.min_height)
  usable = rest.area()

  if rules.bedroom.height is some(rule) { rest.cut_below(room, rule.height) }
  Floor { whole: footprint.double_area / 2, own, solid, usable, tall: rest.area() }
}

pub spec fn has_ceiling_below(room: Room, height: Int) -> Bool {
  room.ceiling_height is some(ceiling) and ceiling < height
}

// The first shape is the room. A cut takes away the points that are inside all of its shapes, which
// it lists by position.
type Remainder { shapes: List<Shape>, cuts: List<List<Size>> = [], is_all_cut: Bool = false }

fn Remainder.cut(edit self, shapes: [Shape]) {
  @cuts.push(List.filled_by(shapes.size, i => Size(@shapes.size + i)))
  @shapes.extend(shapes)
}

// Cuts away the floor that has less headroom than `height`.
fn Remainder.cut_below(edit self, room: Room, height: Int) {
  if room.ceiling_height is some(ceiling) and ceiling < height { @is_all_cut = true }
  for slope in room.slopes {
    low = Shape.half_plane(lower_than(slope.spots, height))
    if slope.over.is_empty() { @cut([low]) } else { @cut([low, Shape.polygon(slope.over)]) }
  }
}

fn Remainder.area(self) -> Int {
  if @is_all_cut { return 0 }

  left = area_where(@shapes, windings => {
    windings[0] > 0 and not @cuts.any(cut => cut.all(shape => windings[shape] > 0))
  })

  left.rounded(:floor)
}
