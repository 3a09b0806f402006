// Cuts away the parts of a room's floor that don't count.

import ./areas { area_left }
import ./footprints { Footprint }
import ./geometry/outline { Point }
import ./home { Room }
import ./rules { Rules }

// What's left of a room after each cut. Each figure is the exact area rounded down, so what's left
// is never overstated, and the differences between the figures add up to the whole.
pub data Floor {
  whole: Int,
  // Less what other rooms keep.
  own: Int,
  // Less its openings too.
  solid: Int,
  // Less what has too little headroom too.
  usable: Int,
  // Less what's under the height for a bedroom too, if the rules give one.
  tall: Int,
} where whole >= own >= solid >= usable >= tall >= 0

// `keepers` are the rooms that overlap this one, and that it yields to.
pub fn measure_floor(
  room: Room,
  footprint: Footprint,
  keepers: [Footprint],
  holes: [Footprint],
  rules: Rules,
) -> Floor {
  claim result.whole == footprint.double_area / 2
  claim if has_ceiling_below(room, rules.min_height) { result.usable == 0 }
  claim if rules.bedroom.height is some(rule) and has_ceiling_below(room, rule.height) {
    result.tall == 0
  }

  kept = keepers.map(keeper => keeper.outline)
  open = holes.filter(hole => footprint.overlap(hole) > 0).map(hole => hole.outline)
  bedroom_height = rules.bedroom.height?.height else rules.min_height
  Floor {
    whole: footprint.double_area / 2,
    own: area_left(room.outline, kept),
    solid: area_left(room.outline, kept, open),
    usable: area_with_headroom(room, kept, open, rules.min_height),
    tall: area_with_headroom(room, kept, open, max(rules.min_height, bedroom_height)),
  }
}

fn area_with_headroom(room: Room, kept: [List<Point>], open: [List<Point>], height: Int) -> Int {
  if room.ceiling_height is some(ceiling) and ceiling < height { return 0 }
  area_left(room.outline, kept, open, room.slopes, height)
}

pub spec fn has_ceiling_below(room: Room, height: Int) -> Bool {
  room.ceiling_height is some(ceiling) and ceiling < height
}
