// Cuts away the parts of a room's floor that don't count.

import ./areas { area_left }
import ./footprints { Footprint }
import ./geometry/outline { Point, twice_the_area }
import ./home { Home, Room }
import ./overlaps { find_overlaps, is_reported, is_true_of, loses_floor_to }
import ./rules { Rules }
import ./statement { Overlap }

// What's left of a room after each cut. Each figure is the exact area rounded down, so what's left
// is never overstated, and the differences between the figures add up to the whole.
pub data Floor {
  whole: Int,
  // Less what other rooms keep.
  own: Int,
  // Less its openings too.
  solid: Int,
  // Less what has too little headroom too.
  usable: Int,
  // Less what's under the height for a bedroom too, if the rules give one.
  tall: Int,
} where whole >= own >= solid >= usable >= tall >= 0

// Each room's floor, and what was found not to fit while they were measured.
pub data Survey { floors: List<Floor>, overlaps: List<Overlap>, stray_openings: List<Text> }

pub fn measure_floors(home: Home, rules: Rules) -> Survey {
  claim result.floors.size == home.rooms.size
  claim every i, room in home.rooms { is_floor_of(result.floors[i], room, rules) }
  claim every report in result.overlaps { is_true_of(report, home.rooms) }
  claim every room in home.rooms {
    every other in home.rooms {
      if loses_floor_to(room, other) { is_reported(room, other, result.overlaps) }
    }
  }

  footprints = home.rooms.map(room => Footprint(room.name, room.story, room.outline))
  openings = home.openings.map(opening => Footprint(opening.name, opening.story, opening.outline))
  holes = openings.filter(opening => opening.double_area / 2 >= rules.min_opening_area)

  var floors = List<Floor>(), overlaps = List<Overlap>()
  for i, room in home.rooms {
    invariant every report in overlaps { is_true_of(report, home.rooms) }
    invariant every done in home.rooms[..i] {
      every other in home.rooms {
        if loses_floor_to(done, other) { is_reported(done, other, overlaps) }
      }
    }

    found = find_overlaps(footprints[i], footprints)
    prove every report in found { is_true_of(report, home.rooms) }
    prove every other in home.rooms {
      if loses_floor_to(room, other) { is_reported(room, other, found) }
    }

    keepers = home.rooms.filter(other => found.any(report => report.yields_to == other.name))
    floors.push(measure_floor(room, footprints[i], keepers, holes, rules))
    overlaps.append(found)
  }

  strays = openings.filter(opening => footprints.all(room => room.overlap(opening) == 0))
  Survey { floors, overlaps, stray_openings: strays.map(opening => opening.name) }
}

spec fn is_floor_of(floor: Floor, room: Room, rules: Rules) -> Bool {
  floor.whole == twice_the_area(room.outline) / 2
    and (not has_ceiling_below(room, rules.min_height) or floor.usable == 0)
    and (if rules.bedroom.height is some(rule) and has_ceiling_below(room, rule.height) {
      floor.tall == 0
    } else {
      true
    })
}

// `keepers` are the rooms that overlap this one, and that it yields to.
fn measure_floor(
  room: Room,
  footprint: Footprint,
  keepers: [Room],
  holes: [Footprint],
  rules: Rules,
) -> Floor {
  claim result.whole == footprint.double_area / 2
  claim if has_ceiling_below(room, rules.min_height) { result.usable == 0 }
  claim if rules.bedroom.height is some(rule) and has_ceiling_below(room, rule.height) {
    result.tall == 0
  }

  kept = keepers.map(keeper => keeper.outline)
  open = holes.filter(hole => footprint.overlap(hole) > 0).map(hole => hole.outline)
  bedroom_height = rules.bedroom.height?.height else rules.min_height
  Floor {
    whole: footprint.double_area / 2,
    own: area_left(room.outline, kept),
    solid: area_left(room.outline, kept, open),
    usable: area_with_headroom(room, kept, open, rules.min_height),
    tall: area_with_headroom(room, kept, open, max(rules.min_height, bedroom_height)),
  }
}

fn area_with_headroom(room: Room, kept: [List<Point>], open: [List<Point>], height: Int) -> Int {
  if room.ceiling_height is some(ceiling) and ceiling < height { return 0 }
  area_left(room.outline, kept, open, room.slopes, height)
}

pub spec fn has_ceiling_below(room: Room, height: Int) -> Bool {
  room.ceiling_height is some(ceiling) and ceiling < height
}
