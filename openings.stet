// Finds the openings that lie in each room.

import ./footprints { Footprint, intersect }
import ./geometry/outline { Point, twice_the_area }
import ./home { Home, Opening, Room }
import ./rules { Rules }

// Returns the outlines of the openings to cut from a room.
pub fn find_holes(room: Footprint, openings: [Footprint], rules: Rules) -> List<List<Point>> {
  claim result
    == openings.filter(opening => is_hole(opening, room, rules)).map(opening => opening.outline)

  holes = openings.filter(
    opening => opening.double_area / 2 >= rules.min_opening_area and room.overlap(opening) > 0
  )
  holes.map(opening => opening.outline)
}

spec fn is_hole(opening: Footprint, room: Footprint, rules: Rules) -> Bool {
  twice_the_area(opening.outline) >= 2 * rules.min_opening_area
    and opening.story == room.story
    and intersect(room.outline, opening.outline)
}

// The outlines of the openings that are cut from this room.
pub spec fn holes_in(room: Room, home: Home, rules: Rules) -> [List<Point>] {
  opaque

  claim result.size <= home.openings.size

  home.openings.filter(opening => is_cut_from(opening, room, rules)).map(opening => opening.outline)
}

spec fn is_cut_from(opening: Opening, room: Room, rules: Rules) -> Bool {
  twice_the_area(opening.outline) >= 2 * rules.min_opening_area and lies_in(opening, room)
}

pub spec fn lies_in(opening: Opening, room: Room) -> Bool {
  opening.story == room.story and intersect(room.outline, opening.outline)
}

// Choosing among the openings' footprints is the same as choosing among the openings.
pub proof fn same_holes(
  room: Room,
  footprint: Footprint,
  openings: [Opening],
  footprints: [Footprint],
  rules: Rules,
) {
  require footprint.story == room.story and footprint.outline == room.outline
  require footprints.size == openings.size
  require every i, opening in openings {
    footprints[i].story == opening.story and footprints[i].outline == opening.outline
  }

  claim footprints
      .filter(opening => is_hole(opening, footprint, rules))
      .map(opening => opening.outline)
    == openings.filter(opening => is_cut_from(opening, room, rules)).map(opening => opening.outline)

  last = openings.size - 1
  if last >= 0 {
    same_holes(room, footprint, openings[..last], footprints[..last], rules)
  }
}
