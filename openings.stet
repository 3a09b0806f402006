// Finds the openings that lie in each room.

import ./footprints { Footprint, intersect }
import ./geometry/outline { Point }
import ./holes { large_openings }
import ./home { Home, Opening, Room }
import ./rules { Rules }

// Returns the outlines of the openings that lie in a room.
pub fn find_holes(room: Footprint, openings: [Footprint]) -> List<List<Point>> {
  claim result == openings.filter(opening => is_hole(opening, room)).map(opening => opening.outline)

  openings.filter(opening => room.overlap(opening) > 0).map(opening => opening.outline)
}

// Returns the names of the openings that lie in no room, however small they are.
pub fn find_stray_openings(openings: [Footprint], rooms: [Footprint]) -> List<Text> {
  claim every opening in openings { is_in_a_room(opening, rooms) or result.has(opening.name) }
  claim every name in result {
    any opening in openings { opening.name == name and not is_in_a_room(opening, rooms) }
  }

  strays = openings.filter(opening => not rooms.any(room => room.overlap(opening) > 0))
  strays.map(opening => opening.name)
}

spec fn is_in_a_room(opening: Footprint, rooms: [Footprint]) -> Bool {
  any room in rooms {
    opening.story == room.story and intersect(room.outline, opening.outline)
  }
}

spec fn is_hole(opening: Footprint, room: Footprint) -> Bool {
  opening.story == room.story and intersect(room.outline, opening.outline)
}

// The outlines of the openings that are cut from this room.
pub spec fn holes_in(room: Room, home: Home, rules: Rules) -> [List<Point>] {
  opaque

  // These let a claim pass the list to `area_left`.
  claim result.size <= home.openings.size
  claim every outline in result { outline.size <= Size.max_items() }

  large = large_openings(home.openings, rules.min_opening_area)
  large.filter(opening => lies_in(opening, room)).map(opening => opening.outline)
}

// Every opening that lies in no room is named, and nothing else is.
pub spec fn names_stray_openings(names: [Text], home: Home) -> Bool {
  (every opening in home.openings { not is_stray(opening, home) or names.has(opening.name) })
    and every name in names {
      any opening in home.openings { opening.name == name and is_stray(opening, home) }
    }
}

spec fn is_stray(opening: Opening, home: Home) -> Bool {
  every room in home.rooms { not lies_in(opening, room) }
}

spec fn lies_in(opening: Opening, room: Room) -> Bool {
  opening.story == room.story and intersect(room.outline, opening.outline)
}

// Choosing among the openings' footprints is the same as choosing among the openings.
pub proof fn same_holes(
  room: Room,
  footprint: Footprint,
  openings: [Opening],
  footprints: [Footprint],
) {
  require footprint.story == room.story and footprint.outline == room.outline
  require footprints.size == openings.size
  require every i, opening in openings {
    footprints[i].story == opening.story and footprints[i].outline == opening.outline
  }

  claim footprints.filter(opening => is_hole(opening, footprint)).map(opening => opening.outline)
    == openings.filter(opening => lies_in(opening, room)).map(opening => opening.outline)

  last = openings.size - 1
  if last >= 0 {
    same_holes(room, footprint, openings[..last], footprints[..last])
  }
}
