// Finds the openings that are cut from each room, and the stray ones, which lie mostly outside the
// rooms. Each opening is taken by itself here, and holes.stet groups them into holes.

import ./areas { is_half_covered }
import ./footprints { Footprint, intersect }
import ./geometry/outline { Point, are_apart }
import ./holes { pieces_of_large_holes }
import ./home { Home, Opening, Room }
import ./rules { Rules }

// Returns the outlines of the openings that lie in a room.
pub fn find_openings_in(room: Footprint, openings: [Footprint]) -> List<List<Point>> {
  claim result
    == openings.filter(opening => footprint_lies_in(opening, room)).map(opening => opening.outline)

  openings.filter(opening => room.overlap(opening) > 0).map(opening => opening.outline)
}

// Returns the names of the openings that lie mostly outside the rooms, however small they are.
// `rooms` are the footprints of the home's rooms.
pub fn find_stray_openings(home: Home, rooms: [Footprint]) -> List<Text> {
  proved require are_footprints_of(rooms, home.rooms)
  claim names_stray_openings(result, home)

  var names = List<Text>()
  for i, opening in home.openings {
    invariant names == stray_names(home.openings[..i], home)

    footprint = Footprint(opening.name, opening.story, opening.outline)
    nearby = rooms.filter(room => room.may_overlap(footprint)).map(room => room.outline)
    proof same_rooms(opening, footprint, home.rooms, rooms)
    prove nearby == rooms_near(opening, home)
    if not is_half_covered(opening.outline, nearby) { names.push(opening.name) }
  }

  names
}

spec fn footprint_lies_in(opening: Footprint, room: Footprint) -> Bool {
  opening.story == room.story and intersect(room.outline, opening.outline)
}

// The outlines of the openings that are cut from this room.
pub spec fn openings_cut_from(room: Room, home: Home, rules: Rules) -> [List<Point>] {
  opaque

  // These let a claim pass the list to `area_left`.
  claim result.size <= home.openings.size
  claim every outline in result { outline.size <= Size.max_items() }

  to_cut = pieces_of_large_holes(home.openings, rules.min_opening_area)
  to_cut.filter(opening => lies_in(opening, room)).map(opening => opening.outline)
}

// The stray openings are named in the home's order, and nothing else is.
pub spec fn names_stray_openings(names: [Text], home: Home) -> Bool {
  names == stray_names(home.openings, home)
}

spec fn stray_names(openings: [Opening], home: Home) -> [Text] {
  openings.filter(opening => is_stray(opening, home)).map(opening => opening.name)
}

spec fn is_stray(opening: Opening, home: Home) -> Bool {
  not is_half_covered(opening.outline, rooms_near(opening, home))
}

// The outlines of the rooms on an opening's story, less those that are wholly to one side of it.
spec fn rooms_near(opening: Opening, home: Home) -> [List<Point>] {
  opaque

  // These let a claim pass the list to `is_half_covered`.
  claim result.size <= home.rooms.size
  claim every outline in result { outline.size <= Size.max_items() }

  home.rooms.filter(room => is_near(room, opening)).map(room => room.outline)
}

spec fn is_near(room: Room, opening: Opening) -> Bool {
  room.story == opening.story and not are_apart(room.outline, opening.outline)
}

spec fn are_footprints_of(footprints: [Footprint], rooms: [Room]) -> Bool {
  footprints.size == rooms.size and every i, room in rooms {
    footprints[i].story == room.story and footprints[i].outline == room.outline
  }
}

spec fn lies_in(opening: Opening, room: Room) -> Bool {
  opening.story == room.story and intersect(room.outline, opening.outline)
}

// Choosing among the openings' footprints is the same as choosing among the openings.
pub proof fn same_openings(
  room: Room,
  footprint: Footprint,
  openings: [Opening],
  footprints: [Footprint],
) {
  require footprint.story == room.story and footprint.outline == room.outline
  require footprints.size == openings.size
  require every i, opening in openings {
    footprints[i].story == opening.story and footprints[i].outline == opening.outline
  }

  claim footprints
      .filter(opening => footprint_lies_in(opening, footprint))
      .map(opening => opening.outline)
    == openings.filter(opening => lies_in(opening, room)).map(opening => opening.outline)

  last = openings.size - 1
  if last >= 0 {
    same_openings(room, footprint, openings[..last], footprints[..last])
  }
}

// Choosing among the rooms' footprints is the same as choosing among the rooms.
proof fn same_rooms(
  opening: Opening,
  footprint: Footprint,
  rooms: [Room],
  footprints: [Footprint],
) {
  require footprint.story == opening.story and footprint.outline == opening.outline
  require are_footprints_of(footprints, rooms)
  claim footprints.filter(room => room.may_overlap(footprint)).map(room => room.outline)
    == rooms.filter(room => is_near(room, opening)).map(room => room.outline)

  last = rooms.size - 1
  if last >= 0 {
    same_rooms(opening, footprint, rooms[..last], footprints[..last])
  }
}

// An opening that lies in no room at all is always named.
pub proof fn no_lost_opening_is_missed(names: [Text], opening: Opening, home: Home) {
  require names_stray_openings(names, home) and home.openings.has(opening)
  require every room in home.rooms { not lies_in(opening, room) }
  claim names.has(opening.name)

  unfold rooms_near(opening, home)
}
