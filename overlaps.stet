// Finds and reports the rooms that claim the same floor.

import ./areas { common_area }
import ./footprints { Footprint, intersect }
import ./geometry/outline { Point, twice_the_area }
import ./home { Home, Room }
import ./statement { Overlap }
import ./valid_input { has_distinct_names }

// Reports each room that keeps some of this one's floor.
pub fn find_overlaps(room: Footprint, rooms: [Footprint]) -> List<Overlap> {
  claim every other in rooms {
    if is_keeper(other, room) {
      any report in result { is_about(report, room, other) }
    }
  }

  claim every report in result {
    any other in rooms { is_keeper(other, room) and is_about(report, room, other) }
  }

  var overlaps = List<Overlap>()
  for other in rooms {
    area = if room.yields_to(other) { room.overlap(other) } else { 0 }
    if area > 0 {
      overlaps.push(Overlap { room: room.name, yields_to: other.name, area })
    }
  }

  overlaps
}

// Returns the outlines of the rooms that this one's reports name.
pub fn find_keepers(room: Room, home: Home, reports: [Overlap]) -> List<List<Point>> {
  proved require has_distinct_names(home.rooms) and home.rooms.has(room)
  proved require every report in reports { is_true_of(report, home.rooms) }
  proved require every other in home.rooms {
    if loses_floor_to(room, other) { is_reported(room, other, reports) }
  }

  claim result == keepers_of(room, home)

  prove every other in home.rooms {
    is_reported(room, other, reports) == loses_floor_to(room, other)
  }

  keepers = home.rooms.filter(
    other => reports.any(report => report.room == room.name and report.yields_to == other.name)
  )
  keepers.map(keeper => keeper.outline)
}

spec fn is_keeper(keeper: Footprint, room: Footprint) -> Bool {
  room.yields_to(keeper) and room.story == keeper.story and intersect(room.outline, keeper.outline)
}

spec fn is_about(report: Overlap, room: Footprint, keeper: Footprint) -> Bool {
  report.room == room.name
    and report.yields_to == keeper.name
    and report.area == common_area(room.outline, keeper.outline)
}

// The outlines of the rooms that keep some of this one's floor.
pub spec fn keepers_of(room: Room, home: Home) -> [List<Point>] {
  opaque

  // These let a claim pass the list to `area_left`.
  claim result.size <= home.rooms.size
  claim every outline in result { outline.size <= Size.max_items() }

  home.rooms.filter(other => loses_floor_to(room, other)).map(other => other.outline)
}

// The rooms share floor, and the keeper is the smaller, or else has the name that sorts first.
pub spec fn loses_floor_to(room: Room, keeper: Room) -> Bool {
  excess = twice_the_area(room.outline) - twice_the_area(keeper.outline)

  (excess > 0 or (excess == 0 and keeper.name < room.name)) and shares_floor(room, keeper)
}

pub spec fn shares_floor(room: Room, other: Room) -> Bool {
  room.story == other.story and intersect(room.outline, other.outline)
}

pub spec fn is_reported(room: Room, keeper: Room, overlaps: [Overlap]) -> Bool {
  any report in overlaps { report.room == room.name and report.yields_to == keeper.name }
}

pub spec fn is_true_of(report: Overlap, rooms: [Room]) -> Bool {
  any room in rooms {
    any keeper in rooms {
      report.room == room.name
        and report.yields_to == keeper.name
        and loses_floor_to(room, keeper)
        and report.area == common_area(room.outline, keeper.outline)
    }
  }
}

// Whatever two rooms are for, and whichever is meant to keep the floor that they share, one's whole
// outline is cut from the other.
pub proof fn no_floor_is_left_to_both(home: Home, a: Room, b: Room) {
  require home.rooms.has(a) and home.rooms.has(b) and a.name != b.name
  require shares_floor(a, b) and shares_floor(b, a)
  claim keepers_of(a, home).has(b.outline) or keepers_of(b, home).has(a.outline)

  // The prover finds these steps by itself, but only after a long search.
  prove loses_floor_to(a, b) or loses_floor_to(b, a)

  unfold keepers_of(a, home)
  unfold keepers_of(b, home)
}
