// Finds and reports the rooms that claim the same floor.

import ./areas { common_area }
import ./footprints { Footprint, intersect }
import ./geometry/outline { twice_the_area }
import ./home { Room }
import ./statement { Overlap }

// Reports each room that keeps some of this one's floor.
pub fn find_overlaps(room: Footprint, rooms: [Footprint]) -> List<Overlap> {
  claim every other in rooms {
    if is_keeper(other, room) {
      any report in result { is_about(report, room, other) }
    }
  }

  claim every report in result {
    any other in rooms { is_keeper(other, room) and is_about(report, room, other) }
  }

  var overlaps = List<Overlap>()
  for other in rooms {
    area = if room.yields_to(other) { room.overlap(other) } else { 0 }
    if area > 0 {
      overlaps.push(Overlap { room: room.name, yields_to: other.name, area })
    }
  }

  overlaps
}

spec fn is_keeper(keeper: Footprint, room: Footprint) -> Bool {
  room.yields_to(keeper) and room.story == keeper.story and intersect(room.outline, keeper.outline)
}

spec fn is_about(report: Overlap, room: Footprint, keeper: Footprint) -> Bool {
  report.room == room.name
    and report.yields_to == keeper.name
    and report.area == common_area(room.outline, keeper.outline)
}

// The rooms share floor, and the keeper is the smaller, or else has the name that sorts first.
pub spec fn loses_floor_to(room: Room, keeper: Room) -> Bool {
  excess = twice_the_area(room.outline) - twice_the_area(keeper.outline)

  (excess > 0 or (excess == 0 and keeper.name < room.name)) and shares_floor(room, keeper)
}

pub spec fn shares_floor(room: Room, other: Room) -> Bool {
  room.story == other.story and intersect(room.outline, other.outline)
}

pub spec fn is_reported(room: Room, keeper: Room, overlaps: [Overlap]) -> Bool {
  any report in overlaps { report.room == room.name and report.yields_to == keeper.name }
}

pub spec fn is_true_of(report: Overlap, rooms: [Room]) -> Bool {
  any room in rooms {
    any keeper in rooms {
      report.room == room.name
        and report.yields_to == keeper.name
        and loses_floor_to(room, keeper)
        and report.area == common_area(room.outline, keeper.outline)
    }
  }
}
