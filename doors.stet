// Checks that a door could join the rooms that it names.

import ./geometry/nearness { are_neighbors }
import ./home { Door, Home, Room }
import ./valid_input { has_distinct_names }

// Returns the doors whose rooms are on one story, and further apart than a wall is thick. A door
// between stories stands for stairs, which may lead anywhere.
pub fn find_stray_doors(home: Home, max_wall_thickness: Int) -> List<Door> {
  proved require has_distinct_names(home.rooms)
  claim every door in result { home.doors.has(door) }
  claim every door in home.doors {
    result.has(door) == joins_distant_rooms(door, home, max_wall_thickness)
  }

  home.doors.filter(door => {
    from = room_named(home, door.from)
    to = room_named(home, door.to)
    from.story == to.story and not are_neighbors(from.outline, to.outline, max_wall_thickness)
  })
}

pub spec fn joins_distant_rooms(door: Door, home: Home, limit: Int) -> Bool {
  any a in home.rooms {
    any b in home.rooms {
      a.name == door.from
        and b.name == door.to
        and a.story == b.story
        and not are_neighbors(a.outline, b.outline, limit)
    }
  }
}

fn room_named(home: Home, name: Str) -> read Room {
  home.rooms.first_where(room => room.name == name) else panic("a door's rooms have been checked")
}
