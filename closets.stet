// Finds the storage that counts toward a bedroom's size.

import ./home { Door, Room }

// Returns the floor of each room's own closets. `floors` has what each room's floor counts for.
pub fn find_closet_areas(rooms: [Room], doors: [Door], floors: [Int]) -> List<Int> {
  require floors.size == rooms.size

  var areas = List.filled(rooms.size, 0)
  for i, room in rooms {
    if find_owner(room, rooms, doors) is some(owner) { areas[owner] += floors[i] }
  }

  areas
}

// Returns the position of the bedroom whose own closet this is. Storage that opens off several
// bedrooms has no owner, so that its floor isn't counted twice.
fn find_owner(closet: Room, rooms: [Room], doors: [Door]) -> Int? {
  if closet.use != :storage { return none }

  its_doors = doors.filter(door => has_side(door, closet))
  var owner: Int? = none
  for i, room in rooms {
    if room.use == :bedroom
        and room.story == closet.story
        and its_doors.any(door => has_side(door, room)) {
      if owner is not none { return none }
      owner = i
    }
  }

  owner
}

fn has_side(door: Door, room: Room) -> Bool { door.from == room.name or door.to == room.name }
