// Finds the storage that counts toward a bedroom's size.

import ./access { has_door }
import ./bands { after_bands_of, after_bands_of_each }
import ./home { Door, Room }
import ./rules { BedroomRules }
import ./statement { RoomStatement }
import ./valid_input { has_distinct_names }

// Returns the floor of each room's own closets. `after_bands` has an area for each room.
pub fn find_closet_areas(rooms: [Room], doors: [Door], after_bands: [Int]) -> List<Int> {
  require after_bands.size == rooms.size
  proved require has_distinct_names(rooms)
  claim result.size == rooms.size
  claim every at, area in result { area == closet_floor(at, rooms, doors, after_bands) }

  var areas = List.filled(rooms.size, 0)
  for i, room in rooms {
    invariant areas.size == rooms.size
    invariant every at, area in areas { area == closet_floor(at, rooms, doors, after_bands[..i]) }

    if find_owner(room, rooms, doors) is some(owner) { areas[owner] += after_bands[i] }
  }

  areas
}

// Returns the position of the bedroom whose own closet this is. Storage that opens off several
// bedrooms has no owner, so that its floor isn't counted twice.
fn find_owner(closet: Room, rooms: [Room], doors: [Door]) -> Int? {
  proved require has_distinct_names(rooms) and rooms.has(closet)
  claim if result is some(at) { 0 <= at < rooms.size }
  claim every at in 0..rooms.size { (result == at) == is_own_closet(closet, at, rooms, doors) }

  if closet.use != :storage { return none }

  its_doors = doors.filter(door => has_side(door, closet))
  var owner: Int? = none
  for i, room in rooms {
    invariant if owner is some(at) { 0 <= at < i and is_closet_of(closet, rooms[at], doors) }
    invariant every k in 0..i { is_closet_of(closet, rooms[k], doors) == (owner == k) }

    if room.use == :bedroom
        and room.story == closet.story
        and its_doors.any(door => has_side(door, room)) {
      prove is_closet_of(closet, room, doors)
      if owner is not none { return none }
      owner = i
    }
  }

  owner
}

fn has_side(door: Door, room: Room) -> Bool { door.from == room.name or door.to == room.name }

// Each line has the floor of its room's own closets, after bands and before any share.
pub spec fn has_right_closets(
  lines: [RoomStatement],
  rooms: [Room],
  doors: [Door],
  rules: BedroomRules,
) -> Bool {
  after_bands = after_bands_of_each(lines)

  every at, line in lines {
    line.closet_area
      == if rules.count_closets { closet_floor(at, rooms, doors, after_bands) } else { 0 }
  }
}

pub spec fn storage_floor(lines: [RoomStatement]) -> Int {
  lines.sum(line => if line.use == :storage { after_bands_of(line) } else { 0 })
}

// Adds up the areas in `after_bands` whose rooms are the own closets of `rooms[at]`.
spec fn closet_floor(at: Int, rooms: [Room], doors: [Door], after_bands: [Int]) -> Int {
  claim if every floor in after_bands { floor >= 0 } { result >= 0 }

  last = after_bands.size - 1
  closet = rooms.get(last) else return 0
  closet_floor(at, rooms, doors, after_bands[..last])
    + if is_own_closet(closet, at, rooms, doors) { after_bands[last] } else { 0 }
}

// It's a closet of `rooms[at]`, and of no other room.
spec fn is_own_closet(closet: Room, at: Int, rooms: [Room], doors: [Door]) -> Bool {
  0 <= at < rooms.size
    and is_closet_of(closet, rooms[at], doors)
    and every k, other in rooms { k == at or not is_closet_of(closet, other, doors) }
}

spec fn is_closet_of(closet: Room, room: Room, doors: [Door]) -> Bool {
  opaque

  closet.use == :storage
    and room.use == :bedroom
    and closet.story == room.story
    and has_door(closet.name, room.name, doors)
}

pub proof fn less_floor_never_gives_more(
  at: Int,
  rooms: [Room],
  doors: [Door],
  less: [Int],
  more: [Int],
) {
  require less.size == more.size and every i, floor in less { floor <= more[i] }
  claim closet_floor(at, rooms, doors, less) <= closet_floor(at, rooms, doors, more)

  last = less.size - 1
  if last >= 0 {
    less_floor_never_gives_more(at, rooms, doors, less[..last], more[..last])
  }
}

pub proof fn each_closet_counts_once(
  areas: [Int],
  lines: [RoomStatement],
  rooms: [Room],
  doors: [Door],
) {
  spec after_bands = after_bands_of_each(lines)

  require lines.size <= rooms.size
  require every i, line in lines { line.use == rooms[i].use and after_bands[i] >= 0 }
  require every at, area in areas { area == closet_floor(at, rooms, doors, after_bands) }

  claim areas.sum() <= storage_floor(lines)

  // Take the last room's floor back from its owner, if it has one.
  last = lines.size - 1
  if last >= 0 {
    owner = range_list(0, areas.size).find_where(at => is_own_closet(rooms[last], at, rooms, doors))
    rest = if owner is some(at) {
      areas.with_item_at(at, areas[at] - after_bands[last])
    } else {
      areas
    }

    each_closet_counts_once(rest, lines[..last], rooms, doors)
  }
}
