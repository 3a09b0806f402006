// Finds a way from an entrance to each room.

import ./home { Door, Room }
import ./rules { AccessRule }

// For each room that can be reached, the names of the rooms on the way. The first has an entrance,
// and the last is the room itself.
pub type Routes = Map<Text, List<Text>>

// Searches breadth first, so each route is as short as it can be.
pub fn find_routes(rooms: [Room], doors: [Door], rule: AccessRule) -> Routes {
  claim every name, route in result { is_route_to(name, route, rooms, doors, rule) }
  claim has_every_entrance(result, rooms)
  claim every name, _ in result {
    if is_passable(name, rooms, rule) { has_neighbors(result, name, doors) }
  }

  var routes = Routes(), found = List<Text>()
  for i, room in rooms {
    invariant every name, route in routes { is_route_to(name, route, rooms, doors, rule) }
    invariant has_every_entrance(routes, rooms[..i])

    if room.has_entrance {
      routes[room.name] = [room.name]
      found.push(room.name)
    }
  }

  var done = 0
  while done < found.size {
    // `found` is the queue, and the rooms before `done` have had all of their doors tried.
    invariant every name, _ in routes { found.has(name) }
    invariant every name in found { routes.has(name) }
    invariant every name in found[..done] {
      if is_passable(name, rooms, rule) { has_neighbors(routes, name, doors) }
    }

    here = copy found[done]
    if rooms.any(room => room.name == here and not rule.never_through.has(room.use)) {
      found.append(go_on_from(here, edit routes, rooms, doors, rule))
    }

    done += 1
  }

  routes
}

// Adds a route to each room next to `here` that has none yet, and returns those rooms.
fn go_on_from(
  here: Str,
  edit routes: Routes,
  rooms: [Room],
  doors: [Door],
  rule: AccessRule,
) -> List<Text> {
  proved require routes.has(here) and is_passable(here, rooms, rule)
  proved require every name, route in routes { is_route_to(name, route, rooms, doors, rule) }
  claim every name, route in routes { is_route_to(name, route, rooms, doors, rule) }
  claim every name: Text {
    routes.has(name) == ((old routes).has(name) or result.has(name))
  }

  claim has_neighbors(routes, here, doors)

  way_here = copy (routes.get(here) else panic("a room that was found has a route"))
  var added = List<Text>()
  for door in doors {
    next = if door.from == here { door.to } else if door.to == here { door.from } else { continue }
    if not routes.has(next) {
      routes[next] = way_here + [next]
      added.push(next)
    }
  }

  added
}

// The route starts at an entrance, goes through doors, and only passes through rooms that it may.
pub spec fn is_route_to(
  name: Str,
  route: [Text],
  rooms: [Room],
  doors: [Door],
  rule: AccessRule,
) -> Bool {
  route.size > 0
    and route[route.size - 1] == name
    and (any room in rooms { room.name == route[0] and room.has_entrance })
    and every i in 1..route.size {
      is_passable(route[i - 1], rooms, rule) and has_door(route[i - 1], route[i], doors)
    }
}

spec fn is_passable(name: Str, rooms: [Room], rule: AccessRule) -> Bool {
  any room in rooms { room.name == name and not rule.never_through.has(room.use) }
}

pub spec fn has_door(a: Str, b: Str, doors: [Door]) -> Bool {
  any door in doors {
    (door.from == a and door.to == b) or (door.from == b and door.to == a)
  }
}

spec fn has_every_entrance(routes: Routes, rooms: [Room]) -> Bool {
  every room in rooms {
    if room.has_entrance { routes.has(room.name) }
  }
}

spec fn has_neighbors(routes: Routes, name: Str, doors: [Door]) -> Bool {
  every door in doors {
    (door.from != name or routes.has(door.to)) and (door.to != name or routes.has(door.from))
  }
}

// If there's any allowed way to a room, the search finds one.
pub proof fn no_route_is_missed(
  name: Text,
  route: [Text],
  rooms: [Room],
  doors: [Door],
  rule: AccessRule,
) {
  require is_route_to(name, route, rooms, doors, rule)
  claim find_routes(rooms, doors, rule).has(name)

  if route.size > 1 {
    no_route_is_missed(route[route.size - 2], route[..route.size - 1], rooms, doors, rule)
  }
}
