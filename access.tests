import ./geometry/drawing { rectangle }
import ./home { Use }

fn room(name: Str, use: Use, has_entrance: Bool = false) -> Room {
  Room { name, use, outline: rectangle(0, 0, 300, 300), ceiling_height: 250, has_entrance }
}

fn rooms() -> List<Room> {
  [
    room("Back", :bedroom),
    room("Front", :bedroom),
    room("Lounge", :living),
    room("Hall", :hall, true),
  ]
}

// The back bedroom is behind the front one.
fn doors() -> List<Door> {
  [
    Door { from: "Back", to: "Front" },
    Door { from: "Hall", to: "Front" },
    Door { from: "Lounge", to: "Hall" },
  ]
}

test "a route goes through doors in either direction" {
  expect find_routes(rooms(), doors(), AccessRule {}).get("Back") is some(route)
    and route == ["Hall", "Front", "Back"]
}

test "a route may end in a room that it can't pass through" {
  routes = find_routes(rooms(), doors(), AccessRule { never_through: [:bedroom] })
  expect routes.has("Front") and not routes.has("Back")
}

test "another way around is found" {
  more = doors() + [Door { from: "Back", to: "Lounge" }]
  routes = find_routes(rooms(), more, AccessRule { never_through: [:bedroom] })
  expect routes.get("Back") is some(route) and route == ["Hall", "Lounge", "Back"]
}

test "nothing is reached without an entrance, or through one that's barred" {
  expect find_routes(rooms()[..2], doors()[..1], AccessRule {}).is_empty()
  expect find_routes(rooms(), doors(), AccessRule { never_through: [:hall] }).keys() == ["Hall"]
}
