// Compares the library's doors, routes, closets and bedrooms with a plain reading of the rules, on
// random homes. It takes each room's areas from the statement, since model.tests checks those.

import random
import ./distances { are_within }
import ./helpers { model_after_bands }
import ./random_homes { grid_steps, homes_per_grid, random_home, random_rules }
import /floor_area { measure }
import /home { Door, Home, Room }
import /rules { AccessRule, BedroomRules, Rules }
import /statement { RoomStatement, Shortfall }

fn is_stray(door: Door, home: Home, rules: Rules, step: Int) -> Bool {
  limit = rules.max_wall_thickness else return false
  (a, b) = (named(home, door.from), named(home, door.to))
  a.story == b.story and not are_within(a.outline, b.outline, limit, step)
}

fn named(home: Home, name: Str) -> Room {
  home.rooms.first_where(room => room.name == name) else panic("no room has this name")
}

fn are_joined(a: Str, b: Str, doors: [Door]) -> Bool {
  doors.has(Door { from: a, to: b }) or doors.has(Door { from: b, to: a })
}

// Lists every allowed way from an entrance that visits no room twice, shortest first.
fn all_ways(home: Home, doors: [Door], rule: AccessRule) -> List<List<Text>> {
  var ways = List<List<Text>>(), done = 0
  for room in home.rooms {
    if room.has_entrance { ways.push([room.name]) }
  }

  while done < ways.size {
    way = copy ways[done]
    here = named(home, way[way.size - 1])
    done += 1
    if rule.never_through.has(here.use) { continue }
    for next in home.rooms {
      if not way.has(next.name) and are_joined(here.name, next.name, doors) {
        ways.push(way + [next.name])
      }
    }
  }

  ways
}

fn is_closet_of(closet: RoomStatement, room: RoomStatement, doors: [Door]) -> Bool {
  (closet.use, room.use) == (:storage, :bedroom)
    and closet.story == room.story
    and are_joined(closet.name, room.name, doors)
}

fn is_shared(closet: RoomStatement, lines: [RoomStatement], doors: [Door]) -> Bool {
  lines.count(room => is_closet_of(closet, room, doors)) > 1
}

fn closet_floor(room: RoomStatement, lines: [RoomStatement], doors: [Door]) -> Int {
  own = lines.filter(line => is_closet_of(line, room, doors) and not is_shared(line, lines, doors))
  own.sum(closet => model_after_bands(closet))
}

fn missed_conditions(room: Room, line: RoomStatement, rules: BedroomRules) -> List<Shortfall> {
  var missed = List<Shortfall>()
  if line.included == 0 or line.included + line.closet_area < rules.min_area { missed.push(:size) }
  if rules.height is some(rule)
      and line.tall_area < (line.usable * rule.min_percent).ceil_div(100) {
    missed.push(:height)
  }

  if rules.window is some(rule) {
    needed = max(rule.min_area, (line.usable * rule.min_percent).ceil_div(100))
    has_one = room.windows.any(window => window.opens or not rule.must_open)
    if not has_one or room.windows.sum(window => window.width * window.height) < needed {
      missed.push(:window)
    }
  }

  if rules.access is not none and line.route.is_empty() { missed.push(:access) }
  missed
}

test "doors, routes and bedrooms agree with a plain reading of the rules" {
  set_time_limit(120s)
  step = each(grid_steps)
  var rng = random.new(3), verdicts = Set<List<Shortfall>>(), stray_doors = 0, longest_route = 0
  for _ in 0..3 * homes_per_grid {
    home = random_home(edit rng, step)
    rules = random_rules(edit rng, step)
    statement = measure(home, rules)
    expect statement.stray_doors == home.doors.filter(door => is_stray(door, home, rules, step))
    stray_doors += statement.stray_doors.size

    doors = home.doors.filter(door => not is_stray(door, home, rules, step))
    ways = if rules.bedroom.access is some(rule) { all_ways(home, doors, rule) } else { [] }
    for i, room in home.rooms {
      line = statement.rooms[i]
      if ways.first_where(way => way[way.size - 1] == room.name) is some(shortest) {
        expect ways.has(line.route) and line.route.size == shortest.size
        expect line.route[line.route.size - 1] == room.name
        longest_route = max(longest_route, shortest.size)
      } else {
        expect line.route.is_empty()
      }

      closets = if rules.bedroom.count_closets {
        closet_floor(line, statement.rooms, doors)
      } else {
        0
      }

      expect line.closet_area == closets

      if room.use == :bedroom {
        missed = missed_conditions(room, line, rules.bedroom)
        expect line.shortfalls == missed and line.is_bedroom == missed.is_empty()
        verdicts.add(missed)
      } else {
        expect line.shortfalls.is_empty() and not line.is_bedroom
      }
    }
  }

  // The homes have to be varied enough that each condition decides a verdict by itself.
  expect verdicts.has([]) and Shortfall.all.all(shortfall => verdicts.has([shortfall]))
  expect stray_doors >= 10 and longest_route >= 4
}

test "counting closets only mends a lack of size, and counts no storage twice" {
  set_time_limit(120s)
  step = each(grid_steps)
  var rng = random.new(5), gained = 0, shared = 0
  for _ in 0..6 * homes_per_grid {
    var home = random_home(edit rng, step), rules = random_rules(edit rng, step)
    for edit room in home.rooms {
      if room.use is :living | :kitchen | :bathroom { room.use = :storage }
    }

    rules.bedroom.min_area *= 4
    rules.bedroom.count_closets = false
    before = measure(home, rules)
    rules.bedroom.count_closets = true
    after = measure(home, rules)

    doors = home.doors.filter(door => not is_stray(door, home, rules, step))
    var expected = copy before
    for edit line in expected.rooms {
      line.closet_area = closet_floor(line, before.rooms, doors)
      if line.included > 0 and line.included + line.closet_area >= rules.bedroom.min_area {
        line.shortfalls.retain(shortfall => shortfall != :size)
        line.is_bedroom = line.use == :bedroom and line.shortfalls.is_empty()
      }
    }

    expected.totals.bedrooms = expected.rooms.count(line => line.is_bedroom)
    expect after == expected
    expect after.rooms.sum(line => line.closet_area) <= after.totals.storage

    gained += after.totals.bedrooms - before.totals.bedrooms
    shared += after.rooms.count(line => line.usable > 0 and is_shared(line, after.rooms, doors))
  }

  expect gained >= 10 and shared >= 10
}
