// Cuts away the parts of a room's floor that don't count.

import ./areas { area_left }
import ./bands { find_bands, lists_bands }
import ./footprints { Footprint }
import ./geometry/outline { Point, double_area_of, twice_the_area }
import ./holes { pieces_of_large_holes }
import ./home { Home, Room }
import ./openings {
  find_openings_in, find_stray_openings, names_stray_openings, openings_cut_from, same_openings,
}
import ./overlaps {
  find_keepers, find_overlaps, is_reported, is_true_of, keepers_of, loses_floor_to,
}
import ./rules { Rules }
import ./statement { Band, Overlap }
import ./valid_input { are_valid_bands, has_distinct_names, sorted_bands_are_valid }

// What's left of a room after each cut. Each figure is the exact area rounded down, so what's left
// is never overstated, and the differences between the figures add up to the whole.
pub data Floor {
  whole: Int,
  // Less what other rooms keep.
  own: Int,
  // Less its openings too.
  solid: Int,
  // Less what has too little headroom too.
  usable: Int,
  // Less what's under the height for a bedroom too, if the rules give one.
  tall: Int,
  // The parts of the usable floor that count in part.
  bands: List<Band>,
}
  where whole >= own >= solid >= usable >= tall >= 0
    and bands.all(band => band.area > 0)
    and bands.sum(band => band.area) <= usable

// Each room's floor, and what was found not to fit while they were measured.
pub data Survey { floors: List<Floor>, overlaps: List<Overlap>, stray_openings: List<Text> }

pub fn measure_floors(home: Home, rules: Rules) -> Survey {
  proved require has_distinct_names(home.rooms)
  claim result.floors.size == home.rooms.size
  claim every i, room in home.rooms { is_floor_of(result.floors[i], room, home, rules) }
  claim names_stray_openings(result.stray_openings, home)
  claim every report in result.overlaps { is_true_of(report, home.rooms) }
  claim every room in home.rooms {
    every other in home.rooms {
      if loses_floor_to(room, other) { is_reported(room, other, result.overlaps) }
    }
  }

  footprints = home.rooms.map(room => Footprint(room.name, room.story, room.outline))
  to_cut = pieces_of_large_holes(home.openings, rules.min_opening_area)
  footprints_to_cut = to_cut.map(opening => Footprint(opening.name, opening.story, opening.outline))

  var floors = List<Floor>(), overlaps = List<Overlap>()
  for i, room in home.rooms {
    invariant floors.size == i
      and every k, floor in floors { is_floor_of(floor, home.rooms[k], home, rules) }
    invariant every report in overlaps { is_true_of(report, home.rooms) }
    invariant every done in home.rooms[..i] {
      every other in home.rooms {
        if loses_floor_to(done, other) { is_reported(done, other, overlaps) }
      }
    }

    found = find_overlaps(footprints[i], footprints)
    prove every report in found { is_true_of(report, home.rooms) }
    prove every other in home.rooms {
      if loses_floor_to(room, other) { is_reported(room, other, found) }
    }

    kept = find_keepers(room, home, found)
    openings = find_openings_in(footprints[i], footprints_to_cut)
    proof same_openings(room, footprints[i], to_cut, footprints_to_cut)
    prove openings == openings_cut_from(room, home, rules)
    floor = measure_floor(room, kept, openings, rules)
    prove is_floor_of(floor, room, home, rules)
    floors.push(floor)
    overlaps.append(found)
  }

  Survey { floors, overlaps, stray_openings: find_stray_openings(home, footprints) }
}

// Each figure is what's left of the room's outline after the cuts so far.
spec fn is_floor_of(floor: Floor, room: Room, home: Home, rules: Rules) -> Bool {
  kept = keepers_of(room, home)

  floor.whole == twice_the_area(room.outline) / 2
    and floor.own == area_left(room.outline, kept)
    and (floor.own == floor.whole or any other in home.rooms { loses_floor_to(room, other) })
    and floor.solid == area_left(room.outline, kept, openings_cut_from(room, home, rules))
    and floor.usable == area_reaching(rules.min_height, room, home, rules)
    and floor.tall == area_reaching(tall_height(rules), room, home, rules)
    and are_bands_of(floor.bands, room, home, rules)
}

pub spec fn are_bands_of(bands: [Band], room: Room, home: Home, rules: Rules) -> Bool {
  opaque

  lists_bands(bands, rules.min_height, rules.rising_bands(), areas_reaching(room, home, rules))
}

// The floor that reaches the minimum height, and then the floor that reaches each band's top.
pub spec fn areas_reaching(room: Room, home: Home, rules: Rules) -> [Int] {
  [area_reaching(rules.min_height, room, home, rules)]
    + rules.rising_bands().map(band => area_reaching(band.below, room, home, rules))
}

// The room's own solid floor that has this much headroom.
pub spec fn area_reaching(height: Int, room: Room, home: Home, rules: Rules) -> Int {
  if has_ceiling_below(room, height) { return 0 }
  area_left(
    room.outline,
    keepers_of(room, home),
    openings_cut_from(room, home, rules),
    room.slopes,
    height,
  )
}

pub spec fn tall_height(rules: Rules) -> Int {
  if rules.bedroom.height is some(rule) and rule.height > rules.min_height {
    rule.height
  } else {
    rules.min_height
  }
}

// `kept` and `openings` are the outlines of the rooms and the openings to cut from this room.
fn measure_floor(room: Room, kept: [List<Point>], openings: [List<Point>], rules: Rules) -> Floor {
  claim every home: Home {
    if kept == keepers_of(room, home) and openings == openings_cut_from(room, home, rules) {
      is_floor_of(result, room, home, rules)
    }
  }

  bedroom_height = rules.bedroom.height?.height else rules.min_height
  usable = area_with_headroom(room, kept, openings, rules.min_height)
  rising = rules.rising_bands()
  above = rising.map(band => area_with_headroom(room, kept, openings, band.below))
  prove every home: Home {
    if kept == keepers_of(room, home) and openings == openings_cut_from(room, home, rules) {
      [usable] + above == areas_reaching(room, home, rules)
    }
  }

  Floor {
    whole: double_area_of(room.outline) / 2,
    own: area_left(room.outline, kept),
    solid: area_left(room.outline, kept, openings),
    usable,
    tall: area_with_headroom(room, kept, openings, max(rules.min_height, bedroom_height)),
    bands: find_bands(rules.min_height, rising, [usable] + above),
  }
}

fn area_with_headroom(
  room: Room,
  kept: [List<Point>],
  openings: [List<Point>],
  height: Int,
) -> Int {
  if room.ceiling_height is some(ceiling) and ceiling < height { return 0 }
  area_left(room.outline, kept, openings, room.slopes, height)
}

pub spec fn has_ceiling_below(room: Room, height: Int) -> Bool {
  room.ceiling_height is some(ceiling) and ceiling < height
}

pub proof fn bands_count_in_part(bands: [Band], room: Room, home: Home, rules: Rules) {
  require are_valid_bands(rules) and are_bands_of(bands, room, home, rules)
  claim every band in bands { 1 <= band.percent <= 99 }

  sorted_bands_are_valid(rules)
}
