// Refuses input that can't be measured.

import ./geometry/outline { Point, signed_double_area }
import ./geometry/plane {
  are_nearly_in_line, is_wholly_above, max_height, signed_double_area_under,
}
import ./geometry/region { Shape, shared_area }
import ./home { Home, Room, Slope, Window }
import ./rules { Rules, Share }
import ./valid_input {
  are_valid_bands, are_valid_rules, has_allowed_percents, has_distinct_names, is_valid_band,
  is_valid_home, is_valid_outline, is_valid_room, is_valid_slope, neighbors_rise,
}

// The longest side of a window, and the thickest wall, in centimeters.
const max_length = 100_000

pub table Fault    | reason: Str {
  no_rooms         | "has no rooms"
  no_name          | "has no name"
  repeated_name    | "has the same name as another room"
  too_far          | "has a point more than 10 km from the origin"
  tangled_outline  | "has an outline that crosses itself"
  empty_outline    | "has an outline that encloses nothing"
  no_ceiling       | "has no ceiling height"
  no_height        | "has no height"
  bad_height       | "has a height that's negative or over 1 km"
  spots_in_line    | "has a slope whose three spots are in a line"
  nearly_in_line   | "has a slope whose three spots are nearly in a line"
  stray_slope      | "has a slope that's over none of its floor"
  high_slope       | "has a slope that's wholly above its ceiling"
  bad_window       | "has a window whose sides aren't from 1 cm to 1 km"
  bad_percent      | "has a percentage that's out of range"
  unknown_room     | "names a room that the home doesn't have"
  door_to_itself   | "has the same room on both sides"
  bad_thickness    | "is negative or over 1 km"
  negative_limit   | "is negative"
  low_band         | "isn't above the minimum height"
  not_rising       | "don't rise in both height and percentage"
  needless_share   | "is given for floor that counts in full"
  bad_room_percent | "has a share that the rules don't allow"
}

// The subject names what has the fault, as in `room "Attic"`.
pub data Problem { subject: Text, fault: Fault }

// Returns the rest of a sentence that begins with a Problem's subject.
export fn explain(fault: Fault) -> Text { fault.reason }

pub fn check_home(home: Home) fails Problem {
  claim succeeds == is_valid_home(home)

  if home.rooms.is_empty() { fail Problem { subject: "the home", fault: :no_rooms } }

  var names = Set<Text>()
  for index, room in home.rooms {
    invariant has_distinct_names(home.rooms[..index])
    invariant every k in 0..index { names.has(home.rooms[k].name) }
    invariant every name in names {
      any k in 0..index { home.rooms[k].name == name }
    }

    invariant every done in home.rooms[..index] { not done.name.is_blank() and is_valid_room(done) }

    if room.name.is_blank() {
      fail Problem { subject: "room {index + 1}", fault: :no_name }
    }

    subject = "room \"{room.name}\""
    if names.has(room.name) { fail Problem { subject, fault: :repeated_name } }
    if room_fault(room) is some(fault) { fail Problem { subject, fault } }
    names.add(room.name)
  }

  for index, opening in home.openings {
    invariant every done in home.openings[..index] {
      not done.name.is_blank() and is_valid_outline(done.outline)
    }

    if opening.name.is_blank() {
      fail Problem { subject: "opening {index + 1}", fault: :no_name }
    }

    if outline_fault(opening.outline) is some(fault) {
      fail Problem { subject: "opening \"{opening.name}\"", fault }
    }
  }

  for door in home.doors {
    subject = "the door from \"{door.from}\" to \"{door.to}\""
    if not names.has(door.from) or not names.has(door.to) {
      fail Problem { subject, fault: :unknown_room }
    }

    if door.from == door.to { fail Problem { subject, fault: :door_to_itself } }
  }
}

pub fn check_rules(rules: Rules) fails Problem {
  claim succeeds == are_valid_rules(rules)

  if not is_height(rules.min_height) {
    fail Problem { subject: "the headroom rule", fault: :bad_height }
  }

  if rules.max_wall_thickness is some(thickness) and not (0 <= thickness <= max_length) {
    fail Problem { subject: "the maximum wall thickness", fault: :bad_thickness }
  }

  check_limit("the minimum opening area", rules.min_opening_area)
  check_limit("the minimum bedroom area", rules.bedroom.min_area)

  if rules.bedroom.height is some(rule) {
    subject = "the bedroom height rule"
    if not is_height(rule.height) { fail Problem { subject, fault: :bad_height } }

    // A 0 in either field would let every room pass, and is what a forgotten one gives in Go.
    if not (1 <= rule.min_percent <= 100) { fail Problem { subject, fault: :bad_percent } }
    if rule.height == 0 { fail Problem { subject, fault: :no_height } }
  }

  if rules.bedroom.window is some(rule) {
    check_limit("the minimum window area", rule.min_area)
    if not (0 <= rule.min_percent <= 100) {
      fail Problem { subject: "the bedroom window rule", fault: :bad_percent }
    }
  }

  check_bands(rules)
  check_share("the storage share", rules.storage_share, rules.include_storage)
  check_share("the balcony share", rules.balcony_share, rules.include_balconies)
}

pub fn check_room_percents(home: Home, rules: Rules) fails Problem {
  claim succeeds == has_allowed_percents(home, rules)

  for room in home.rooms {
    maximum = if rules.share_for(room.use.space) is some(share) { share.maximum() } else { 0 }
    if room.percent != 0 and not (1 <= room.percent <= maximum) {
      fail Problem { subject: "room \"{room.name}\"", fault: :bad_room_percent }
    }
  }
}

fn check_bands(rules: Rules) fails Problem {
  claim succeeds == are_valid_bands(rules)

  for index, band in rules.height_bands {
    invariant every done in rules.height_bands[..index] { is_valid_band(done, rules.min_height) }

    subject = "height band {index + 1}"
    if band.below <= rules.min_height { fail Problem { subject, fault: :low_band } }
    if band.below > max_height { fail Problem { subject, fault: :bad_height } }
    if not (1 <= band.percent <= 99) { fail Problem { subject, fault: :bad_percent } }
  }

  bands = rules.rising_bands()
  proof neighbors_rise(rules.height_bands, bands)
  for i in 1..bands.size {
    if bands[i].below == bands[i - 1].below or bands[i].percent <= bands[i - 1].percent {
      fail Problem { subject: "the height bands", fault: :not_rising }
    }
  }
}

fn check_share(subject: Str, given: Share?, counts_in_full: Bool) fails Problem {
  share = given else return
  if not (1 <= share.percent <= share.maximum() <= 100) {
    fail Problem { subject, fault: :bad_percent }
  }

  if counts_in_full { fail Problem { subject, fault: :needless_share } }
}

fn check_limit(subject: Str, limit: Int) fails Problem {
  if limit < 0 { fail Problem { subject, fault: :negative_limit } }
}

fn room_fault(room: Room) -> Fault? {
  claim (result is none) == is_valid_room(room)

  if outline_fault(room.outline) is some(fault) { return fault }
  if room.ceiling_height is none and room.use != :balcony { return :no_ceiling }
  if room.ceiling_height is some(height) and not is_height(height) { return :bad_height }
  if not room.windows.all(is_window) { return :bad_window }
  for slope in room.slopes {
    if slope_fault(slope, room) is some(fault) { return fault }
  }

  none
}

fn slope_fault(slope: Slope, room: Room) -> Fault? {
  claim (result is none) == is_valid_slope(slope, room)

  if not slope.spots.all(spot => spot.at.is_in_range()) { return :too_far }
  if not slope.spots.all(spot => is_height(spot.height)) { return :bad_height }
  if signed_double_area_under(slope.spots) == 0 { return :spots_in_line }
  if not slope.over.is_empty() {
    if outline_fault(slope.over) is some(fault) { return fault }

    // Such a slope was drawn in the wrong place, and ignoring it would advertise low floor.
    is_stray = shared_area(Shape.polygon(slope.over), Shape.polygon(room.outline)).is_zero()
    if is_stray { return :stray_slope }
  }

  if are_nearly_in_line(slope.spots) { return :nearly_in_line }

  // Such a slope cuts nothing, so its spots were probably measured from the wrong origin.
  if room.ceiling_height is some(ceiling) and is_wholly_above(slope.spots, ceiling, room.outline) {
    return :high_slope
  }

  none
}

fn is_window(window: Window) -> Bool {
  1 <= window.width <= max_length and 1 <= window.height <= max_length
}

fn is_height(height: Int) -> Bool { 0 <= height <= max_height }

fn outline_fault(outline: [Point]) -> Fault? {
  claim (result is none) == is_valid_outline(outline)

  if not outline.all(corner => corner.is_in_range()) { return :too_far }
  if Shape.polygon(outline).is_tangled() { return :tangled_outline }
  if signed_double_area(outline) == 0 { return :empty_outline }
  none
}
