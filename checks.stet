// Refuses input that can't be measured.

import ./geometry/outline { Point, signed_double_area }
import ./geometry/region { Shape }
import ./home { Home, Room }
import ./rules { Rules }

pub table Fault   | reason: Str {
  no_rooms        | "has no rooms"
  no_name         | "has no name"
  repeated_name   | "has the same name as another room"
  too_far         | "has a point more than 10 km from the origin"
  tangled_outline | "has an outline that crosses itself"
  empty_outline   | "has an outline that encloses nothing"
  negative_limit  | "is negative"
}

// The subject names what has the fault, as in `room "Attic"`.
pub data Problem { subject: Text, fault: Fault }

// Returns the rest of a sentence that begins with a Problem's subject.
export fn explain(fault: Fault) -> Text { fault.reason }

pub fn check_home(home: Home) fails Problem {
  if home.rooms.is_empty() { fail Problem { subject: "the home", fault: :no_rooms } }

  var names = Set<Text>()
  for index, room in home.rooms {
    if room.name.is_blank() {
      fail Problem { subject: "room {index + 1}", fault: :no_name }
    }

    subject = "room \"{room.name}\""
    if names.has(room.name) { fail Problem { subject, fault: :repeated_name } }
    if room_fault(room) is some(fault) { fail Problem { subject, fault } }
    names.add(room.name)
  }

  for index, opening in home.openings {
    if opening.name.is_blank() {
      fail Problem { subject: "opening {index + 1}", fault: :no_name }
    }

    if outline_fault(opening.outline) is some(fault) {
      fail Problem { subject: "opening \"{opening.name}\"", fault }
    }
  }
}

pub fn check_rules(rules: Rules) fails Problem {
  check_limit("the minimum opening area", rules.min_opening_area)
}

fn check_limit(subject: Str, limit: Int) fails Problem {
  if limit < 0 { fail Problem { subject, fault: :negative_limit } }
}

fn room_fault(room: Room) -> Fault? { outline_fault(room.outline) }

fn outline_fault(outline: [Point]) -> Fault? {
  if not outline.all(corner => corner.is_in_range()) { return :too_far }
  if Shape.polygon(outline).is_tangled() { return :tangled_outline }
  if signed_double_area(outline) == 0 { return :empty_outline }
  none
}
