// Decides which rooms may be called bedrooms.

import ./home { Room, Window }
import ./rules { BedroomRules, HeightRule, WindowRule }
import ./statement { Shortfall }

// What's been worked out about a room. The areas are those of its line in the statement.
pub data Evidence {
  included: Int,
  closet_area: Int = 0,
  usable: Int,
  tall_area: Int,
  is_reachable: Bool = false,
}

// Lists each condition that a room doesn't meet.
pub fn shortfalls(room: Room, evidence: Evidence, rules: BedroomRules) -> List<Shortfall> {
  claim result.is_empty() == meets_conditions(room, evidence, rules)
  claim names_what_is_missed(result, room, evidence, rules)

  var missed = List<Shortfall>()
  size = evidence.included + evidence.closet_area
  if evidence.included <= 0 or size < rules.min_area { missed.push(:size) }
  if rules.height is some(rule) and not is_tall_enough(evidence, rule) { missed.push(:height) }
  if rules.window is some(rule) and not has_enough_windows(room.windows, evidence.usable, rule) {
    missed.push(:window)
  }

  if rules.access is not none and not evidence.is_reachable { missed.push(:access) }
  missed
}

fn is_tall_enough(evidence: Evidence, rule: HeightRule) -> Bool {
  evidence.tall_area * 100 >= evidence.usable * rule.min_percent
}

fn has_enough_windows(windows: [Window], usable: Int, rule: WindowRule) -> Bool {
  if windows.is_empty() { return false }
  if rule.must_open and not windows.any(window => window.opens) { return false }

  area = windows.sum(window => window.width * window.height)
  area >= rule.min_area and area * 100 >= usable * rule.min_percent
}

// The conditions for size, height, windows and access, as the agency reads them.
pub spec fn meets_conditions(room: Room, evidence: Evidence, rules: BedroomRules) -> Bool {
  meets_size(evidence, rules)
    and meets_height(evidence, rules)
    and meets_windows(room, evidence, rules)
    and meets_access(evidence, rules)
}

// Each condition is listed exactly when it's missed.
pub spec fn names_what_is_missed(
  missed: [Shortfall],
  room: Room,
  evidence: Evidence,
  rules: BedroomRules,
) -> Bool {
  missed.has(:size) != meets_size(evidence, rules)
    and missed.has(:height) != meets_height(evidence, rules)
    and missed.has(:window) != meets_windows(room, evidence, rules)
    and missed.has(:access) != meets_access(evidence, rules)
}

spec fn meets_size(evidence: Evidence, rules: BedroomRules) -> Bool {
  evidence.included > 0 and evidence.included + evidence.closet_area >= rules.min_area
}

spec fn meets_height(evidence: Evidence, rules: BedroomRules) -> Bool {
  rule = rules.height else return true
  100 * evidence.tall_area >= rule.min_percent * evidence.usable
}

spec fn meets_windows(room: Room, evidence: Evidence, rules: BedroomRules) -> Bool {
  rule = rules.window else return true
  glass = room.windows.sum(window => window.width * window.height)

  room.windows.size > 0
    and glass >= rule.min_area
    and 100 * glass >= rule.min_percent * evidence.usable
    and (not rule.must_open or any window in room.windows { window.opens })
}

spec fn meets_access(evidence: Evidence, rules: BedroomRules) -> Bool {
  rules.access is none or evidence.is_reachable
}
