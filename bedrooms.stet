// Decides which rooms may be called bedrooms.

import ./home { Room, Window }
import ./rules { BedroomRules, HeightRule, WindowRule }
import ./statement { Shortfall }

// What's been worked out about a room.
pub data Evidence {
  included: Int,
  closet_area: Int = 0,
  usable: Int,
  tall_area: Int,
  is_reachable: Bool = false,
}

// Lists each condition that a room doesn't meet.
pub fn shortfalls(room: Room, evidence: Evidence, rules: BedroomRules) -> List<Shortfall> {
  claim result.is_empty()
    == (meets_conditions(
      room, evidence.included, evidence.closet_area, evidence.usable, evidence.tall_area, rules,
    ) and (rules.access is none or evidence.is_reachable))
  claim names_what_is_missed(
    result, room, evidence.included, evidence.closet_area, evidence.usable, evidence.tall_area,
    evidence.is_reachable, rules,
  )

  var missed = List<Shortfall>()
  size = evidence.included + evidence.closet_area
  if evidence.included <= 0 or size < rules.min_area { missed.push(:size) }
  if rules.height is some(rule) and not is_tall_enough(evidence, rule) { missed.push(:height) }
  if rules.window is some(rule) and not has_enough_windows(room.windows, evidence.usable, rule) {
    missed.push(:window)
  }

  if rules.access is not none and not evidence.is_reachable { missed.push(:access) }
  missed
}

fn is_tall_enough(evidence: Evidence, rule: HeightRule) -> Bool {
  evidence.tall_area * 100 >= evidence.usable * rule.min_percent
}

fn has_enough_windows(windows: [Window], floor_area: Int, rule: WindowRule) -> Bool {
  if windows.is_empty() { return false }
  if rule.must_open and not windows.any(window => window.opens) { return false }

  area = windows.sum(window => window.width * window.height)
  area >= rule.min_area and area * 100 >= floor_area * rule.min_percent
}

// The conditions for size, height and windows, as the agency reads them.
pub spec fn meets_conditions(
  room: Room,
  included: Int,
  closet_area: Int,
  usable: Int,
  tall_area: Int,
  rules: BedroomRules,
) -> Bool {
  meets_size(included, closet_area, rules)
    and meets_height(usable, tall_area, rules)
    and meets_windows(room, usable, rules)
}

// Each condition is listed exactly when it's missed.
pub spec fn names_what_is_missed(
  missed: [Shortfall],
  room: Room,
  included: Int,
  closet_area: Int,
  usable: Int,
  tall_area: Int,
  is_reachable: Bool,
  rules: BedroomRules,
) -> Bool {
  missed.has(:size) != meets_size(included, closet_area, rules)
    and missed.has(:height) != meets_height(usable, tall_area, rules)
    and missed.has(:window) != meets_windows(room, usable, rules)
    and missed.has(:access) != (rules.access is none or is_reachable)
}

spec fn meets_size(included: Int, closet_area: Int, rules: BedroomRules) -> Bool {
  included > 0 and included + closet_area >= rules.min_area
}

spec fn meets_height(area: Int, tall_area: Int, rules: BedroomRules) -> Bool {
  rule = rules.height else return true
  100 * tall_area >= rule.min_percent * area
}

spec fn meets_windows(room: Room, area: Int, rules: BedroomRules) -> Bool {
  rule = rules.window else return true
  glass = room.windows.sum(window => window.width * window.height)

  room.windows.size > 0
    and glass >= rule.min_area
    and 100 * glass >= rule.min_percent * area
    and (not rule.must_open or any window in room.windows { window.opens })
}
