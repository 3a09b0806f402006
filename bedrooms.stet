// Decides which rooms may be called bedrooms.

import ./home { Room, Window }
import ./rules { BedroomRules, HeightRule, WindowRule }
import ./statement { Shortfall }

// What's been worked out about a room. The areas are of its included floor.
pub data Evidence { area: Int, tall_area: Int, is_reachable: Bool = false }

// Lists each condition that a room doesn't meet.
pub fn shortfalls(room: Room, evidence: Evidence, rules: BedroomRules) -> List<Shortfall> {
  claim result.is_empty()
    == (meets_conditions(room, evidence.area, evidence.tall_area, rules)
      and (rules.access is none or evidence.is_reachable))

  var missed = List<Shortfall>()
  if evidence.area < max(rules.min_area, 1) { missed.push(:size) }
  if rules.height is some(rule) and not is_tall_enough(evidence, rule) { missed.push(:height) }
  if rules.window is some(rule) and not has_enough_windows(room.windows, evidence.area, rule) {
    missed.push(:window)
  }

  if rules.access is not none and not evidence.is_reachable { missed.push(:access) }
  missed
}

fn is_tall_enough(evidence: Evidence, rule: HeightRule) -> Bool {
  evidence.tall_area * 100 >= evidence.area * rule.min_percent
}

fn has_enough_windows(windows: [Window], floor_area: Int, rule: WindowRule) -> Bool {
  if windows.is_empty() { return false }
  if rule.must_open and not windows.any(window => window.opens) { return false }

  area = windows.sum(window => window.width * window.height)
  area >= rule.min_area and area * 100 >= floor_area * rule.min_percent
}

// The conditions for size, height and windows, as the agency reads them.
pub spec fn meets_conditions(room: Room, area: Int, tall_area: Int, rules: BedroomRules) -> Bool {
  glass = room.windows.sum(window => window.width * window.height)

  area > 0
    and area >= rules.min_area
    and (if rules.height is some(rule) { 100 * tall_area >= rule.min_percent * area } else { true })
    and (if rules.window is some(rule) {
      room.windows.size > 0
        and glass >= rule.min_area
        and 100 * glass >= rule.min_percent * area
        and (not rule.must_open or any window in room.windows { window.opens })
    } else {
      true
    })
}
