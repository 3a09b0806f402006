// An agency's measuring rules. Lengths are in centimeters, and areas in square centimeters.

import ./home { Space, Use }

pub data Rules {
  // Floor with less headroom than this is excluded.
  min_height: Int = 0,
  // These may be in any order. Floor that's above all of them counts in full.
  height_bands: List<HeightBand> = [],
  // A hole that's smaller than this counts as floor. Openings that touch or overlap are one hole.
  min_opening_area: Int = 0,
  include_storage: Bool = false,
  include_balconies: Bool = false,
  // A door between rooms that are further apart than this is reported, and gives no access.
  max_wall_thickness: Int? = none,
  bedroom: BedroomRules = BedroomRules {},
}

// Floor counts at this percentage if its headroom is under `below`, and reaches the next lower
// band's, or else the minimum height.
pub data HeightBand { below: Int, percent: Int }

// The conditions for being called a bedroom. Size is judged on the room's included area, and the
// percentages are of its usable floor.
pub data BedroomRules {
  min_area: Int = 0,
  height: HeightRule? = none,
  window: WindowRule? = none,
  access: AccessRule? = none,
}

// At least this share of the floor has at least this much headroom.
pub data HeightRule { height: Int, min_percent: Int }

// The room has a window, and its windows' total area meets both minimums.
pub data WindowRule {
  min_area: Int = 0,
  // This is a share of the floor's area.
  min_percent: Int = 0,
  // At least one of the windows opens.
  must_open: Bool = false,
}

// The room can be reached from an entrance, without passing through a room that has one of these
// uses.
pub data AccessRule { never_through: List<Use> = [] }

pub fn Rules.rising_bands(self) -> List<HeightBand> { @height_bands.sorted_by(band => band.below) }

pub fn Rules.includes(self, space: Space) -> Bool {
  match space {
    :living => true
    :storage => @include_storage
    :balcony => @include_balconies
  }
}
