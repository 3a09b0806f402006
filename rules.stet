// An agency's measuring rules. Lengths are in centimeters, and areas in square centimeters.

import ./home { Space }

pub data Rules {
  // Floor with less headroom than this is excluded.
  min_height: Int = 0,
  // An opening that's smaller than this counts as floor.
  min_opening_area: Int = 0,
  include_storage: Bool = false,
  include_balconies: Bool = false,
}

pub fn Rules.includes(self, space: Space) -> Bool {
  match space {
    :living => true
    :storage => @include_storage
    :balcony => @include_balconies
  }
}
