// An agency's measuring rules. Lengths are in centimeters, and areas in square centimeters.

import ./home { Room, Space, Use }

pub data Rules {
  // Floor with less headroom than this is excluded.
  min_height: Int = 0,
  // These may be in any order. Floor that's above all of them counts in full.
  height_bands: List<HeightBand> = [],
  // A hole that's smaller than this counts as floor. Openings that touch or overlap are one hole.
  min_opening_area: Int = 0,
  include_storage: Bool = false,
  include_balconies: Bool = false,
  // A use that has a share can't also be included in full.
  storage_share: Share? = none,
  balcony_share: Share? = none,
  // A door between rooms that are further apart than this is reported, and gives no access.
  max_wall_thickness: Int? = none,
  bedroom: BedroomRules = BedroomRules {},
}

// Floor counts at this percentage if its headroom is under `below`, and reaches the next lower
// band's, or else the minimum height.
pub data HeightBand { below: Int, percent: Int }

// Rooms of one use count at `percent`, unless a room gives its own, from 1 to `max_percent`. A
// maximum of 0 means the same as `percent`.
pub data Share { percent: Int, max_percent: Int = 0 }

pub fn Share.maximum(self) -> Int {
  if @max_percent == 0 { @percent } else { @max_percent }
}

// The conditions for being called a bedroom. Size is judged on the room's included area, and the
// percentages are of its usable floor.
pub data BedroomRules {
  min_area: Int = 0,
  height: HeightRule? = none,
  window: WindowRule? = none,
  access: AccessRule? = none,
  // The floor of the room's own closets counts toward its size too.
  count_closets: Bool = false,
}

// At least this share of the floor has at least this much headroom.
pub data HeightRule { height: Int, min_percent: Int }

// The room has a window, and its windows' total area meets both minimums.
pub data WindowRule {
  min_area: Int = 0,
  // This is a share of the floor's area.
  min_percent: Int = 0,
  // At least one of the windows opens.
  must_open: Bool = false,
}

// The room can be reached from an entrance, without passing through a room that has one of these
// uses.
pub data AccessRule { never_through: List<Use> = [] }

pub fn Rules.rising_bands(self) -> List<HeightBand> {
  claim is_permutation(result, @height_bands)
  claim every i in 1..result.size { result[i - 1].below <= result[i].below }

  @height_bands.sorted_by(band => band.below)
}

// A room's share by use, which is 100 if that use counts in full, and 0 if it's left out.
pub fn Rules.percent_for(self, room: Room) -> Int {
  if @includes(room.use.space) { return 100 }
  share = @share_for(room.use.space) else return 0
  if room.percent == 0 { share.percent } else { room.percent }
}

pub fn Rules.share_for(self, space: Space) -> Share? {
  match space {
    :living => none
    :storage => @storage_share
    :balcony => @balcony_share
  }
}

fn Rules.includes(self, space: Space) -> Bool {
  match space {
    :living => true
    :storage => @include_storage
    :balcony => @include_balconies
  }
}
