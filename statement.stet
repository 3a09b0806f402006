// What the library answers. Areas are in whole square centimeters.

import ./home { Door, Use }

// Floor that can't be advertised. Floor that has several reasons is listed under the first.
pub data Exclusions {
  // Another room keeps it.
  overlap: Int,
  // It's an opening in the floor.
  opening: Int,
  // It has too little headroom.
  low_ceiling: Int,
  // The height bands take it off.
  reduced: Int,
  // It's storage or a balcony, and the rules leave that out or only count a share of it.
  by_use: Int,
}

pub fn Exclusions.total(self) -> Int { @overlap + @opening + @low_ceiling + @reduced + @by_use }

// The usable floor whose headroom reaches `from` and is under `below`, and what it counts at.
pub data Band { from: Int, below: Int, percent: Int, area: Int }

// A condition for a bedroom that a room doesn't meet.
pub type Shortfall = size | height | window | access

pub data RoomStatement {
  name: Text,
  story: Int,
  use: Use,
  area: Int,
  // The floor that's left after overlaps, openings and floor that's too low.
  usable: Int,
  // The height bands that the room has floor in, lowest first.
  bands: List<Band>,
  // Its share by use, which is 100 if that use counts in full, and 0 if it's left out.
  percent: Int,
  included: Int,
  excluded: Exclusions,
  // The usable floor that reaches the height for a bedroom, or all of it if the rules give none.
  // It's 0 for a use that's left out.
  tall_area: Int,
  // The closet floor that counts toward its size. It's 0 unless its use is `bedroom`, and the rules
  // count closets.
  closet_area: Int,
  // The rooms from an entrance to this one. It's empty if there's no access rule, or no way that
  // the rule allows.
  route: List<Text>,
  is_bedroom: Bool,
  // Why a room whose use is `bedroom` isn't one. This is empty for other rooms.
  shortfalls: List<Shortfall>,
}

// The floor after the height bands, and before any share by use.
pub fn RoomStatement.after_bands(self) -> Int { @included + @excluded.by_use }

pub data Totals {
  advertisable: Int,
  excluded: Int,
  // The floor of each kind after the height bands, and before its share by use.
  living: Int,
  storage: Int,
  balcony: Int,
  // How many rooms qualify.
  bedrooms: Int,
}

// Two rooms that claim the same floor, which is excluded from the first.
pub data Overlap {
  room: Text,
  yields_to: Text,
  // This is rounded up, so it's never 0.
  area: Int,
}

pub data Statement {
  // These are in the same order as the home's rooms.
  rooms: List<RoomStatement>,
  totals: Totals,
  overlaps: List<Overlap>,
  // The openings that have less than half of their area in the rooms of their story, in the same
  // order as the home's openings.
  stray_openings: List<Text>,
  // The doors between rooms that are too far apart.
  stray_doors: List<Door>,
}

pub fn totals_of(rooms: [RoomStatement]) -> Totals {
  Totals {
    advertisable: rooms.sum(room => room.included),
    excluded: rooms.sum(room => room.excluded.total()),
    living: rooms.sum(room => if room.use.space == :living { room.after_bands() } else { 0 }),
    storage: rooms.sum(room => if room.use.space == :storage { room.after_bands() } else { 0 }),
    balcony: rooms.sum(room => if room.use.space == :balcony { room.after_bands() } else { 0 }),
    bedrooms: rooms.count(room => room.is_bedroom),
  }
}
