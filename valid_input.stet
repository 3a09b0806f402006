// Which input can be measured, for claims to use. The limits are written out, so that a slip in one
// of the code's constants doesn't change them too.

import ./geometry/outline { Point, twice_the_area }
import ./geometry/plane { are_spread_by, is_higher_at, turn }
import ./geometry/region { Shape, shared_area }
import ./home { Home, Room, Slope }
import ./rules { HeightBand, Rules, Share }

pub spec fn is_valid_home(home: Home) -> Bool {
  home.rooms.size > 0
    and has_distinct_names(home.rooms)
    and (every room in home.rooms { not room.name.is_blank() and is_valid_room(room) })
    and (every opening in home.openings {
      not opening.name.is_blank() and is_valid_outline(opening.outline)
    })
    and every door in home.doors {
      door.from != door.to and has_room(home, door.from) and has_room(home, door.to)
    }
}

pub spec fn has_distinct_names(rooms: [Room]) -> Bool {
  every i, room in rooms {
    every j in 0..i { rooms[j].name != room.name }
  }
}

spec fn has_room(home: Home, name: Str) -> Bool {
  any room in home.rooms { room.name == name }
}

pub spec fn is_valid_room(room: Room) -> Bool {
  opaque

  is_valid_outline(room.outline)
    and (if room.ceiling_height is some(height) { is_length(height) } else { room.use == :balcony })
    and (every window in room.windows {
      1 <= window.width <= 100_000 and 1 <= window.height <= 100_000
    })
    and every slope in room.slopes { is_valid_slope(slope, room) }
}

pub spec fn is_valid_slope(slope: Slope, room: Room) -> Bool {
  (p, q, r) = (slope.spots[0].at, slope.spots[1].at, slope.spots[2].at)

  (every spot in slope.spots { is_on_plan(spot.at) and is_length(spot.height) })
    and turn(p, q, r) != 0
    and are_spread_by(slope.spots, 10)
    and (slope.over.is_empty()
      or (is_valid_outline(slope.over)
        and not shared_area(Shape.polygon(slope.over), Shape.polygon(room.outline)).is_zero()))
    and not (room.ceiling_height is some(ceiling)
      and every corner in room.outline { is_higher_at(corner, slope.spots, ceiling) })
}

pub spec fn is_valid_outline(outline: [Point]) -> Bool {
  opaque

  (every corner in outline { is_on_plan(corner) })
    and not Shape.polygon(outline).is_tangled()
    and twice_the_area(outline) > 0
}

pub spec fn are_valid_rules(rules: Rules) -> Bool {
  is_length(rules.min_height)
    and are_valid_bands(rules)
    and is_valid_share(rules.storage_share, rules.include_storage)
    and is_valid_share(rules.balcony_share, rules.include_balconies)
    and is_length(rules.max_wall_thickness else 0)
    and rules.min_opening_area >= 0
    and rules.bedroom.min_area >= 0
    and (if rules.bedroom.height is some(rule) {
      1 <= rule.height <= 100_000 and 1 <= rule.min_percent <= 100
    } else {
      true
    })
    and (if rules.bedroom.window is some(rule) {
      rule.min_area >= 0 and 0 <= rule.min_percent <= 100
    } else {
      true
    })
}

pub spec fn are_valid_bands(rules: Rules) -> Bool {
  opaque

  (every band in rules.height_bands { is_valid_band(band, rules.min_height) })
    and every_two_rise(rules.height_bands)
}

pub spec fn is_valid_band(band: HeightBand, min_height: Int) -> Bool {
  min_height < band.below <= 100_000 and 1 <= band.percent <= 99
}

// Of any two bands, one is both higher than the other and counts for more.
pub spec fn every_two_rise(bands: [HeightBand]) -> Bool {
  every i, band in bands {
    every j in 0..i { rises_to(band, bands[j]) or rises_to(bands[j], band) }
  }
}

pub spec fn rises_to(lower: HeightBand, higher: HeightBand) -> Bool {
  lower.below < higher.below and lower.percent < higher.percent
}

spec fn is_valid_share(given: Share?, counts_in_full: Bool) -> Bool {
  share = given else return true

  not counts_in_full
    and 1 <= share.percent <= 100
    and (share.max_percent == 0 or share.percent <= share.max_percent <= 100)
}

pub spec fn has_allowed_percents(home: Home, rules: Rules) -> Bool {
  every room in home.rooms {
    room.percent == 0
      or (room.use == :storage and allows(rules.storage_share, room.percent))
      or (room.use == :balcony and allows(rules.balcony_share, room.percent))
  }
}

spec fn allows(given: Share?, percent: Int) -> Bool {
  share = given else return false
  1 <= percent <= (if share.max_percent == 0 { share.percent } else { share.max_percent })
}

spec fn is_on_plan(point: Point) -> Bool {
  -1_000_000 <= point.x <= 1_000_000 and -1_000_000 <= point.y <= 1_000_000
}

spec fn is_length(length: Int) -> Bool { 0 <= length <= 100_000 }

// Once the bands are sorted, it's enough to compare each with the next.
pub proof fn neighbors_rise(given: [HeightBand], sorted: [HeightBand]) {
  require is_permutation(sorted, given)
  require every i in 1..sorted.size { sorted[i - 1].below <= sorted[i].below }
  claim every_two_rise(given) == every i in 1..sorted.size { rises_to(sorted[i - 1], sorted[i]) }

  if every i in 1..sorted.size { rises_to(sorted[i - 1], sorted[i]) } { rise_carries_on(sorted) }
}

proof fn rise_carries_on(bands: [HeightBand]) {
  require every i in 1..bands.size { rises_to(bands[i - 1], bands[i]) }
  claim every i, band in bands {
    every j in 0..i { rises_to(bands[j], band) }
  }

  if bands.size > 1 { rise_carries_on(bands[..bands.size - 1]) }
}

pub proof fn sorted_bands_are_valid(rules: Rules) {
  require are_valid_bands(rules)

  spec rising = rules.rising_bands()
  claim every band in rising { is_valid_band(band, rules.min_height) }
  claim every i in 1..rising.size { rises_to(rising[i - 1], rising[i]) }
}
