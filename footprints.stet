// Where things lie on the floor plans, and which room keeps floor that two of them claim.

import ./areas { common_area }
import ./geometry/outline { Bounds, Point, are_apart, double_area_of, twice_the_area }

pub type Footprint {
  pub readonly name: Text,
  pub readonly story: Int,
  pub readonly outline: List<Point>,
  pub readonly double_area: Int,
  bounds: Bounds,
}
  claim @double_area == twice_the_area(@outline)
  claim @bounds.fits(@outline)

pub fn Footprint.new(name: Str, story: Int, outline: [Point]) -> Footprint {
  Footprint {
    name,
    story,
    outline,
    double_area: double_area_of(outline),
    bounds: Bounds.around(outline),
  }
}

pub fn Footprint.overlap(self, other: Footprint) -> Int {
  claim (result > 0) == (@story == other.story and intersect(@outline, other.outline))
  claim if result != 0 { result == common_area(@outline, other.outline) }

  if not @may_overlap(other) { return 0 }
  common_area(@outline, other.outline)
}

// True if the two are on one story, and the upright rectangles around them overlap.
pub fn Footprint.may_overlap(self, other: Footprint) -> Bool {
  claim result == (@story == other.story and not are_apart(@outline, other.outline))

  @story == other.story and @bounds.overlaps(other.bounds)
}

pub spec fn intersect(a: [Point], b: [Point]) -> Bool {
  not are_apart(a, b) and common_area(a, b) > 0
}

// The smaller room keeps shared floor, so that a closet that's drawn inside a bedroom stays a
// closet. Names settle a tie, so that the order of the rooms never matters.
pub fn Footprint.yields_to(self, other: Footprint) -> Bool {
  @double_area > other.double_area or (@double_area == other.double_area and @name > other.name)
}

// Of two rooms, exactly one yields, so shared floor isn't kept by both. No ring of rooms yields
// each to the next, so it isn't lost by all.
pub proof fn one_room_keeps_shared_floor(a: Footprint, b: Footprint, c: Footprint) {
  claim not a.yields_to(a)
  claim if a.name != b.name { a.yields_to(b) != b.yields_to(a) }
  claim if a.yields_to(b) and b.yields_to(c) { a.yields_to(c) }
}
