// Decides which holes are large enough to be cut. An opening is one outline that an agent drew. A
// hole is a group of openings that touch or overlap, which are its pieces, or one that stands
// alone. It's judged as a whole, so that it doesn't matter how the agent divided it.

import ./areas { covered_area }
import ./geometry/nearness { are_neighbors }
import ./geometry/outline { Point, double_area_of, twice_the_area }
import ./home { Opening }

// Returns the openings whose hole has at least this area.
pub fn pieces_of_large_holes(openings: [Opening], min_area: Int) -> List<Opening> {
  claim result.size <= openings.size and every opening in result { openings.has(opening) }
  claim every opening in openings {
    if is_large_alone(opening.outline, min_area) { result.has(opening) }
  }

  // No piece of a hole that's cut is left as floor.
  claim every piece in result {
    every other in openings {
      if touch(piece, other) { result.has(other) }
    }
  }

  // Small pieces are cut if all of their hole's pieces cover enough together.
  claim every i, hole in number_holes(openings) {
    if is_large_together(hole, number_holes(openings), openings, min_area) {
      result.has(openings[i])
    }
  }

  // A small opening that stands alone counts as floor.
  claim every piece in result {
    is_large_alone(piece.outline, min_area)
      or any i, opening in openings { opening == piece and not stands_alone(i, openings) }
  }

  numbers = number_holes(openings)
  verdicts = List.filled_by(openings.size, hole => is_large(hole, numbers, openings, min_area))
  var large = List<Opening>()
  for i, opening in openings {
    invariant large.size <= i
    invariant every k in 0..i {
      if verdicts[numbers[k]] { large.has(openings[k]) }
    }

    invariant every piece in large {
      any k in 0..i { openings[k] == piece and verdicts[numbers[k]] }
    }

    if verdicts[numbers[i]] { large.push(opening) }
  }

  large
}

// Judges the hole with this number.
fn is_large(hole: Int, numbers: [Int], openings: [Opening], min_area: Int) -> Bool {
  proved require numbers.size == openings.size
  claim every i, opening in openings {
    if numbers[i] == hole and is_large_alone(opening.outline, min_area) { result }
  }

  claim every i, opening in openings {
    if numbers[i] == hole and result {
      is_large_alone(opening.outline, min_area)
        or any j, number in numbers { j != i and number == hole }
    }
  }

  claim if is_large_together(hole, numbers, openings, min_area) { result }

  var pieces = List<List<Point>>()
  for i, opening in openings {
    invariant pieces == pieces_of(hole, numbers, openings[..i])

    if numbers[i] != hole { continue }
    if double_area_of(opening.outline) / 2 >= min_area { return true }
    pieces.push(opening.outline)
  }

  pieces.size > 1 and covered_area(pieces) >= min_area
}

// Gives each opening the number of its hole, which is the position of one of that hole's pieces.
fn number_holes(openings: [Opening]) -> List<Int> {
  claim result.size == openings.size and every number in result { 0 <= number < openings.size }
  claim every i, a in openings {
    every j, b in openings {
      if touch(a, b) { result[i] == result[j] }
    }
  }

  claim every i in 0..openings.size {
    every j in 0..openings.size {
      if i != j and result[i] == result[j] { not stands_alone(i, openings) }
    }
  }

  var numbers = List.filled_by(openings.size, i => i)
  for i, a in openings {
    for j, b in openings {
      (kept, merged) = (numbers[i], numbers[j])
      if kept != merged and touch(a, b) {
        numbers = numbers.map(number => if number == merged { kept } else { number })
      }
    }
  }

  numbers
}

fn touch(a: Opening, b: Opening) -> Bool {
  a.story == b.story and are_neighbors(a.outline, b.outline, 0)
}

spec fn is_large_alone(outline: [Point], min_area: Int) -> Bool {
  twice_the_area(outline) >= 2 * min_area
}

spec fn is_large_together(hole: Int, numbers: [Int], openings: [Opening], min_area: Int) -> Bool {
  pieces = pieces_of(hole, numbers, openings)
  pieces.size > 1 and covered_area(pieces) >= min_area
}

// The outlines of all the openings that have this number.
spec fn pieces_of(hole: Int, numbers: [Int], openings: [Opening]) -> [List<Point>] {
  // These let a claim pass the list to `covered_area`.
  claim result.size <= openings.size
  claim every outline in result { outline.size <= Size.max_items() }

  last = openings.size - 1
  if last < 0 { return [] }
  earlier = pieces_of(hole, numbers, openings[..last])
  if numbers.get(last) == hole { earlier + [openings[last].outline] } else { earlier }
}

spec fn stands_alone(i: Int, openings: [Opening]) -> Bool {
  every j, other in openings {
    j == i or not (touch(openings[i], other) or touch(other, openings[i]))
  }
}
