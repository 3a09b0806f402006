// What an agent measured. Lengths are in centimeters.

import ./geometry/outline { Point }
import ./geometry/plane { Spot }

// The kinds of space that a statement keeps apart.
pub type Space = living | storage | balcony

pub table Use | space: Space {
  living      | :living
  bedroom     | :living
  kitchen     | :living
  bathroom    | :living
  hall        | :living
  storage     | :storage
  balcony     | :balcony
}

// A plane of the ceiling. It may also be level, like the underside of a beam. It's refused if it's
// higher than its room's ceiling at every corner, unless the room is open to the sky.
pub data Slope {
  // Three heights on the plane. On the floor plan, each has to be at least 10 cm from the straight
  // line through the other two.
  spots: [Spot; 3],
  // The outline of the floor that it covers, which can leave out a dormer. If this is empty, the
  // plane covers the whole room.
  over: List<Point> = [],
}

// A window or a skylight to the outside.
pub data Window { width: Int, height: Int, opens: Bool }

// The headroom at a point is the lowest of the room's ceiling height and the slopes over that
// point.
pub data Room {
  // No two rooms have the same name.
  name: Text,
  // Rooms on the same story share one floor plan.
  story: Int = 0,
  use: Use = :living,
  outline: List<Point>,
  // The ceiling's greatest height. Only a balcony may have none.
  ceiling_height: Int?,
  slopes: List<Slope> = [],
  windows: List<Window> = [],
  // The home is entered through this room.
  has_entrance: Bool = false,
  // What it counts at, if the rules give its use a share. It's 0 if the room gives none.
  percent: Int = 0,
}

// One outline of open floor on a story, such as a flight of stairs. Openings that touch make up a
// hole. If its hole is large enough, an opening is cut from every room that it lies in.
pub data Opening { name: Text, story: Int = 0, outline: List<Point> }

// A way between two rooms, in both directions. It may also be a doorway or a flight of stairs.
pub data Door { from: Text, to: Text }

pub data Home { rooms: List<Room>, openings: List<Opening> = [], doors: List<Door> = [] }
