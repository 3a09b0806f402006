// What an agent measured. Lengths are in centimeters.

import ./geometry/outline { Point }

// The kinds of space that a statement keeps apart.
pub type Space = living | storage | balcony

pub table Use | space: Space {
  living      | :living
  bedroom     | :living
  kitchen     | :living
  bathroom    | :living
  hall        | :living
  storage     | :storage
  balcony     | :balcony
}

pub data Room {
  // No two rooms have the same name.
  name: Text,
  // Rooms on the same story share one floor plan.
  story: Int = 0,
  use: Use = :living,
  outline: List<Point>,
}

// A hole in a story's floor, such as a stair opening. It's cut from every room that it lies in.
pub data Opening { name: Text, story: Int = 0, outline: List<Point> }

pub data Home { rooms: List<Room>, openings: List<Opening> = [] }
