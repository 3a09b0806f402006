// Short ways to write outlines and heights in tests.

import ./outline { Point }
import ./plane { Spot }

pub fn corners(pairs: [(Int, Int)]) -> List<Point> { pairs.map(((x, y)) => Point { x, y }) }

pub fn rectangle(x: Int, y: Int, width: Int, depth: Int) -> List<Point> {
  corners([(x, y), (x + width, y), (x + width, y + depth), (x, y + depth)])
}

pub fn spot(x: Int, y: Int, height: Int) -> Spot { Spot { at: Point { x, y }, height } }
