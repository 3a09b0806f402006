// Short ways to write outlines in tests.

import ./outline { Point }

pub fn corners(pairs: [(Int, Int)]) -> List<Point> { pairs.map(((x, y)) => Point { x, y }) }

pub fn rectangle(x: Int, y: Int, width: Int, depth: Int) -> List<Point> {
  corners([(x, y), (x + width, y), (x + width, y + depth), (x, y + depth)])
}
