// The nearest place on a side is a whole number of steps along it, if it has as many steps as the
// square of its length. So trying each step is exact.
fn has_a_step_within(side: Side, point: Point, distance: Int) -> Bool {
  (run, rise) = (side.to.x - side.from.x, side.to.y - side.from.y)
  steps = max(run * run + rise * rise, 1)
  for step in 0..=steps {
    x = (side.from.x - point.x) * steps + run * step
    y = (side.from.y - point.y) * steps + rise * step
    if x * x + y * y <= (distance * steps).pow(2) { return true }
  }

  false
}

test "a point is near a side exactly when it's near some place along it" {
  grid = List.filled_by(81, i => Point { x: i % 9 - 4, y: i / 9 - 4 })
  distance = each(0..=5)
  for to in grid {
    side = Side { from: Point { x: 1, y: -1 }, to }
    for point in grid {
      expect side.is_within(point, distance) == has_a_step_within(side, point, distance)
    }
  }
}
