// Why the check of a coast may skip distant points.
part of coast

proof fn step_is_short(points: [Point], i: Int) {
  require is_smooth(points), 0 <= i < points.size <= 1 << 48
  claim box_distance(points[i], points[next_index(points, i)]) <= max_step

  spec from = points[i]
  spec to = points[next_index(points, i)]
  prove from.squared_distance(to) <= max_step * max_step
}

proof fn square_keeps_order(dx: Int, dy: Int, limit: Int) {
  require limit >= 0
  claim if max(dx.abs(), dy.abs()) >= limit { dx * dx + dy * dy >= limit * limit }
}

proof fn steps_cover_little_ground(points: [Point], from: Int, to: Int) {
  require is_smooth(points), 0 <= from <= to < points.size <= 1 << 48
  claim box_distance(points[from], points[to]) <= max_step * (to - from)
  decreases to - from

  if from < to {
    steps_cover_little_ground(points, from, to - 1)
    step_is_short(points, to - 1)
  }
}

proof fn distant_steps_are_clear(points: [Point], i: Int, j: Int) {
  require is_smooth(points), 0 <= i < j < points.size <= 1 << 48
  require box_distance(points[i], points[j]) >= min_gap
  claim are_clear(points, i, j)

  step_is_short(points, i)
  square_keeps_order(points[i].x - points[j].x, points[i].y - points[j].y, min_gap)
}
