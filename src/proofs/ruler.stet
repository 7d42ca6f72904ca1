// Why a line that ends between two stops runs into the same puff as the line to the nearer one.
part of ruler

spec fn is_blocked(spot: Point, goal: Segment, i: Int, puffs: [Puff]) -> Bool {
  any puff in puffs { bites(Segment { from: spot, to: stop(goal, i) }, puff) }
}

// The point of a line that's nearest to the center is this share of the way along it.
spec fn nearest_part(line: Segment, center: Point) -> Int {
  min(max(line.dot(Segment { from: line.from, to: center }), 0), line.squared_length())
}

spec fn nearest_whole(line: Segment) -> Int { max(line.squared_length(), 1) }

proof fn nearest_point_is_inside(line: Segment, center: Point, distance: Distance) {
  require not line.keeps_away(center, distance)

  spec part = nearest_part(line, center)
  spec whole = nearest_whole(line)
  claim scaled_squared_distance(line, part, whole, center) < square(distance * whole)

  spec ux = line.to.x - line.from.x
  spec uy = line.to.y - line.from.y
  spec vx = center.x - line.from.x
  spec vy = center.y - line.from.y
  spec along = line.dot(Segment { from: line.from, to: center })
  prove scaled_squared_distance(line, part, whole, center)
    == square(ux * part - vx * whole) + square(uy * part - vy * whole)

  // The nearest point is the line's start, its end or somewhere between.
  if along <= 0 {
    scaling_keeps_inside(-vx, -vy, distance, whole)
  } else if along >= line.squared_length() {
    scaling_keeps_inside(ux - vx, uy - vy, distance, whole)
  } else {
    middle_is_inside(ux, uy, vx, vy, part, whole, distance)
  }
}

// In this one, u runs along a line from its start, and v runs from there to the center.
proof fn middle_is_inside(
  ux: Int,
  uy: Int,
  vx: Int,
  vy: Int,
  part: Int,
  whole: Int,
  distance: Int,
) {
  spec across = ux * vy - uy * vx

  require whole == ux * ux + uy * uy, whole > 0, part == ux * vx + uy * vy
  require across * across < distance * distance * whole

  claim square(ux * part - vx * whole) + square(uy * part - vy * whole) < square(distance * whole)

  prove square(ux * part - vx * whole) + square(uy * part - vy * whole) == across * across * whole
}

proof fn scaling_keeps_inside(x: Int, y: Int, radius: Int, scale: Int) {
  require scale > 0, square(x) + square(y) < square(radius)
  claim square(x * scale) + square(y * scale) < square(radius * scale)
}

proof fn nudge_keeps_inside(x: Int, y: Int, radius: Int, dx: Int, dy: Int, slack: Int) {
  require radius >= 0, square(x) + square(y) < square(radius), dx.abs() + dy.abs() <= slack
  claim square(x + dx) + square(y + dy) < square(radius + slack)

  prove x * dx <= radius * dx.abs() and y * dy <= radius * dy.abs()

  mul_monotonic(dx.abs() + dy.abs(), slack, radius)
}

proof fn nearby_line_runs_in(line: Segment, puff: Puff, x: Int, y: Int, scale: Int) {
  spec dx = x - line.to.x * scale
  spec dy = y - line.to.y * scale

  require bites(line, puff), scale > 0, dx.abs() + dy.abs() <= bite * scale

  claim runs_into(line.from, x, y, scale, puff)

  spec part = nearest_part(line, puff.center)
  spec whole = nearest_whole(line)
  spec reach = max(puff.radius - bite, 0)
  spec a = scaled_x(line, part, whole) - puff.center.x * whole
  spec b = scaled_y(line, part, whole) - puff.center.y * whole
  nearest_point_is_inside(line, puff.center, reach)
  prove reach > 0
  scaling_keeps_inside(a, b, reach * whole, scale)
  share_is_smaller(dx, dy, bite * scale, part, whole)
  nudge_keeps_inside(
    a * scale,
    b * scale,
    reach * whole * scale,
    dx * part,
    dy * part,
    bite * scale * whole,
  )
  prove is_inside_at(line.from, x, y, scale, puff, part, whole)
}

proof fn share_is_smaller(dx: Int, dy: Int, most: Int, part: Int, whole: Int) {
  require dx.abs() + dy.abs() <= most, 0 <= part <= whole
  claim (dx * part).abs() + (dy * part).abs() <= most * whole
}

// Returns the number of the stop that's nearest to a point `offset / scale` along a goal.
spec fn nearest_stop(offset: Int, scale: Int) -> Int {
  if scale <= 0 { 0 } else { (offset + stride / 2 * scale) / (stride * scale) }
}
