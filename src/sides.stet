// Which side of the coast a point is on, and how often a route crosses it.
part proofs/sides

import ./coast { Coast }
import ./geometry { Point, Segment }

// Returns true if the step lies across the line that runs due east from the point.
fn is_east_of(step: Segment, point: Point) -> Bool {
  // The step is level with the point when it's `part / whole` of the way along.
  spec part = (point.y - step.from.y).abs()
  spec whole = (step.to.y - step.from.y).abs()
  claim result
    == (min(step.from.y, step.to.y) <= point.y < max(step.from.y, step.to.y)
      and geometry.scaled_x(step, part, whole) > point.x * whole)

  (step.from.y <= point.y < step.to.y and step.side_of(point) > 0)
    or (step.to.y <= point.y < step.from.y and step.side_of(point) < 0)
}

// How many of the coast's first steps lie due east of the point.
pub spec fn shores_east(coast: Coast, point: Point, steps: Int) -> Int {
  claim result >= 0

  if not (0 < steps <= coast.points.size) { return 0 }
  shores_east(coast, point, steps - 1)
    + if is_east_of(coast.step(steps - 1), point) { 1 } else { 0 }
}

// How many of the coast's first steps the leg crosses.
pub spec fn shores_crossed(coast: Coast, leg: Segment, steps: Int) -> Int {
  claim result >= 0

  if not (0 < steps <= coast.points.size) { return 0 }
  shores_crossed(coast, leg, steps - 1) + if leg.crosses(coast.step(steps - 1)) { 1 } else { 0 }
}

// This is the even-odd rule, by which an SVG viewer fills in the key's land.
pub spec fn is_inside(coast: Coast, point: Point) -> Bool {
  shores_east(coast, point, coast.points.size) % 2 == 1
}

pub fn is_land(coast: Coast, point: Point) -> Bool {
  claim result == is_inside(coast, point)

  var count = 0
  for i in 0..coast.points.size {
    if is_east_of(coast.step(i), point) { count += 1 }
  }

  count % 2 == 1
}

pub spec fn never_grazes(coast: Coast, leg: Segment, steps: Int) -> Bool {
  steps <= coast.points.size
    and every i in 0..steps { leg.crosses(coast.step(i)) or leg.misses(coast.step(i)) }
}

// Returns the steps of the coast that a leg crosses. Returns none if it only touches one, since
// nobody could say whether that counts.
pub fn crossed_steps(coast: Coast, leg: Segment) -> List<Segment>? {
  claim (result is not none) == never_grazes(coast, leg, coast.points.size)
  claim if result is some(steps) {
    steps.size == shores_crossed(coast, leg, coast.points.size)
      and (steps.size % 2 == 1) == (is_inside(coast, leg.from) != is_inside(coast, leg.to))
  }

  var crossed = List<Segment>()
  for i in 0..coast.points.size {
    step = coast.step(i)
    if leg.crosses(step) { crossed.push(step) } else if not leg.misses(step) { return none }
  }

  proof counts_balance(coast, leg, coast.points.size)
  crossed
}

// A leg that's nowhere near any step of the coast has both ends on the same side.
pub proof fn stays_on_its_side(coast: Coast, leg: Segment) {
  require every i in 0..coast.points.size { leg.has_box_apart_from(coast.step(i)) }
  claim is_inside(coast, leg.from) == is_inside(coast, leg.to)

  crosses_nothing(coast, leg, coast.points.size)
  counts_balance(coast, leg, coast.points.size)
}

// The leg of a route that ends at its corner `i`.
pub fn leg_to(route: [Point], i: Int) -> Segment { Segment { from: route[i - 1], to: route[i] } }

// How many times a route crosses the coast before it reaches its corner `i`.
pub spec fn route_count(coast: Coast, route: [Point], i: Int) -> Int {
  if not (0 < i < route.size <= 1 << 48) { return 0 }
  route_count(coast, route, i - 1) + shores_crossed(coast, leg_to(route, i), coast.points.size)
}

// Returns where a route crosses the coast, in order, or none if it only touches it somewhere.
pub fn crossings(coast: Coast, route: [Point]) -> List<Point>? {
  require route.size > 0
  claim (result is not none)
    == every i in 1..route.size { never_grazes(coast, leg_to(route, i), coast.points.size) }
  claim if result is some(spots) {
    spots.size == route_count(coast, route, route.size - 1)
      and (spots.size % 2 == 1)
        == (is_inside(coast, route[0]) != is_inside(coast, route[route.size - 1]))
  }

  var spots = List<Point>()
  for i in 1..route.size {
    // The rule holds for the route so far, since it holds for each leg.
    invariant (spots.size % 2 == 1)
      == (is_inside(coast, route[0]) != is_inside(coast, route[i - 1]))

    leg = leg_to(route, i)
    steps = try crossed_steps(coast, leg)
    spots.append(
      steps.map(step => meeting_point(leg, step)).sorted_by(spot => spot.squared_distance(leg.from))
    )
  }

  spots
}

fn meeting_point(leg: Segment, step: Segment) -> Point {
  before = step.side_of(leg.from)
  leg.point_at(F64(before) / F64(before - step.side_of(leg.to)))
}
