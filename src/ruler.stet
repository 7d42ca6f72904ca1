// Finds the straight lines from a marker that a ruler could follow without running into the fog.
part proofs/ruler

import ./fog { Puff }
import ./geometry { Distance, Point, Segment, scaled_squared_distance, scaled_x, scaled_y, square }
import ./island { Island }

// Lines are tried to points this far apart, and each has to go `bite` deep into a puff. That's more
// than half the stride, so the lines between them run into the fog as well.
const stride = 16
const bite = 10

// The sides of the map's frame, and of a square around the ship, which any line to its picture
// crosses. Each runs to the right or down.
pub fn goals(island: Island) -> List<Segment> {
  Island { width, ship, ship_radius, .. } = island
  berth = sides_of(ship.x - ship_radius, ship.y - ship_radius, 2 * ship_radius)
  sides_of(0, 0, width)[..] + berth[..]
}

fn sides_of(left: Int, top: Int, width: Int) -> [Segment; 4] {
  (right, bottom) = (left + width, top + width)
  [
    Segment { from: Point { x: left, y: top }, to: Point { x: right, y: top } },
    Segment { from: Point { x: left, y: bottom }, to: Point { x: right, y: bottom } },
    Segment { from: Point { x: left, y: top }, to: Point { x: left, y: bottom } },
    Segment { from: Point { x: right, y: top }, to: Point { x: right, y: bottom } },
  ]
}

// Returns lines from the spot to the goals that miss the fog, or only graze it.
pub fn clear_lines(spot: Point, goals: [Segment], puffs: [Puff]) -> List<Segment> {
  claim if result.is_empty() {
    every goal in goals { is_screened(spot, goal, puffs) }
  }

  var clear = List<Segment>()
  for goal in goals {
    for i in 0..stop_count(goal) {
      line = Segment { from: spot, to: stop(goal, i) }
      if not puffs.any(puff => bites(line, puff)) { clear.push(line) }
    }
  }

  clear
}

fn bites(line: Segment, puff: Puff) -> Bool {
  not line.keeps_away(puff.center, max(puff.radius - bite, 0))
}

fn stop_count(goal: Segment) -> Int {
  (goal.to.x - goal.from.x + goal.to.y - goal.from.y).ceil_div(stride) + 1
}

// The point that's this many strides along a goal.
fn stop(goal: Segment, strides: Int) -> Point {
  Point {
    x: min(goal.from.x + strides * stride, goal.to.x),
    y: min(goal.from.y + strides * stride, goal.to.y),
  }
}

pub spec fn is_screened(spot: Point, goal: Segment, puffs: [Puff]) -> Bool {
  every i in 0..stop_count(goal) { is_blocked(spot, goal, i, puffs) }
}

// Some point of the straight line from the spot to (x / scale, y / scale) is inside the puff.
pub spec fn runs_into(spot: Point, x: Int, y: Int, scale: Int, puff: Puff) -> Bool {
  any part: Int {
    any whole: Int { is_inside_at(spot, x, y, scale, puff, part, whole) }
  }
}

spec fn is_inside_at(
  spot: Point,
  x: Int,
  y: Int,
  scale: Int,
  puff: Puff,
  part: Int,
  whole: Int,
) -> Bool {
  whole > 0
    and 0 <= part <= whole
    and square(spot.x * scale * (whole - part) + x * part - puff.center.x * scale * whole)
        + square(spot.y * scale * (whole - part) + y * part - puff.center.y * scale * whole)
      < square(puff.radius * scale * whole)
}

// The point (x / scale, y / scale) is on a goal that's level or upright.
pub spec fn is_on(goal: Segment, x: Int, y: Int, scale: Int) -> Bool {
  (goal.from.x == goal.to.x or goal.from.y == goal.to.y)
    and goal.from.x * scale <= x <= goal.to.x * scale
    and goal.from.y * scale <= y <= goal.to.y * scale
}

// If the lines to a goal's stops are blocked, so is the line to any point between them.
pub proof fn every_angle_is_blocked(
  spot: Point,
  goal: Segment,
  puffs: [Puff],
  x: Int,
  y: Int,
  scale: Int,
) {
  require is_screened(spot, goal, puffs), scale > 0, is_on(goal, x, y, scale)
  claim any puff in puffs { runs_into(spot, x, y, scale, puff) }

  spec offset = x - goal.from.x * scale + y - goal.from.y * scale
  spec i = nearest_stop(offset, scale)
  prove 0 <= i < stop_count(goal)

  spec line = Segment { from: spot, to: stop(goal, i) }
  prove every puff in puffs {
    if bites(line, puff) { runs_into(spot, x, y, scale, puff) }
  } by {
    if bites(line, puff) { nearby_line_runs_in(line, puff, x, y, scale) }
  }
}
