// A shoreline that's fit for a puzzle. Code that proposes one needs no proof of its own, since the
// only way to make a Coast is through the check in `Coast.of`.
part proofs/coast

import ./geometry { Point, Segment }

// The distance that growth aims for between neighboring shores. Other lengths are chosen to suit
// it.
pub const channel_width = 100
pub const min_gap = 60
pub const max_step = 16

// Points up to this many steps apart are on the same stretch of shore, so there's no gap between
// them.
pub const stretch_steps = 10

// The shore runs through the points in order, and from the last back to the first.
pub type Coast { pub readonly points: List<Point> }
  claim is_valid(@points)

pub spec fn is_valid(points: [Point]) -> Bool {
  points.size >= 3 and is_smooth(points) and every i in 0..points.size { is_clear_after(points, i) }
}

pub spec fn is_smooth(points: [Point]) -> Bool {
  every i in 0..points.size { is_smooth_at(points, i) }
}

pub spec fn is_clear_after(points: [Point], i: Int) -> Bool {
  0 <= i and every j in i + 1..points.size { are_clear(points, i, j) }
}

pub fn next_index(points: [Point], i: Int) -> Int {
  if i + 1 == points.size { 0 } else { i + 1 }
}

pub fn step_at(points: [Point], i: Int) -> Segment {
  Segment { from: points[i], to: points[next_index(points, i)] }
}

// The number of steps from one point to another, by the shorter way around.
pub fn steps_apart(points: [Point], i: Int, j: Int) -> Int {
  min((j - i).abs(), points.size - (j - i).abs())
}

// The step is short, and the next one turns from it by 45 degrees at most.
fn is_smooth_at(points: [Point], i: Int) -> Bool {
  step = step_at(points, i)
  next = step_at(points, next_index(points, i))
  along = step.dot(next)
  step.squared_length() <= max_step * max_step
    and along > 0
    and i128(along) * along * 2 >= i128(step.squared_length()) * next.squared_length()
}

// Two steps meet only if one follows the other, and two stretches of shore leave a gap.
fn are_clear(points: [Point], i: Int, j: Int) -> Bool {
  steps = steps_apart(points, i, j)
  (steps <= 1 or step_at(points, i).misses(step_at(points, j)))
    and (steps <= stretch_steps or not points[i].is_within(min_gap, points[j]))
}

// Returns none if the curve has a sharp corner, touches itself or leaves too narrow a gap.
pub fn Coast.of(take points: List<Point>) -> Coast? {
  claim (result is not none) == is_valid(old points)
  claim if result is some(coast) { coast.points == old points }

  if points.size < 3 { return none }
  for i in 0..points.size {
    if not is_smooth_at(points, i) { return none }
  }

  for i in 0..points.size {
    if not check_clear_after(points, i) { return none }
  }

  Coast { points }
}

// Steps are short, so a shore that's far away needs many of them to come near. Those are skipped.
fn check_clear_after(points: [Point], i: Size) -> Bool {
  proved require i < points.size, is_smooth(points)
  claim result == is_clear_after(points, i)

  var j = i + 1
  while j < points.size {
    invariant i < j and every done in i + 1..min(j, points.size) { are_clear(points, i, done) }

    room = box_distance(points[i], points[j]) - min_gap
    if room >= 0 {
      next = j + 1 + room / max_step
      prove every k in j..min(next, points.size) { are_clear(points, i, k) } by {
        steps_cover_little_ground(points, j, k)
        distant_steps_are_clear(points, i, k)
      }

      j = next
    } else {
      if not are_clear(points, i, j) { return false }
      j += 1
    }
  }

  true
}

fn box_distance(a: Point, b: Point) -> Int { max((a.x - b.x).abs(), (a.y - b.y).abs()) }

pub fn Coast.step(self, i: Int) -> Segment { step_at(@points, i) }

// No point lies on two different steps, unless one of them follows the other.
pub proof fn never_touches_itself(coast: Coast, i: Int, j: Int, s: Int, t: Int, whole: Int) {
  require 0 <= i, i + 1 < j < coast.points.size, i > 0 or j + 1 < coast.points.size
  require whole > 0, 0 <= s <= whole, 0 <= t <= whole
  claim not geometry.is_same_point(coast.step(i), coast.step(j), s, t, whole)

  prove is_clear_after(coast.points, i)

  geometry.missing_segments_share_no_point(coast.step(i), coast.step(j), s, t, whole)
}

// Two of the coast's points are at least 60 apart, unless they're within ten steps along the shore.
pub proof fn leaves_wide_gaps(coast: Coast, i: Int, j: Int) {
  require 0 <= i, i + 10 < j < coast.points.size, j + 10 < i + coast.points.size

  spec a = coast.points[i]
  spec b = coast.points[j]
  claim geometry.square(a.x - b.x) + geometry.square(a.y - b.y) >= 60 * 60

  prove is_clear_after(coast.points, i)
}

// Each step ends where the next begins, all the way round. It's at most 16 long, and the next one
// turns from it by 45 degrees at most.
pub proof fn is_closed_and_smooth(coast: Coast, i: Int, j: Int, k: Int) {
  require 0 <= i < coast.points.size
  require j == if i == coast.points.size - 1 { 0 } else { i + 1 }
  require k == if j == coast.points.size - 1 { 0 } else { j + 1 }

  spec step = Segment { from: coast.points[i], to: coast.points[j] }
  spec next = Segment { from: coast.points[j], to: coast.points[k] }
  claim coast.step(i) == step and step.squared_length() <= 16 * 16
  claim step.dot(next) > 0
    and 2 * geometry.square(step.dot(next)) >= step.squared_length() * next.squared_length()

  prove is_smooth_at(coast.points, i)
  prove step == step_at(coast.points, i)
    and next == step_at(coast.points, next_index(coast.points, i))
}
