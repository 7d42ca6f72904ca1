// Chooses the spots that the puzzle asks about. Nothing here asks which side a spot is on, so a
// reader can't work out one answer from the others.
import random
import ./chart { Chart }
import ./coast { Coast }
import ./geometry { Point, Segment }
import ./sides

// Each marker is named by a letter.
pub type MarkerCount = Int where 1 <= it <= 26

pub const marker_radius = 40

// From a marker's middle to the nearest shore, which leaves room for the width of the pen.
pub const marker_room = 48

const min_spacing = 200
const candidates_per_marker = 12

// Returns the numbers of the markers' waypoints, from the top of the map down, or none if there
// isn't room for that many.
pub fn place(
  shore: Coast,
  chart: Chart,
  width: Int,
  count: MarkerCount,
  edit rng: random.Rng,
) -> List<Int>? {
  candidates = deep_waypoints(shore, chart, width, count * candidates_per_marker, edit rng)

  // The markers are as far apart as will still let them all fit.
  for spacing in reverse min_spacing..=width / 2 by 20 {
    var chosen = List<Int>()
    for candidate in candidates {
      spot = chart.waypoints[candidate].spot
      if chosen.any(other => spot.is_within(spacing, chart.waypoints[other].spot)) { continue }
      chosen.push(candidate)
      if chosen.size == count {
        return chosen.sorted_by(number => chart.waypoints[number].spot.y)
      }
    }
  }

  none
}

// Draws up to `count` waypoints that have room for a marker, and lie deep in the folds.
fn deep_waypoints(
  shore: Coast,
  chart: Chart,
  width: Int,
  count: Int,
  edit rng: random.Rng,
) -> List<Int> {
  var numbers = List.filled_by(chart.waypoints.size, number => number)
  rng.shuffle(edit numbers)

  var deep = List<Int>()
  for number in numbers {
    waypoint = chart.waypoints[number]

    // `room` is measured to the coast's points, and a step between two can be a little nearer.
    if waypoint.room > marker_room and is_deep(shore, width, waypoint.spot) { deep.push(number) }
    if deep.size == count { break }
  }

  deep
}

// The fewest shores between a marker and the map's edge. It's about a third of the way to the
// middle.
pub fn min_depth(width: Int) -> Int { max(2, width / (8 * coast.channel_width)) }

// Looks toward each corner of the map, and at each of its edges. Those lines are off square by one,
// since a level one would nearly always go through some point of the coast, and have no count.
fn is_deep(shore: Coast, width: Int, spot: Point) -> Bool {
  for x in [0, spot.x + 1, width] {
    for y in [0, spot.y + 1, width] {
      if 0 < x < width and 0 < y < width { continue }
      steps =
        sides.crossed_steps(shore, Segment { from: spot, to: Point { x, y } }) else return false
      if steps.size < min_depth(width) { return false }
    }
  }

  true
}
