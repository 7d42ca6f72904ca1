// Chooses the spots that the puzzle asks about.
import random
import ./chart { Chart }
import ./coast { Coast }
import ./geometry { Distance, Point, Segment }
import ./island { Island }
import ./sides

// Each marker is named by a letter.
pub type MarkerCount = Int where 1 <= it <= 26

pub const marker_radius = 40

// From a marker's middle to the nearest shore, which leaves room for the width of the pen.
pub const marker_room = 48

const min_spacing = 200
const candidates_per_marker = 12
const min_candidates = 40
const max_tosses = 20

// The fewest shores between a marker and the map's edge: 2 on the smallest map, and 5 on the usual
// one, which is 4040 wide. It's written apart from `min_depth`, so that one slip can't change both.
pub spec fn promised_depth(width: Int) -> Int { max(2, width / 800) }

// The edge is at one of the map's four corners, or straight across from the spot, give or take one.
spec fn is_way_out(spot: Point, edge: Point, width: Int) -> Bool {
  ((edge.x == 0 or edge.x == width) and (edge.y == 0 or edge.y == width or edge.y == spot.y + 1))
    or (edge.x == spot.x + 1 and (edge.y == 0 or edge.y == width))
}

pub spec fn lies_deep(island: Island, spot: Point) -> Bool {
  (shore, width) = (island.shore, island.width)
  every edge: Point {
    if is_way_out(spot, edge, width) {
      sides.shores_crossed(shore, Segment { from: spot, to: edge }, shore.points.size)
        >= promised_depth(width)
    }
  }
}

pub spec fn are_deep(island: Island, chart: Chart, numbers: [Int]) -> Bool {
  every number in numbers {
    0 <= number < chart.waypoints.size and lies_deep(island, chart.waypoints[number].spot)
  }
}

// Two sets of waypoints' numbers, each from the top of the map down. A coin decides each marker's
// side in `tossed`, and `opposite` is where they'd be if every coin had fallen the other way.
pub data Placement { tossed: List<Int>, opposite: List<Int> }

// Returns none if there isn't room for that many markers. A crowded island has more room on one
// side than on the other, so a toss that only fits one way round would favor that side. With
// `by_letter`, the first coin is A's and so on, so that no letter leans to one side either. With a
// `reach`, the markers are no further than that from the map's middle.
pub fn place(
  island: Island,
  chart: Chart,
  count: MarkerCount,
  edit rng: random.Rng,
  by_letter: Bool = false,
  reach: Distance? = none,
) -> Placement? {
  claim if result is some(placement) {
    placement.tossed.size == count and are_deep(island, chart, placement.tossed)
  }

  wanted = max(count * candidates_per_marker, min_candidates)
  deep = deep_waypoints(island, chart, wanted, reach, edit rng)
  var candidates = by_side(island.shore, chart, deep)
  if by_letter { candidates.band_ends = band_ends(chart, deep, count) }

  for toss_number in 0..max_tosses {
    invariant every number in candidates.ashore { deep.has(number) }
    invariant every number in candidates.at_sea { deep.has(number) }

    tosses = List.filled_by(count, _ => rng.chance(0.5))
    if spread_out(chart, island.width, candidates, tosses) is some(tossed)
        and spread_out(chart, island.width, candidates, tosses.map(toss => not toss))
          is some(opposite) {
      return Placement { tossed, opposite }
    }

    rng.shuffle(edit candidates.ashore)
    rng.shuffle(edit candidates.at_sea)

    // Bands are narrow on a crowded map, and it holds more if each marker takes the highest spot.
    if by_letter and toss_number >= max_tosses / 2 {
      candidates.ashore.sort_by(number => chart.waypoints[number].spot.y)
      candidates.at_sea.sort_by(number => chart.waypoints[number].spot.y)
    }
  }

  none
}

// Puts a marker ashore for each toss that's true, and at sea for the rest. They're as far apart as
// will still let them all fit.
fn spread_out(chart: Chart, width: Int, candidates: Candidates, tosses: [Bool]) -> List<Int>? {
  claim if result is some(numbers) {
    numbers.size == tosses.size and every number in numbers {
      candidates.ashore.has(number) or candidates.at_sea.has(number)
    }
  }

  for spacing in reverse min_spacing..=width / 2 by 20 {
    var chosen = List<Int>()
    for is_ashore in tosses {
      choices = if is_ashore { candidates.ashore } else { candidates.at_sea }
      number = choices.first_where(choice => {
        candidates.can_come_next(chart, choice, chosen) and is_apart(chart, choice, chosen, spacing)
      }) else break

      chosen.push(number)
    }

    if chosen.size == tosses.size {
      return chosen.sorted_by(number => chart.waypoints[number].spot.y)
    }
  }

  none
}

// There are more of these on land if the least depth is odd, and at sea if it's even.
// If there are `band_ends`, they're how far down the map each letter may be.
type Candidates { ashore: List<Int>, at_sea: List<Int>, band_ends: List<Int> = [] }

// Cuts the map into bands, from the top down, which each have the same share of the waypoints.
fn band_ends(chart: Chart, numbers: [Int], count: Int) -> List<Int> {
  if numbers.is_empty() { return [] }
  heights = numbers.map(number => chart.waypoints[number].spot.y).sorted()
  List.filled_by(count, band => heights[((band + 1) * heights.size).ceil_div(count) - 1])
}

// With bands, the markers are chosen in the order of their letters.
fn Candidates.can_come_next(self, chart: Chart, number: Int, chosen: [Int]) -> Bool {
  end = @band_ends.get(chosen.size) else return true
  y = chart.waypoints[number].spot.y
  y <= end and chosen.all(other => chart.waypoints[other].spot.y <= y)
}

fn by_side(shore: Coast, chart: Chart, numbers: [Int]) -> Candidates {
  ashore = numbers.filter(number => sides.is_land(shore, chart.waypoints[number].spot))
  Candidates { ashore, at_sea: numbers.filter(number => not ashore.has(number)) }
}

fn is_apart(chart: Chart, number: Int, others: [Int], spacing: Distance) -> Bool {
  spot = chart.waypoints[number].spot
  not others.any(other => spot.is_within(spacing, chart.waypoints[other].spot))
}

// Draws up to `count` waypoints that have room for a marker, and lie deep in the folds.
fn deep_waypoints(
  island: Island,
  chart: Chart,
  count: Int,
  reach: Distance?,
  edit rng: random.Rng,
) -> List<Int> {
  claim are_deep(island, chart, result)

  var numbers = List.filled_by(chart.waypoints.size, number => number)
  rng.shuffle(edit numbers)

  middle = Point { x: island.width / 2, y: island.width / 2 }
  var deep = List<Int>()
  for number in numbers {
    waypoint = chart.waypoints[number]
    if reach is some(distance) and not waypoint.spot.is_within(distance, middle) { continue }

    // `room` is measured to the coast's points, and a step between two can be a little nearer.
    if waypoint.room > marker_room and is_deep(island, waypoint.spot) { deep.push(number) }
    if deep.size == count { break }
  }

  deep
}

// The fewest shores between a marker and the map's edge. It's about a third of the way to the
// middle.
fn min_depth(width: Int) -> Int { max(2, width / (8 * coast.channel_width)) }

// Looks toward each corner of the map, and at each of its edges. Those lines are off square by one,
// since a level one would nearly always go through some point of the coast, and have no count.
fn is_deep(island: Island, spot: Point) -> Bool {
  claim if result { lies_deep(island, spot) }

  Island { shore, width, .. } = island
  for x in [0, spot.x + 1, width] {
    for y in [0, spot.y + 1, width] {
      if 0 < x < width and 0 < y < width { continue }
      steps =
        sides.crossed_steps(shore, Segment { from: spot, to: Point { x, y } }) else return false
      if steps.size < min_depth(width) { return false }
    }
  }

  true
}
