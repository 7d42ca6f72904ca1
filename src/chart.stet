// The ways that a reader could move about the map: waypoints in the middle of each channel and in
// the open sea, and straight links between them along which the shores are easy to count.
import graph
import ./coast { Coast }
import ./geometry { Distance, Point, Segment }
import ./grid { Grid }
import ./island { Island }

const sample_spacing = 10
const waypoint_spacing = 75
const min_waypoint_room = 40
const ample_room = 80
const max_link_length = 330

// A link only comes this near to the shore where it crosses it, give or take a few of the shore's
// steps.
const near_miss = 26
const crossing_steps = 3

// These are added to a link's length, so that routes have few bends and no needless crossings.
const bend_cost = 40
const crossing_cost = 15
const last_resort_cost = 600

// Where counts are limited, a crossing costs this much more. A route that spent them freely would
// leave none for the routes that branch from it.
const thrift = 300

// `room` is the distance to the nearest shore, up to `ample_room`.
pub data Waypoint { spot: Point, room: Int }

// `from` and `to` are the numbers of waypoints, and the link can be followed either way.
type Link { from: Int, to: Int, crossings: Int, cost: u32, is_open: Bool = true }

fn Link.leg(self, waypoints: [Waypoint]) -> Segment {
  Segment { from: waypoints[@from].spot, to: waypoints[@to].spot }
}

// The ship is waypoint 0.
pub type Chart { pub readonly waypoints: List<Waypoint>, links: List<Link>, network: graph.Network }

pub fn Chart.new(island: Island) -> Chart {
  shore_grid = Grid.of(island.shore.points)
  waypoints = find_waypoints(island, shore_grid)
  spots = waypoints.map(waypoint => waypoint.spot)
  spot_grid = Grid.of(spots)

  var links = List<Link>()
  for from, spot in spots {
    spot_grid.each_near(spot, spot, max_link_length, to => {
      if to <= from or not spot.is_within(max_link_length, spots[to]) { return }
      leg = Segment { from: spot, to: spots[to] }
      crossings = plain_crossings(island.shore, shore_grid, leg) else return
      cost = leg.squared_length().isqrt() + bend_cost + crossing_cost * crossings
      links.push(Link { from, to, crossings, cost: u32(cost) })
    })
  }

  network = graph.Network.undirected(spots.size, links.map(link => (link.from, link.to)))
    else panic("even the largest map has only a few million links")
  Chart { waypoints, links, network }
}

pub fn Chart.spots_of(self, numbers: [Int]) -> List<Point> {
  numbers.map(number => @waypoints[number].spot)
}

// Takes the roomiest spots first, which are the ones in the middle of a channel.
fn find_waypoints(island: Island, shore_grid: Grid) -> List<Waypoint> {
  Island { shore, width, ship, .. } = island
  var candidates = List<Waypoint>()
  for y in min_waypoint_room..=width - min_waypoint_room by sample_spacing {
    for x in min_waypoint_room..=width - min_waypoint_room by sample_spacing {
      waypoint = waypoint_at(shore, shore_grid, Point { x, y })
      if waypoint.room >= min_waypoint_room { candidates.push(waypoint) }
    }
  }

  candidates.sort_by_int(candidate => -candidate.room)
  candidates.insert(0, waypoint_at(shore, shore_grid, ship))

  grid = Grid.of(candidates.map(candidate => candidate.spot))
  var is_crowded = List.filled(candidates.size, false), chosen = List<Waypoint>()
  for i, candidate in candidates {
    if is_crowded[i] { continue }
    chosen.push(candidate)
    grid.each_near(candidate.spot, candidate.spot, waypoint_spacing, other => {
      if candidate.spot.is_within(waypoint_spacing, candidates[other].spot) {
        is_crowded[other] = true
      }
    })
  }

  chosen
}

fn waypoint_at(shore: Coast, shore_grid: Grid, spot: Point) -> Waypoint {
  var nearest = ample_room * ample_room
  shore_grid.each_near(spot, spot, ample_room, i => {
    nearest = min(nearest, spot.squared_distance(shore.points[i]))
  })

  Waypoint { spot, room: nearest.isqrt() }
}

// Returns how many shores the leg crosses, or none if a reader might be unsure, because it meets
// one at a slant or only just misses one.
fn plain_crossings(shore: Coast, shore_grid: Grid, leg: Segment) -> Int? {
  var crossed = List<Int>(), near = List<Int>()
  shore_grid.each_near(leg.from, leg.to, near_miss, i => {
    if not leg.keeps_away(shore.points[i], near_miss) { near.push(i) }
  })

  // A step is shorter than a near miss, so any that meets the leg begins at one of those points.
  for i in near {
    step = shore.step(i)
    if leg.misses(step) { continue }
    if not leg.crosses(step) or not is_steep(leg, step) { return none }
    crossed.push(i)
  }

  is_plain =
    near.all(i => crossed.any(at => coast.steps_apart(shore.points, i, at) <= crossing_steps))
  if is_plain { crossed.size } else { none }
}

// Returns true if the two meet at 55 degrees or more.
fn is_steep(leg: Segment, step: Segment) -> Bool {
  along = leg.dot(step)
  3 * along * along <= leg.squared_length() * step.squared_length()
}

// Closes the links that come within `distance` of `center`, apart from those that end at the
// waypoint `spared`. Returns their numbers, for `reopen`.
pub fn Chart.close_around(
  edit self,
  center: Point,
  distance: Distance,
  spared: Int? = none,
) -> List<Int> {
  var closed = List<Int>()
  for from, waypoint in @waypoints {
    if not waypoint.spot.is_within(distance + max_link_length, center) { continue }
    for number in @network.out_edges(from) {
      edit link = @links[number]
      if not link.is_open or link.from == spared or link.to == spared { continue }
      if not link.leg(@waypoints).keeps_away(center, distance) {
        link.is_open = false
        closed.push(number)
      }
    }
  }

  closed
}

pub fn Chart.reopen(edit self, closed: [Int]) {
  for number in closed { @links[number].is_open = true }
}

// Makes the links within `distance` of a leg a last resort, if `is_unwelcome` says so. They stay
// open.
pub fn Chart.discourage_near(
  edit self,
  leg: Segment,
  distance: Distance,
  is_unwelcome: fn(Segment) -> Bool,
) {
  for from, waypoint in @waypoints {
    if leg.keeps_away(waypoint.spot, distance + max_link_length) { continue }
    for number in @network.out_edges(from) {
      edit link = @links[number]
      if link.from == from and is_unwelcome(link.leg(@waypoints)) { link.cost += last_resort_cost }
    }
  }
}

pub fn Chart.is_open(self, path: graph.ShortestPath) -> Bool {
  path.edges.all(number => @links[number].is_open)
}

// A waypoint that a path may start from, with the shores that were crossed on the way to it.
pub data Start { waypoint: Int, cost: u32, count: Int }

pub const from_ship: [Start; 1] = [Start { waypoint: 0, cost: 0, count: 0 }]

// Finds the best open paths from the starts. A path may end at one of `dead_ends`, but not go on.
// `toll` is added to its cost for each shore that it crosses.
pub fn Chart.search(self, starts: [Start], dead_ends: [Int], toll: Int = 0) -> graph.ShortestPaths {
  var search = graph.Search.new(@waypoints.size)

  // allow(slow-guard): it looks at each start once, as the search itself does
  search.start(starts.map(start => graph.Step { to: start.waypoint, cost: start.cost }))
  while search.next() is some((at, _)) {
    if dead_ends.has(at) { continue }
    for i, edge in @network.out_edges(at) {
      if @links[edge].is_open {
        _ = search.relax(graph.Step {
          to: @network.successors(at)[i],
          cost: u32(@links[edge].cost + toll * @links[edge].crossings),
          edge,
        })
      }
    }
  }

  search.paths
}

pub fn Chart.crossings_along(self, path: graph.ShortestPath) -> Int {
  path.edges.sum(number => @links[number].crossings)
}

pub fn Chart.crossings_between(self, from: Int, to: Int) -> Int {
  i = @network.successors(from).find(u32(to)) else panic("the two waypoints are linked")
  @links[@network.out_edges(from)[i]].crossings
}

// The least and the most shores that a route may cross.
pub data Counts { least: Int, most: Int }

pub fn Counts.has(self, count: Int) -> Bool { @least <= count <= @most }

// Returns the waypoints of the best open path to the goal whose count is in range. It
// neither starts at a dead end nor passes through one, and meets no start but its own.
pub fn Chart.counted_path(
  self,
  starts: [Start],
  dead_ends: [Int],
  goal: Int,
  counts: Counts,
) -> List<Int>? {
  // The search has a node for each waypoint and each count that it may be reached with.
  layers = counts.most + 1
  var search = graph.Search.new(@waypoints.size * layers)
  usable = starts.filter(start => not dead_ends.has(start.waypoint))

  // allow(slow-guard): it looks at each start once, as the search itself does
  search.start(usable.map(start => graph.Step {
    to: start.waypoint * layers + start.count,
    cost: u32(start.cost + start.count * thrift),
  }))

  var is_barred = List.filled(@waypoints.size, false)
  for start in starts { is_barred[start.waypoint] = true }
  for end in dead_ends { is_barred[end] = end != goal }

  // Once a waypoint is reached with a count that's high enough, a longer path needs a lower one.
  var count_to_beat = List.filled(@waypoints.size, layers)
  while search.next() is some((node, _)) {
    (at, count) = (node / layers, node % layers)
    if count >= count_to_beat[at] { continue }
    if count >= counts.least { count_to_beat[at] = count }
    if at == goal {
      if count < counts.least { continue }
      return (try search.paths.path(node)).nodes.map(each => each / layers)
    }

    last_edge = search.paths.last_step(node)?.1
    for i, edge in @network.out_edges(at) {
      (link, to) = (@links[edge], @network.successors(at)[i])
      next_count = count + link.crossings
      if not link.is_open or is_barred[to] or edge == last_edge { continue }
      if next_count < count_to_beat[to] {
        _ = search.relax(graph.Step {
          to: to * layers + next_count,
          cost: u32(link.cost + link.crossings * thrift),
          edge,
        })
      }
    }
  }

  none
}
