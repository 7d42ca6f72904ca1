// Plans the routes that the key draws. They branch from one another like a tree, so that the key
// stays tidy, and each crossing has the same number on every route that goes through it.
import ./chart { Chart, Counts, Start, Waypoint }
import ./coast { Coast }
import ./geometry { Point, Segment }
import ./sides

// Following a route that's already drawn costs this share of what a new one would.
const shared_percent = 40

// Routes that are nearer than this are hard to tell apart.
const route_spacing = 55

// The key has a dot at each crossing. At these distances from its middle, another route doesn't
// touch it, and another dot covers no more than its rim.
pub const dot_clearance = 28
pub const dot_spacing = 34

// At this distance, half a pen's width shows between one route's corner and another route.
const corner_clearance = 21

const max_drafts = 12

// The way from the ship to a waypoint on the tree.
type Branch { spots: List<Point>, cost: Int, count: Int }

fn Branch.shared_cost(self) -> u32 { u32(@cost * shared_percent / 100) }

pub spec fn lead_to(routes: [List<Point>], markers: [Int], waypoints: [Waypoint]) -> Bool {
  routes.size == markers.size
    and every i in 0..routes.size { routes[i].last() == waypoints.get(markers[i])?.spot }
}

// Plans the routes over again, away from any legs that ran into each other, until none do. Returns
// none if they keep doing so, or if one can't keep to `counts`. There has to be a way to every
// marker.
pub fn untangled(
  shore: Coast,
  edit chart: Chart,
  markers: [Int],
  counts: Counts? = none,
) -> List<List<Point>>? {
  claim if result is some(routes) { lead_to(routes, markers, chart.waypoints) }

  for _ in 0..max_drafts {
    var draft = copy chart
    routes = plan(edit draft, markers, counts) else {
      // Only a limit on its count can leave a marker without a route.
      if counts is none { panic("the fog leaves a way to every marker") }
      return none
    }

    tangled = tangled_legs(shore, routes)
    if tangled.is_empty() { return routes }

    for leg in tangled {
      chart.discourage_near(leg, 0, other => other == leg or other == reversed(leg))
    }
  }

  none
}

// A leg as the key draws it.
type DottedLeg { leg: Segment, dots: List<Point> }

fn tangled_legs(shore: Coast, routes: [List<Point>]) -> List<Segment> {
  var legs = Set<Segment>()
  for route in routes {
    for i in 1..route.size { legs.add(sides.leg_to(route, i)) }
  }

  drawn = legs.map(leg => DottedLeg {
    leg,
    dots: sides.crossings(shore, [leg.from, leg.to]) else panic("no link grazes the coast"),
  })

  drawn
    .filter(a => drawn.any(b => a.leg != b.leg and (runs_into(a, b) or runs_into(b, a))))
    .map(each => each.leg)
}

fn runs_into(a: DottedLeg, b: DottedLeg) -> Bool {
  a.leg.crosses(b.leg)
    or (a.leg.to != b.leg.from and not b.leg.keeps_away(a.leg.to, corner_clearance))
    or a.dots.any(dot => not b.leg.keeps_away(dot, dot_clearance))
    or a.dots.any(dot => b.dots.any(other => dot.is_within(dot_spacing, other)))
}

// Returns the corners of a route from the ship to each marker, or none if one is cut off. Each
// keeps clear of the earlier ones where that's easy.
fn plan(edit chart: Chart, markers: [Int], counts: Counts? = none) -> List<List<Point>>? {
  claim if result is some(routes) { lead_to(routes, markers, chart.waypoints) }

  var tree = Map.of_pairs([(0, Branch { spots: [chart.waypoints[0].spot], cost: 0, count: 0 })])
  var routes = List<List<Point>>()
  for marker in markers {
    nodes = try path_from(tree, chart, marker, markers, counts)
    fork = nodes.find_last_where(node => tree.has(node)) else panic("a path starts on the tree")
    var branch = tree.get(nodes[fork]) else panic("the fork is on the tree")
    for at in fork + 1..nodes.size {
      (last, node) = (nodes[at - 1], nodes[at])
      leg = Segment { from: branch.spots[branch.spots.size - 1], to: chart.waypoints[node].spot }
      chart.discourage_near(leg, route_spacing, other => crowds(leg, other))
      branch.cost += leg.squared_length().isqrt()
      branch.count += chart.crossings_between(last, node)
      branch.spots.push(leg.to)
      tree[node] = branch
    }

    if branch.spots.last() != chart.waypoints[marker].spot { panic("a path ends at its goal") }
    routes.push(branch.spots)
  }

  routes
}

// Returns the waypoints of the best path from somewhere on the tree to the marker.
fn path_from(
  tree: Map<Int, Branch>,
  chart: Chart,
  marker: Int,
  markers: [Int],
  counts: Counts?,
) -> List<Int>? {
  starts = tree.map((waypoint, branch) => Start {
    waypoint,
    cost: branch.shared_cost(),
    count: branch.count,
  })

  if counts is some(range) { return chart.counted_path(starts, markers, marker, range) }
  (try chart.search(starts, markers).path(marker)).nodes.map(node => Int(node))
}

// Returns true if two legs fork at less than 60 degrees, or come near each other without forking.
fn crowds(a: Segment, b: Segment) -> Bool {
  for first in [a, reversed(a)] {
    for second in [b, reversed(b)] {
      if first.from == second.from {
        along = first.dot(second)
        return along > 0 and 4 * along * along > a.squared_length() * b.squared_length()
      }
    }
  }

  not a.misses(b)
    or [a.from, a.to].any(end => not b.keeps_away(end, route_spacing))
    or [b.from, b.to].any(end => not a.keeps_away(end, route_spacing))
}

fn reversed(leg: Segment) -> Segment { Segment { from: leg.to, to: leg.from } }
