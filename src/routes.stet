// Plans the routes that the key draws. They branch from one another like a tree, so that the key
// stays tidy, and each crossing has the same number on every route that goes through it.
import graph
import ./chart { Chart }
import ./geometry { Point, Segment }

// Following a route that's already drawn costs this share of what a new one would.
const shared_percent = 40

// Routes that are nearer than this are hard to tell apart.
const route_spacing = 55

// The key has a dot at each crossing. At these distances from its middle, another route doesn't
// touch it, and another dot covers no more than its rim.
pub const dot_clearance = 28
pub const dot_spacing = 34

// The way from the ship to a waypoint on the tree.
type Branch { spots: List<Point>, cost: Int }

// Returns the corners of a route from the ship to each marker, or none if one is cut off.
pub fn plan(edit chart: Chart, markers: [Int]) -> List<List<Point>>? {
  claim if result is some(routes) {
    routes.size == markers.size
      and every i in 0..routes.size { routes[i].last() == chart.waypoints.get(markers[i])?.spot }
  }

  var tree = Map.of_pairs([(0, Branch { spots: [chart.waypoints[0].spot], cost: 0 })])
  var routes = List<List<Point>>()
  for marker in markers {
    starts = tree.map((waypoint, branch) => graph.Step {
      to: waypoint,
      cost: u32(branch.cost * shared_percent / 100),
    })

    found = chart.search(starts, markers)
    nodes = (try found.path(marker)).nodes

    fork = nodes.find_last_where(node => tree.has(node)) else panic("a path starts on the tree")
    var branch = tree.get(nodes[fork]) else panic("the fork is on the tree")
    for node in nodes[fork + 1..] {
      leg = Segment { from: branch.spots[branch.spots.size - 1], to: chart.waypoints[node].spot }
      chart.discourage_near(leg, route_spacing, other => crowds(leg, other))
      branch.cost += leg.squared_length().isqrt()
      branch.spots.push(leg.to)
      tree[node] = branch
    }

    if branch.spots.last() != chart.waypoints[marker].spot { panic("a path ends at its goal") }
    routes.push(branch.spots)
  }

  routes
}

// Returns true if two legs fork at less than 60 degrees, or come near each other without forking.
fn crowds(a: Segment, b: Segment) -> Bool {
  for first in [a, reversed(a)] {
    for second in [b, reversed(b)] {
      if first.from == second.from {
        along = first.dot(second)
        return along > 0 and 4 * along * along > a.squared_length() * b.squared_length()
      }
    }
  }

  not a.misses(b)
    or [a.from, a.to].any(end => not b.keeps_away(end, route_spacing))
    or [b.from, b.to].any(end => not a.keeps_away(end, route_spacing))
}

fn reversed(leg: Segment) -> Segment { Segment { from: leg.to, to: leg.from } }
