// Plans the routes that the key draws. They branch from one another like a tree, so that the key
// stays tidy, and each crossing has the same number on every route that goes through it.
import graph
import ./chart { Chart }
import ./geometry { Point }

// Following a route that's already drawn costs this share of what a new one would.
const shared_percent = 60

// The way from the ship to a waypoint on the tree.
type Branch { spots: List<Point>, cost: Int }

// Returns the corners of a route from the ship to each marker, or none if one is cut off.
pub fn plan(chart: Chart, markers: [Int]) -> List<List<Point>>? {
  var tree = Map.of_pairs([(0, Branch { spots: [chart.waypoints[0].spot], cost: 0 })])
  var routes = List<List<Point>>()
  for marker in markers {
    starts = tree.map((waypoint, branch) => graph.Step {
      to: waypoint,
      cost: u32(branch.cost * shared_percent / 100),
    })

    found = chart.search(starts, markers)
    nodes = (try found.path(marker)).nodes

    fork = nodes.find_last_where(node => tree.has(node)) else panic("a path starts on the tree")
    var branch = tree.get(nodes[fork]) else panic("the fork is on the tree")
    for node in nodes[fork + 1..] {
      spot = chart.waypoints[node].spot
      branch.cost += spot.squared_distance(branch.spots[branch.spots.size - 1]).isqrt()
      branch.spots.push(spot)
      tree[node] = branch
    }

    routes.push(branch.spots)
  }

  routes
}
