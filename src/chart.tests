import ./shapes { circle, on_map, peanut, valid }
import ./sides

fn crossings_on_circle(x1: Int, y1: Int, x2: Int, y2: Int) -> Int? {
  shore = valid(circle(300.0))
  leg = Segment { from: Point { x: x1, y: y1 }, to: Point { x: x2, y: y2 } }
  plain_crossings(shore, Grid.of(shore.points), leg)
}

test "a link crosses a shore squarely, or stays well away" {
  expect crossings_on_circle(600, 1051, 1400, 1052) == 2
  expect crossings_on_circle(600, 1340, 1400, 1340) == 0
  expect crossings_on_circle(600, 1315, 1400, 1315) is none   // It only just misses.
  expect crossings_on_circle(600, 1261, 1400, 1262) is none   // It crosses at 30 degrees.
  expect crossings_on_circle(1200, 1000, 1400, 1000) is none  // It goes through a corner.
}

test "the ship can reach every waypoint, by links that never graze the coast" {
  island = on_map(peanut(100.0))
  chart = Chart.new(island)
  expect chart.waypoints[0].spot == island.ship
  expect chart.waypoints.any(waypoint => sides.is_land(island.shore, waypoint.spot))

  paths = chart.search(from_ship, [])
  expect every i in 0..chart.waypoints.size { paths.cost(i) is not none }
  for link in chart.links {
    leg = Segment { from: chart.waypoints[link.from].spot, to: chart.waypoints[link.to].spot }
    expect sides.crossed_steps(island.shore, leg) is not none
  }
}

test "a path goes around what's closed, until it's reopened" {
  var chart = Chart.new(on_map(circle(300.0)))
  goal =
    chart.waypoints.find_max_by(waypoint => waypoint.spot.x + waypoint.spot.y) else panic("none")
  direct = chart.search(from_ship, []).path(goal) else panic("no path")

  center = Point { x: 1001, y: 1001 }
  closed = chart.close_around(center, 600)
  around = chart.search(from_ship, []).path(goal) else panic("no path")
  expect not chart.is_open(direct) and around.cost > direct.cost
  expect around.nodes.all(node => not chart.waypoints[node].spot.is_within(600, center))

  chart.reopen(closed)
  expect chart.is_open(direct)
}

test "no path leaves a dead end" {
  chart = Chart.new(on_map(circle(300.0)))
  expect chart.search(from_ship, [0]).cost(1) is none
}
