import random
import ./shapes { grown, on_map, peanut }

fn nearest_waypoint(chart: Chart, x: Int, y: Int) -> Int {
  chart.waypoints.find_min_by(waypoint => waypoint.spot.squared_distance(Point { x, y }))
    else panic("no waypoints")
}

test "routes run from the ship to their markers, and never rejoin once they part" {
  island = on_map(peanut(100.0))
  var chart = Chart.new(island)
  markers = [(600, 900), (1400, 1100), (1000, 1000), (1900, 1900)].map(
    at => nearest_waypoint(chart, at.0, at.1)
  )
  routes = plan(edit chart, markers) else panic("no routes")

  expect routes.size == markers.size
  for i, route in routes {
    expect route.first() == island.ship and route.last() == chart.waypoints[markers[i]].spot
    for at, spot in route {
      for other in routes {
        if other.find(spot) is some(shared) { expect other[..shared] == route[..at] }
      }
    }

    expect routes.count(other => other.has(route[route.size - 1])) == 1
  }
}

test "a marker that's cut off has no route" {
  var chart = Chart.new(on_map(peanut(100.0)))
  marker = nearest_waypoint(chart, 1400, 1000)
  _ = chart.close_around(chart.waypoints[marker].spot, 50)
  expect plan(edit chart, [marker]) is none
}

test "legs crowd if they fork narrowly, cross or run side by side" {
  start = Point { x: 100, y: 100 }
  leg = Segment { from: Point { x: 400, y: 100 }, to: start }
  expect crowds(leg, Segment { from: start, to: Point { x: 300, y: 200 } })
  expect not crowds(leg, Segment { from: start, to: Point { x: 150, y: 300 } })
  expect not crowds(leg, Segment { from: Point { x: 0, y: 100 }, to: start })
  expect crowds(leg, Segment { from: Point { x: 250, y: 0 }, to: Point { x: 250, y: 200 } })
  expect crowds(leg, Segment { from: Point { x: 0, y: 140 }, to: Point { x: 500, y: 140 } })
  expect not crowds(leg, Segment { from: Point { x: 0, y: 160 }, to: Point { x: 500, y: 160 } })
}

fn count_of(shore: Coast, route: [Point]) -> Int {
  sides.crossings(shore, route)?.size else panic("a route grazes the coast")
}

test "routes go out of their way to keep their counts in range" {
  var rng = random.new(1)
  (island, clear) = grown(16, edit rng)
  markers = [(420, 420), (1500, 700), (1000, 1000), (1300, 1500)].map(
    at => nearest_waypoint(clear, at.0, at.1)
  )

  for (least, most) in [(0, 1), (2, 3)] {
    var chart = copy clear
    counts = Counts { least, most }
    direct = plan(edit chart, markers) else panic("no routes")
    expect not direct.all(route => counts.has(count_of(island.shore, route)))

    chart = copy clear
    routes = untangled(island.shore, edit chart, markers, counts) else panic("no routes")
    expect routes.map(route => route.last()) == direct.map(route => route.last())
    expect routes.all(route => least <= count_of(island.shore, route) <= most)
  }
}

test "a marker on land has no route that crosses no shore" {
  island = on_map(peanut(100.0))
  var chart = Chart.new(island)
  marker = nearest_waypoint(chart, 1400, 1000)
  expect untangled(island.shore, edit chart, [marker], Counts { least: 0, most: 0 }) is none
  expect untangled(island.shore, edit chart, [marker], Counts { least: 0, most: 1 }) is not none
}

test "a route to the open sea takes in some land if its count would be too low" {
  island = on_map(peanut(100.0))
  var chart = Chart.new(island)
  marker = nearest_waypoint(chart, 1000, 1500)
  expect count_of(
    island.shore,
    (plan(edit chart, [marker], Counts { least: 4, most: 7 }) else panic("no route"))[0],
  ) == 4
}
