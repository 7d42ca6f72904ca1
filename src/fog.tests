import ./levels { plain }
import ./markers
import ./shapes { circle, grown, on_map, valid }

const ship = Point { x: 130, y: 130 }

test "fog hides the share that's asked for, and leaves a way to each marker" {
  var rng = random.new(each(1, 2))
  percent = each(0, 20, 45)
  (island, clear) = grown(20, edit rng, ship)
  var chart = copy clear
  numbers = markers.place(island, chart, 4, edit rng)?.tossed else panic("no markers")
  puffs = roll_in(island, edit chart, numbers, percent, plain, edit rng) else panic("no fog")

  points = island.shore.points
  hidden = points.count(point => puffs.any(puff => puff.covers(point)))
  expect percent * points.size <= 100 * hidden < (percent + 5) * points.size
  expect puffs.is_empty() == (percent == 0)

  for path in paths_to(chart, numbers, plain) else panic("a marker is cut off") {
    spots = path.nodes.map(node => chart.waypoints[node].spot)
    for i in 1..spots.size {
      leg = Segment { from: spots[i - 1], to: spots[i] }
      expect puffs.all(puff => leg.keeps_away(puff.center, puff.radius + route_clearance))
    }
  }
}

test "the cloud that would finish a wall is left out" {
  var chart = Chart.new(on_map(circle(300.0), ship))
  goal = chart.waypoints.find_max_by(waypoint => waypoint.spot.y) else panic("no waypoints")
  var paths = paths_to(chart, [goal], plain) else panic("no path")

  expect settle(
    [Puff { center: Point { x: 500, y: 1000 }, radius: 520 }],
    edit chart,
    [goal],
    plain,
    edit paths,
  )
  expect not settle(
    [Puff { center: Point { x: 1500, y: 1000 }, radius: 520 }],
    edit chart,
    [goal],
    plain,
    edit paths,
  )
  expect paths.all(path => chart.is_open(path))
}

test "a cloud leaves a slit if a step runs from under it to under a puff that it doesn't overlap" {
  shore = valid(circle(300.0))
  (gap, is_slit) = each((-5, false), (4, true), (30, false))

  // The shore runs straight down from its first point, and the next is 12 below it.
  above = Puff { center: Point { x: 1300, y: 954 }, radius: 50 }
  below = Puff { center: Point { x: 1300, y: 1054 + gap }, radius: 50 }
  expect leaves_slit([below], [above], shore) == is_slit
}
