import ./growth
import ./markers
import ./shapes { circle, valid }

const ship = Point { x: 130, y: 130 }

test "fog hides the share that's asked for, and leaves a way to each marker" {
  var rng = random.new(each(1, 2))
  percent = each(0, 20, 45)
  shore = growth.grow(20, edit rng) else panic("no coast")
  width = growth.map_width(20)
  var chart = Chart.new(shore, width, ship)
  numbers = markers.place(shore, chart, width, 4, edit rng)?.tossed else panic("no markers")
  landmarks = Landmarks { width, ship_radius: 100, markers: numbers }
  puffs = roll_in(shore, edit chart, landmarks, percent, edit rng) else panic("no fog")

  hidden = shore.points.count(point => puffs.any(puff => puff.covers(point)))
  expect percent * shore.points.size <= 100 * hidden < (percent + 5) * shore.points.size
  expect puffs.is_empty() == (percent == 0)

  for path in paths_to(chart, numbers) else panic("a marker is cut off") {
    spots = path.nodes.map(node => chart.waypoints[node].spot)
    for i in 1..spots.size {
      leg = Segment { from: spots[i - 1], to: spots[i] }
      expect puffs.all(puff => leg.keeps_away(puff.center, puff.radius + route_clearance))
    }
  }
}

test "the cloud that would finish a wall is left out" {
  var chart = Chart.new(valid(circle(300.0)), 2000, ship)
  goal = chart.waypoints.find_max_by(waypoint => waypoint.spot.y) else panic("no waypoints")
  landmarks = Landmarks { width: 2000, ship_radius: 100, markers: [goal] }
  var paths = paths_to(chart, [goal]) else panic("no path")

  expect settle(
    [Puff { center: Point { x: 500, y: 1000 }, radius: 520 }],
    edit chart,
    landmarks,
    edit paths,
  )
  expect not settle(
    [Puff { center: Point { x: 1500, y: 1000 }, radius: 520 }],
    edit chart,
    landmarks,
    edit paths,
  )
  expect paths.all(path => chart.is_open(path))
}

test "a cloud leaves a slit if a step runs from under it to under a puff that it doesn't overlap" {
  shore = valid(circle(300.0))
  (gap, is_slit) = each((-5, false), (4, true), (30, false))

  // The shore runs straight down from its first point, and the next is 12 below it.
  above = Puff { center: Point { x: 1300, y: 954 }, radius: 50 }
  below = Puff { center: Point { x: 1300, y: 1054 + gap }, radius: 50 }
  expect leaves_slit([below], [above], shore) == is_slit
}
