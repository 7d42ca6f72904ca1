import ./shapes { circle, valid }

const ship = Point { x: 100, y: 1001 }
const middle = Point { x: 1000, y: 1002 }
const far_side = Point { x: 1900, y: 1004 }

fn on_round_island(start: Point, take puffs: List<Puff>, planned: [List<Point>]) -> Puzzle? {
  Puzzle.checked(valid(circle(300.0)), start, puffs, planned)
}

test "one crossing leads ashore, and two lead back to sea" {
  puzzle = on_round_island(ship, [], [[ship, middle], [ship, far_side]]) else panic("refused")
  expect puzzle.markers.map(marker => (marker.crossings.size, marker.is_ashore))
    == [(1, true), (2, false)]
}

test "a route that goes near the fog is refused, even between its corners" {
  center = Point { x: 500, y: 1200 }
  expect on_round_island(ship, [Puff { center, radius: 140 }], [[ship, middle]]) is not none
  expect on_round_island(ship, [Puff { center, radius: 150 }], [[ship, middle]]) is none
}

test "a route is refused if it starts elsewhere, ends on the shoreline or grazes it" {
  routes: List<List<Point>> = [
    [],
    [ship],
    [far_side, middle],
    [ship, Point { x: 720, y: 1002 }],
    [ship, Point { x: 700, y: 1000 }, Point { x: 100, y: 500 }],
  ]
  for route in routes { expect on_round_island(ship, [], [route]) is none }
}

test "a ship on land is refused" { expect on_round_island(middle, [], [[middle, ship]]) is none }

test "the smallest map has room for the usual markers and fog" {
  puzzle = make(Recipe { seed: each(0, 1, 2, Int.max_value()), size: 12, markers: 8, fog: 30 })
  expect puzzle.markers.size == 8
}

test "a puzzle that can't be made says why" {
  expect make(Recipe { seed: 1, size: 12, markers: 26, fog: 0 }) fails :crowded
  expect make(Recipe { seed: 1, size: 12, markers: 12, fog: 60 }) fails :too_much_fog
}
