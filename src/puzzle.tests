import ./search
import ./shapes { circle, valid }

const plain = Recipe { seed: 0, size: 16, markers: 1, fog: 0 }
const ship = Point { x: 110, y: 1001 }
const middle = Point { x: 1000, y: 1002 }
const far_side = Point { x: 1900, y: 1004 }

fn round_island(radius: F64, start: Point = ship) -> Island {
  Island { shore: valid(circle(radius)), width: 2040, ship: start, ship_radius: 102 }
}

fn on_round_island(start: Point, take puffs: List<Puff>, planned: [List<Point>]) -> Puzzle? {
  Puzzle.checked(plain, round_island(300.0, start), puffs, planned)
}

test "one crossing leads ashore, and two lead back to sea" {
  puzzle = on_round_island(ship, [], [[ship, middle], [ship, far_side]]) else panic("refused")
  expect puzzle.markers.map(marker => (marker.crossings.size, marker.is_ashore))
    == [(1, true), (2, false)]
}

test "a route that goes near the fog is refused, even between its corners" {
  center = Point { x: 500, y: 1200 }
  expect on_round_island(ship, [Puff { center, radius: 140 }], [[ship, middle]]) is not none
  expect on_round_island(ship, [Puff { center, radius: 150 }], [[ship, middle]]) is none
}

test "a route is refused if it starts elsewhere, ends on the shoreline or grazes it" {
  routes: List<List<Point>> = [
    [],
    [ship],
    [far_side, middle],
    [ship, Point { x: 720, y: 1002 }],
    [ship, Point { x: 700, y: 1000 }, Point { x: 100, y: 500 }],
  ]
  for route in routes { expect on_round_island(ship, [], [route]) is none }
}

test "routes are refused if they cross, or if one runs over the other's dot" {
  fork = Point { x: 500, y: 1001 }
  for (y, is_kept) in [(1003, false), (1060, false), (1100, true)] {
    planned: List<List<Point>> = [[ship, fork, middle], [ship, fork, Point { x: 1000, y }]]
    expect (on_round_island(ship, [], planned) is not none) == is_kept
  }

  for (y, is_kept) in [(900, true), (1200, false)] {
    detour: List<Point> = [ship, Point { x: 300, y: 700 }, Point { x: 400, y }]
    expect (on_round_island(ship, [], [[ship, middle], detour]) is not none) == is_kept
  }
}

test "a ship on land is refused" { expect on_round_island(middle, [], [[middle, ship]]) is none }

test "a coast, a route or a marker that's too near the frame is refused" {
  (corner, is_kept) = each((2000, true), (2001, false), (40, true), (39, false))
  for point in [Point { x: corner, y: 501 }, Point { x: 501, y: corner }] {
    expect (on_round_island(ship, [], [[ship, point]]) is not none) == is_kept
    expect (on_round_island(ship, [], [[ship, point, middle]]) is not none) == is_kept
  }

  corner_ship = Point { x: 110, y: 110 }
  expect Puzzle.checked(plain, round_island(955.0, corner_ship), [], []) is not none
  expect Puzzle.checked(plain, round_island(965.0, corner_ship), [], []) is none
}

test "a ship is refused if its picture is off the map, over the coast or near the fog" {
  for (x, is_kept) in [(101, false), (102, true), (595, true), (600, false)] {
    expect (on_round_island(Point { x, y: 1001 }, [], []) is not none) == is_kept
  }

  center = Point { x: 110, y: 1301 }
  expect on_round_island(ship, [Puff { center, radius: 143 }], [[ship, middle]]) is not none
  expect on_round_island(ship, [Puff { center, radius: 144 }], [[ship, middle]]) is none
}

test "a count that's outside the level's range is refused" {
  (recipe, island) = (Recipe { ..plain, level: :easy }, round_island(300.0))
  for count in 1..=8 {
    // The route spirals in and out of the island.
    var route: List<Point> = [ship]
    for i in 0..count {
      (radius, angle) = (if i % 2 == 0 { 200.0 } else { 450.0 }, 3.3 + 0.5 * F64(i))
      route.push(Point.nearest(1000.0 + radius * angle.cos(), 1000.0 + radius * angle.sin()))
    }

    expect Puzzle.checked(plain, island, [], [route])?.markers[0].crossings.size == count
    expect (Puzzle.checked(recipe, island, [], [route]) is not none) == (2 <= count <= 7)
  }
}

test "at medium, a marker that the open sea reaches is refused, whatever its route's count" {
  (island, planned) = (round_island(300.0), [ship, far_side])
  expect Puzzle.checked(Recipe { ..plain, level: :easy }, island, [], [planned]) is not none
  expect Puzzle.checked(Recipe { ..plain, level: :medium }, island, [], [planned]) is none
}

test "at hard, a marker that a ruler reaches is refused, though no way to it is too short" {
  set_time_limit(120s)
  made = search.make(Recipe { seed: 1, size: 22, markers: 1, fog: 50, level: :hard })
  marker = made.markers[0]

  // The fog is lifted a puff at a time, wherever that doesn't open a way.
  var puffs = copy made.puffs
  for puff in made.puffs {
    fewer = puffs.filter(other => other != puff)
    if ways.shortcuts(made.island, fewer, [marker.spot], 4).is_empty() { puffs = fewer }
  }

  expect Puzzle.checked(made.recipe, made.island, made.puffs, [marker.route]) is not none
  expect Puzzle.checked(made.recipe, made.island, puffs, [marker.route]) is none
}
