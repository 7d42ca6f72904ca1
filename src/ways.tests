import math { tau }
import ./shapes { circle, on_map, peanut, valid }

// The fewest shores that the tiles vouch for, up to 4.
fn fewest_to(spot: Point, island: Island, puffs: [Puff]) -> Int {
  [1, 2, 3, 4].count(fewest => {
    is_guarded = are_guarded(island, puffs, [spot], fewest)
    expect is_guarded == shortcuts(island, puffs, [spot], fewest).is_empty()
    is_guarded
  })
}

test "every tile that has a side is wholly on it, and only those along the coast have none" {
  shore = valid(peanut(100.0))
  grounds = grounds_of(shore, 101)
  for i in 0..101 * 101 {
    (row, column) = (i / 101, i % 101)
    (ground, near) = (grounds[row][column], Tile { row, column }.corner())
    if ground == :mixed {
      expect shore.points.any(point => point.is_within(40, near))
    } else {
      far = Point { x: near.x + tile_width, y: near.y + tile_width }
      expect [near, far].all(point => sides.is_land(shore, point) == (ground == :land))
    }
  }
}

test "with no fog, a way crosses one shore to the land and none to the sea" {
  island = on_map(peanut(100.0))
  expect fewest_to(Point { x: 1400, y: 1000 }, island, []) == 1
  expect fewest_to(Point { x: 1000, y: 900 }, island, []) == 0
}

// This is in the bay above the peanut's waist, and two puffs lie across the bay's mouth.
const in_bay = Point { x: 1000, y: 900 }

fn across_bay(gap: Int) -> List<Puff> {
  [670 - gap, 1330].map(x => Puff { center: Point { x, y: 600 }, radius: 330 })
}

test "fog across a bay's mouth forces two crossings, unless it has a gap, however narrow" {
  island = on_map(peanut(100.0))
  expect fewest_to(in_bay, island, across_bay(-40)) == 2
  expect fewest_to(in_bay, island, across_bay(each(0..=20))) == 0
}

test "a way may start anywhere on the frame, or at a ship that fog cuts off from it" {
  island = on_map(circle(300.0))
  wall = List.filled_by(24, i => {
    angle = tau * F64(i) / 24.0
    Puff {
      center: Point.nearest(1000.0 + 700.0 * angle.cos(), 1000.0 + 700.0 * angle.sin()),
      radius: 150,
    }
  })

  (inside, middle) = (Point { x: 1000, y: 600 }, Point { x: 1000, y: 1000 })
  expect fewest_to(middle, island, wall) == 4
  expect fewest_to(middle, Island { ..island, ship: inside }, wall) == 1
  expect fewest_to(Point { x: 1900, y: 1900 }, Island { ..island, ship: inside }, wall) == 0
}
