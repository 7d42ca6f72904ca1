import ./shapes { circle, peanut, valid }

fn leg(x1: Int, y1: Int, x2: Int, y2: Int) -> Segment {
  Segment { from: Point { x: x1, y: y1 }, to: Point { x: x2, y: y2 } }
}

type Near = Int where 600 <= it <= 1400

test "a round island's land is what's within its radius" (x: Near, y: Near) {
  island = valid(circle(300.0))
  point = Point { x, y }
  center = Point { x: 1000, y: 1000 }
  if point.is_within(298, center) { expect is_land(island, point) }
  if not point.is_within(302, center) { expect not is_land(island, point) }
}

test "a point that's level with a corner of the coast is judged like any other" {
  island = valid(circle(300.0))
  for corner in island.points { expect not is_land(island, Point { x: 0, y: corner.y }) }
}

test "a leg counts each shore that it crosses" {
  island = valid(peanut(100.0))
  expect crossed_steps(island, leg(10, 10, 1990, 11))?.size == 0
  expect crossed_steps(island, leg(1003, 10, 1004, 1000))?.size == 1
  expect crossed_steps(island, leg(600, 1101, 1400, 1102))?.size == 2
  expect crossed_steps(island, leg(10, 1101, 1990, 1102))?.size == 4
}

test "a leg that only touches the coast has no count" {
  island = valid(circle(300.0))
  expect crossed_steps(island, each(leg(1300, 0, 1300, 2000), leg(2000, 1000, 1300, 1000))) is none
}

test "a route's crossings come in the order that a reader meets them" {
  island = valid(circle(300.0))
  route = [Point { x: 100, y: 1001 }, Point { x: 1900, y: 1002 }, Point { x: 1000, y: 1003 }]
  expect crossings(island, route)?.map(spot => spot.x) == [700, 1300, 1300]
  expect crossings(island, route.reversed())?.map(spot => spot.x) == [1300, 1300, 700]
  expect crossings(island, route[..1])?.size == 0
}
