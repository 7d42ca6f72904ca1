import ./shapes { circle, peanut }

test "a smooth curve with wide gaps is a coast" {
  expect Coast.of(each(circle(300.0), peanut(64.0))) is not none
}

test "a curve that narrows, touches itself or crosses itself is refused" {
  points = peanut(each(56.0, 0.0, -80.0))
  expect every i in 0..points.size { is_smooth_at(points, i) }
  expect Coast.of(points) is none
}

test "a curve that doesn't close is refused" {
  points = circle(300.0)
  expect Coast.of(copy points[3..]) is none
}

test "a curve that goes around twice is refused" {
  expect Coast.of(circle(300.0) + circle(300.0)) is none
}

test "a corner, a repeated point and too few points are refused" {
  square: List<Point> = [
    Point { x: 0, y: 0 },
    Point { x: 9, y: 0 },
    Point { x: 9, y: 9 },
    Point { x: 0, y: 9 },
  ]
  expect Coast.of(copy square[..each(0..=4)]) is none

  points = circle(300.0)
  expect Coast.of(points + [points[0]]) is none
}
