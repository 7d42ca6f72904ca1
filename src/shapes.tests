// Hand-made curves for tests.
import math { tau }
import ./coast { Coast }
import ./geometry { Coordinate, Point }

fn nearest(value: F64) -> Coordinate {
  value.round().to_int(0, 30_000) else panic("the shape is off the map")
}

// Walks a curve that closes as its parameter goes from 0 to tau, in steps of about 12.
pub fn outline(position: fn(F64) -> (F64, F64)) -> List<Point> {
  var points = List<Point>()
  for i in 0..20_000 {
    (x, y) = position(tau * F64(i) / 20_000.0)
    point = Point { x: nearest(x), y: nearest(y) }
    if points.last() is some(last)
        and (point.is_within(12, last) or i > 10_000 and point.is_within(6, points[0])) {
      continue
    }

    points.push(point)
  }

  points
}

pub fn circle(radius: F64) -> List<Point> {
  outline(t => (1000.0 + radius * t.cos(), 1000.0 + radius * t.sin()))
}

// Two lobes, joined by a waist of this width. If that's negative, the shores cross there.
pub fn peanut(waist: F64) -> List<Point> {
  outline(t => {
    half_height = waist / 2.0 + 500.0 * t.cos() * t.cos()
    (1000.0 + 600.0 * t.cos(), 1000.0 + half_height * t.sin())
  })
}

pub fn valid(take points: List<Point>) -> Coast { Coast.of(points) else panic("not a valid coast") }
