// Curves and islands for tests.
import math { tau }
import random
import ./chart { Chart }
import ./coast { Coast }
import ./geometry { Point }
import ./growth { MapSize }
import ./island { Island }

// Walks a curve that closes as its parameter goes from 0 to tau, in even steps of about 12.
pub fn outline(position: fn(F64) -> (F64, F64)) -> List<Point> {
  samples = List.filled_by(20_001, i => position(tau * F64(i) / 20_000.0))
  var walked: List<F64> = [0.0]
  for i in 1..samples.size {
    walked.push(
      walked[i - 1] + (samples[i].0 - samples[i - 1].0).hypot(samples[i].1 - samples[i - 1].1)
    )
  }

  length = walked[samples.size - 1]
  count = (length / 12.0).round().to_int() else panic("the shape has no length")
  List.filled_by(count, i => {
    (x, y) = samples[walked.partition_point(far => far < length * F64(i) / F64(count))]
    Point.nearest(x, y)
  })
}

pub fn circle(radius: F64) -> List<Point> {
  outline(t => (1000.0 + radius * t.cos(), 1000.0 + radius * t.sin()))
}

// Two lobes, joined by a waist of this width. If that's negative, the shores cross there.
pub fn peanut(waist: F64) -> List<Point> {
  outline(t => {
    half_height = waist / 2.0 + 500.0 * t.cos() * t.cos()
    (1000.0 + 600.0 * t.cos(), 1000.0 + half_height * t.sin())
  })
}

pub fn valid(take points: List<Point>) -> Coast { Coast.of(points) else panic("not a valid coast") }

const corner = Point { x: 100, y: 100 }

// Puts a hand-made curve on a map that's 2000 wide.
pub fn on_map(take points: List<Point>, ship: Point = corner) -> Island {
  Island { shore: valid(points), width: 2000, ship, ship_radius: 100 }
}

// Grows an island, and charts it.
pub fn grown(size: MapSize, edit rng: random.Rng, ship: Point = corner) -> (Island, Chart) {
  shore = growth.grow(size, edit rng) else panic("no coast")
  island = Island { shore, width: growth.map_width(size), ship, ship_radius: 100 }
  chart = Chart.new(island)
  (island, chart)
}
