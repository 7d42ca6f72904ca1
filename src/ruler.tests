import math { tau }
import ./shapes { circle, on_map }

const spot = Point { x: 1000, y: 1000 }
const ship = Point { x: 130, y: 1870 }

// Sixteen puffs around the spot, each of which overlaps the next.
fn ring(turn: F64) -> List<Puff> {
  List.filled_by(16, i => {
    angle = turn + tau * F64(i) / 16.0
    Puff {
      center: Point.nearest(1000.0 + 400.0 * angle.cos(), 1000.0 + 400.0 * angle.sin()),
      radius: 110,
    }
  })
}

test "a ring of fog blocks every line, and a slit in it is found at any angle" {
  turn = tau * F64(each(0..90)) / 90.0
  all = goals(on_map(circle(300.0), ship))
  expect clear_lines(spot, all, ring(turn)).is_empty()

  // These two puffs only just fail to meet.
  var slit = ring(turn)
  for edit puff in slit[..2] { puff.radius = 77 }
  expect not clear_lines(spot, all, slit).is_empty()
}

test "fog that's behind the ship, or beyond the frame, blocks no line to it" {
  behind = [Puff { center: Point { x: 0, y: 2300 }, radius: 290 }]
  all = goals(on_map(circle(300.0), ship))
  for sides in [all[..4], all[4..]] {
    expect clear_lines(spot, sides, behind) == clear_lines(spot, sides, [])
  }
}
