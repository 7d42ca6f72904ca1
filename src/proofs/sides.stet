// Why a leg crosses the coast an odd number of times exactly when its ends are on opposite sides.
//
// The leg and the two lines that run east from its ends fence in a strip. A step of the coast goes
// into or out of that strip exactly when it crosses an odd number of those three fences. The coast
// ends where it began, so altogether it crosses them an even number of times.
part of sides

spec fn is_in_strip(leg: Segment, point: Point) -> Bool {
  (leg.from.y < point.y <= leg.to.y and leg.side_of(point) < 0)
    or (leg.to.y < point.y <= leg.from.y and leg.side_of(point) > 0)
}

spec fn fences_crossed(coast: Coast, leg: Segment, steps: Int) -> Int {
  shores_crossed(coast, leg, steps)
    + shores_east(coast, leg.from, steps)
    + shores_east(coast, leg.to, steps)
}

proof fn counts_balance(coast: Coast, leg: Segment, steps: Int) {
  require 0 < steps <= coast.points.size, never_grazes(coast, leg, steps)
  claim (fences_crossed(coast, leg, steps) % 2 == 1)
    == (is_in_strip(leg, coast.points[0]) != is_in_strip(leg, coast.step(steps - 1).to))
  decreases steps

  if steps > 1 { counts_balance(coast, leg, steps - 1) }
  step_balances(leg, coast.step(steps - 1))
}

proof fn crosses_nothing(coast: Coast, leg: Segment, steps: Int) {
  require 0 <= steps <= coast.points.size
  require every i in 0..steps { leg.has_box_apart_from(coast.step(i)) }
  claim shores_crossed(coast, leg, steps) == 0
  decreases steps

  if steps > 0 {
    crosses_nothing(coast, leg, steps - 1)

    spec step = coast.step(steps - 1)
    if leg.crosses(step) {
      spec whole = (step.side_of(leg.from) - step.side_of(leg.to)).abs()
      geometry.crossing_segments_share_a_point(leg, step)
      geometry.missing_segments_share_no_point(
        leg,
        step,
        step.side_of(leg.from).abs(),
        leg.side_of(step.from).abs(),
        whole,
      )
    }
  }
}

proof fn step_balances(leg: Segment, step: Segment) {
  require leg.crosses(step) or leg.misses(step)
  claim (leg.crosses(step) != (is_east_of(step, leg.from) != is_east_of(step, leg.to)))
    == (is_in_strip(leg, step.from) != is_in_strip(leg, step.to))

  spec sa = step.side_of(leg.from)
  spec sb = step.side_of(leg.to)
  spec sp = leg.side_of(step.from)
  spec sq = leg.side_of(step.to)

  // This is the only geometry in the proof. The rest is about signs.
  four_points_balance(leg, step)
  if not leg.crosses(step) and not leg.has_beside(step) and not step.has_beside(leg) {
    apart_means_in_line(leg.from.x, leg.to.x, step.from.x, step.to.x, sa, sb, sp, sq)
    apart_means_in_line(leg.from.y, leg.to.y, step.from.y, step.to.y, sa, sb, sp, sq)
  }

  signs_balance(leg.from.y, leg.to.y, step.from.y, step.to.y, sa, sb, sp, sq)
}

// From here on, the leg runs from a to b and the step from p to q. Those four names stand for one
// coordinate of each point, and sa, sb, sp and sq for each point's side of the other segment.
spec fn is_balanced(a: Int, b: Int, p: Int, q: Int, sa: Int, sb: Int, sp: Int, sq: Int) -> Bool {
  sb - sa + sq - sp == 0 and sb * a - sa * b + sq * p - sp * q == 0
}

proof fn four_points_balance(leg: Segment, step: Segment) {
  spec sa = step.side_of(leg.from)
  spec sb = step.side_of(leg.to)
  spec sp = leg.side_of(step.from)
  spec sq = leg.side_of(step.to)
  claim is_balanced(leg.from.x, leg.to.x, step.from.x, step.to.x, sa, sb, sp, sq)
  claim is_balanced(leg.from.y, leg.to.y, step.from.y, step.to.y, sa, sb, sp, sq)
}

spec fn product_sign(x: Int, y: Int) -> Int {
  if x == 0 or y == 0 { 0 } else if (x > 0) == (y > 0) { 1 } else { -1 }
}

// Three numbers with these signs could add up to 0.
spec fn can_cancel(x: Int, y: Int, z: Int) -> Bool {
  (x > 0 or y > 0 or z > 0) == (x < 0 or y < 0 or z < 0)
}

proof fn products_cancel(x1: Int, x2: Int, y1: Int, y2: Int, z1: Int, z2: Int) {
  require x1 * x2 + y1 * y2 + z1 * z2 == 0
  claim can_cancel(product_sign(x1, x2), product_sign(y1, y2), product_sign(z1, z2))
}

// The balance, measured from each of the four points in turn, with nothing left of it but signs.
proof fn signs_cancel(a: Int, b: Int, p: Int, q: Int, sa: Int, sb: Int, sp: Int, sq: Int) {
  require is_balanced(a, b, p, q, sa, sb, sp, sq)
  claim can_cancel(product_sign(-sa, b - a), product_sign(sq, p - a), product_sign(-sp, q - a))
  claim can_cancel(product_sign(sb, a - b), product_sign(sq, p - b), product_sign(-sp, q - b))
  claim can_cancel(product_sign(sb, a - p), product_sign(-sa, b - p), product_sign(-sp, q - p))
  claim can_cancel(product_sign(sb, a - q), product_sign(-sa, b - q), product_sign(sq, p - q))

  // These are for the first two claims, and the prover needs no help with the others.
  products_cancel(-sa, b - a, sq, p - a, -sp, q - a)
  products_cancel(sb, a - b, sq, p - b, -sp, q - b)
}

proof fn apart_means_in_line(a: Int, b: Int, p: Int, q: Int, sa: Int, sb: Int, sp: Int, sq: Int) {
  require is_balanced(a, b, p, q, sa, sb, sp, sq)
  require product_sign(sa, sb) <= 0, product_sign(sp, sq) <= 0
  claim if max(a, b) < min(p, q) or max(p, q) < min(a, b) {
    sa == 0 and sb == 0 and sp == 0 and sq == 0
  }

  signs_cancel(a, b, p, q, sa, sb, sp, sq)
}

proof fn signs_balance(a: Int, b: Int, p: Int, q: Int, sa: Int, sb: Int, sp: Int, sq: Int) {
  spec crosses = product_sign(sa, sb) < 0 and product_sign(sp, sq) < 0
  spec is_beside = product_sign(sa, sb) > 0 or product_sign(sp, sq) > 0

  require is_balanced(a, b, p, q, sa, sb, sp, sq)
  require crosses or is_beside or (sa == 0 and sb == 0 and sp == 0 and sq == 0)
  require if a == b and b == p { sp == 0 }

  spec east_of_a = (p <= a < q and sa > 0) or (q <= a < p and sa < 0)
  spec east_of_b = (p <= b < q and sb > 0) or (q <= b < p and sb < 0)
  spec has_p = (a < p <= b and sp < 0) or (b < p <= a and sp > 0)
  spec has_q = (a < q <= b and sq < 0) or (b < q <= a and sq > 0)
  claim (crosses != (east_of_a != east_of_b)) == (has_p != has_q)

  signs_cancel(a, b, p, q, sa, sb, sp, sq)
}
