// The algebra behind the lemmas that end geometry.stet.
part of geometry

proof fn mix_lies_between(first: Int, second: Int, part: Int, whole: Int) {
  require 0 <= part <= whole
  claim min(first, second) * whole <= first * (whole - part) + second * part
  claim first * (whole - part) + second * part <= max(first, second) * whole
}

proof fn mixes_keep_their_order(a1: Int, a2: Int, b1: Int, b2: Int, s: Int, t: Int, whole: Int) {
  require whole > 0, 0 <= s <= whole, 0 <= t <= whole
  claim if max(a1, a2) < min(b1, b2) { a1 * (whole - s) + a2 * s < b1 * (whole - t) + b2 * t }
}

proof fn boxes_apart_share_no_point(a: Segment, b: Segment, s: Int, t: Int, whole: Int) {
  require a.has_box_apart_from(b), whole > 0, 0 <= s <= whole, 0 <= t <= whole
  claim not is_same_point(a, b, s, t, whole)

  // Either box may come first, along either axis. The prover needs no help with the fourth case.
  mixes_keep_their_order(a.from.x, a.to.x, b.from.x, b.to.x, s, t, whole)
  mixes_keep_their_order(b.from.x, b.to.x, a.from.x, a.to.x, t, s, whole)
  mixes_keep_their_order(a.from.y, a.to.y, b.from.y, b.to.y, s, t, whole)
}

proof fn line_never_reaches_what_is_beside_it(a: Segment, b: Segment, s: Int, t: Int, whole: Int) {
  require a.has_beside(b), whole > 0, 0 <= t <= whole
  claim not is_same_point(a, b, s, t, whole)

  mix_lies_between(a.side_of(b.from), a.side_of(b.to), t, whole)
}

// In these two, u runs along a segment from its start, and v runs from there to the center.
proof fn nearest_at_start(ux: Int, uy: Int, vx: Int, vy: Int, part: Int, whole: Int, least: Int) {
  require part >= 0, whole > 0, ux * vx + uy * vy <= 0, vx * vx + vy * vy >= least
  claim square(ux * part - vx * whole) + square(uy * part - vy * whole) >= least * square(whole)
}

proof fn nearest_in_middle(ux: Int, uy: Int, vx: Int, vy: Int, part: Int, whole: Int, least: Int) {
  spec length = ux * ux + uy * uy
  spec across = ux * vy - uy * vx
  spec reach = square(ux * part - vx * whole) + square(uy * part - vy * whole)

  require length > 0, square(across) >= least * length

  claim reach >= least * square(whole)

  spec along = length * part - (ux * vx + uy * vy) * whole
  prove reach * length == square(along) + square(across) * square(whole)
  mul_monotonic(least * length, square(across), square(whole))
  prove square(along) >= 0
  prove reach * length >= least * square(whole) * length
}
