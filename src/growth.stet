// Grows a coast the way that a brain coral folds. A small ring of beads lies in a pen that slowly
// swells. The beads push each other away, new ones are added wherever they aren't crowded, and so
// the ring buckles to fill whatever room there is.
import math { tau }
import random
import vectors { Vec2, vec2 }
import ./coast { Coast, channel_width }
import ./geometry { Point }
import ./grid { Grid }

// About how many channels of land and sea lie across the island.
pub type MapSize = Int where 12 <= it <= 200

// The room between the pen and the edge of the map. The pen is soft, so the coast uses some of it.
const sea_margin = 220
const min_open_sea = 40

// The numbers below were tuned together, by eye, to give even channels and round headlands.
const first_radius = 200.0
const swell_per_round = 1.002
const settling_rounds = 80
const smoothing_rounds = 12
const step_length = 13.0

// The ring gains beads where the pressure on it is less than this, and loses them where it's more.
const resting_pressure = 11.0
const growth_rate = 0.02

const bead_gap = 33.0
const link_strength = 0.15
const bend_strength = 0.07
const push_reach = 125
const push_strength = 14.0
const pen_strength = 0.03
const jitter = 2.0

// No force moves a bead further than this in a round, so it can't jump over another part of the
// ring.
const max_move = 10.0

type Bead = Vec2<F64>

// The map is a square of this width, with the island in its middle.
pub fn map_width(size: MapSize) -> Int { size * channel_width + 2 * sea_margin }

// Returns none if the curve that grew isn't fit for a puzzle, or doesn't fit on the map.
pub fn grow(size: MapSize, edit rng: random.Rng) -> Coast? {
  var beads = evenly_spaced(folded_ring(F64(size * channel_width) / 2.0, edit rng))
  for _ in 0..smoothing_rounds { beads = smoothed(beads) }

  middle = F64(map_width(size)) / 2.0
  if extent(beads) > middle - F64(min_open_sea) { return none }
  Coast.of(nearest_points(evenly_spaced(beads), middle))
}

fn folded_ring(full_radius: F64, edit rng: random.Rng) -> List<Bead> {
  var pen = Pen.new(edit rng)
  var beads = List.filled_by(24, i => direction(tau * F64(i) / 24.0) * (first_radius * 0.7))
  while pen.radius < full_radius {
    pen.radius *= swell_per_round
    for edit bead in beads {
      bead = bead * swell_per_round + vec2(rng.float() - 0.5, rng.float() - 0.5) * (2.0 * jitter)
    }

    forces = forces_on(beads, pen)
    beads = regrown(moved(beads, forces), forces, edit rng)
  }

  for _ in 0..settling_rounds { beads = moved(beads, forces_on(beads, pen)) }
  beads
}

fn direction(angle: F64) -> Bead { vec2(angle.cos(), angle.sin()) }

// How far the beads reach from the middle, along either axis.
fn extent(beads: [Bead]) -> F64 {
  var furthest = 0.0
  for bead in beads { furthest = max(furthest, bead.max_abs_component()) }
  furthest
}

// Beads are measured from the island's middle, and points from the map's corner.
fn nearest_points(beads: [Bead], middle: F64) -> List<Point> {
  beads.map(bead => Point.nearest(bead.x + middle, bead.y + middle))
}

// A rounded square with a wavy edge, which gives the island its outline.
type Pen { radius: F64, wave_phases: List<F64> }

fn Pen.new(edit rng: random.Rng) -> Pen {
  Pen { radius: first_radius, wave_phases: List.filled_by(4, _ => tau * rng.float()) }
}

// The force that brings a bead back into the pen.
fn Pen.pull(self, bead: Bead) -> Bead {
  reach = (bead.x.powi(4) + bead.y.powi(4)).sqrt().sqrt()
  if reach < 0.8 * @radius { return Vec2.zero() }

  angle = bead.y.atan2(bead.x)
  var edge = 1.0
  for i, phase in @wave_phases {
    edge -= 0.02 * (1.0 + (F64(2 * i + 3) * angle + phase).sin())
  }

  outward = vec2(bead.x.powi(3), bead.y.powi(3)).normalize_or_zero()
  outward * (-pen_strength * max(reach - edge * @radius, 0.0))
}

// Pushes from opposite sides cancel out in the total, but add up in the pressure.
type Force { total: Bead, pressure: F64 }

fn forces_on(beads: [Bead], pen: Pen) -> List<Force> {
  spots = nearest_points(beads, extent(beads))
  grid = Grid.of(spots)

  List.filled_by(beads.size, i => {
    pull = pen.pull(beads[i])
    var force = Force { total: pull + ring_force(beads, i), pressure: pull.length() }
    grid.each_near(spots[i], spots[i], push_reach, other => {
      away = beads[i] - beads[other]
      apart = (other - i).abs()
      if away.length_squared() < F64(push_reach * push_reach)
          and min(apart, beads.size - apart) > 2 {
        closeness = 1.0 - away.length() / F64(push_reach)
        push = push_strength * closeness * closeness
        force.total = force.total + away.normalize_or_zero() * push
        force.pressure += push
      }
    })

    force
  })
}

fn moved(beads: [Bead], forces: [Force]) -> List<Bead> {
  List.filled_by(beads.size, i => {
    beads[i] + forces[i].total * (max_move / max(forces[i].total.length(), max_move))
  })
}

// The ring is like a springy wire, which keeps its length and resists bending.
fn ring_force(beads: [Bead], i: Int) -> Bead {
  var force = Vec2.zero<F64>()
  for way in [-1, 1] {
    near = beads[(i + way + beads.size) % beads.size] - beads[i]
    far = beads[(i + 2 * way + beads.size) % beads.size] - beads[i]
    stretch = near - near.normalize_or_zero() * bead_gap
    force = force + stretch * link_strength + (near * 4.0 - far) * bend_strength
  }

  force
}

// Adds beads where there's room, and drops some where they crowd, so that the channels stay even.
fn regrown(beads: [Bead], forces: [Force], edit rng: random.Rng) -> List<Bead> {
  var ring = List<Bead>()
  for i, bead in beads {
    room = 1.0 - forces[i].pressure / resting_pressure
    is_chosen = rng.chance(growth_rate * room.abs())
    if room > 0.0 or not is_chosen { ring.push(bead) }
    if room > 0.0 and is_chosen { ring.push(bead.mix(beads[(i + 1) % beads.size], 0.5)) }
  }

  ring
}

// Moves each bead halfway to the middle of its neighbors.
fn smoothed(beads: [Bead]) -> List<Bead> {
  List.filled_by(beads.size, i => {
    before = beads[(i + beads.size - 1) % beads.size]
    beads[i].mix(before.mix(beads[(i + 1) % beads.size], 0.5), 0.5)
  })
}

// Walks around the ring in equal steps, as near to `step_length` as will bring it back to its
// start.
fn evenly_spaced(beads: [Bead]) -> List<Bead> {
  var walked: List<F64> = [0.0]
  for i, bead in beads {
    walked.push(walked[i] + (beads[(i + 1) % beads.size] - bead).length())
  }

  length = walked[beads.size]
  count = (length / step_length).ceil().to_int() else panic("the ring has no length")
  List.filled_by(count, step => {
    goal = length * F64(step) / F64(count)
    i = walked.partition_point(far => far <= goal) - 1
    beads[i].mix(beads[(i + 1) % beads.size], (goal - walked[i]) / (walked[i + 1] - walked[i]))
  })
}
