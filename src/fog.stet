// Rolls banks of fog over the map, a cloud at a time, and leaves out any cloud that would cut a
// marker off from the ship.
part proofs/fog

import graph
import math { tau }
import random
import ./chart { Chart, from_ship }
import ./coast { Coast }
import ./geometry { Point, Segment, square }
import ./island { Island }
import ./levels { Tactics }
import ./shortcuts { Shortcuts }

// The share of the coast to hide. Beyond this, the routes and markers often need all that's left.
pub type FogPercent = Int where 0 <= it <= 60

// A route stays this far from the fog, so that a reader sees some shore on both sides of it.
pub const route_clearance = 55
const marker_clearance = 110

const clouds_per_bank = 4
const max_banks = 600

// A bank across a shortcut is short, or it would close the harder ways too.
const clouds_per_aimed_bank = 2

// The fog is made of overlapping discs.
pub data Puff { center: Point, radius: Radius }
type Radius = Int where 1 <= it <= 5000

pub fn Puff.covers(self, point: Point) -> Bool { point.is_within(@radius, @center) }

pub spec fn is_hidden(point: Point, puffs: [Puff]) -> Bool {
  any puff in puffs {
    square(point.x - puff.center.x) + square(point.y - puff.center.y) < square(puff.radius)
  }
}

// At least this percentage of the coast's points are inside a puff.
pub spec fn hides(puffs: [Puff], percent: Int, shore: Coast) -> Bool {
  100 * shore.points.count(point => is_hidden(point, puffs)) >= percent * shore.points.size
}

// Returns fog that hides at least `percent` of the coast, and closes the links that it covers.
// Returns none if it can't hide that much. The first banks go across any shortcuts, but the fog may
// run out before they do. `markers` are the numbers of waypoints.
pub fn roll_in(
  island: Island,
  edit chart: Chart,
  markers: [Int],
  percent: FogPercent,
  tactics: Tactics,
  edit rng: random.Rng,
) -> List<Puff>? {
  claim if result is some(puffs) { hides(puffs, percent, island.shore) }

  (shore, spots) = (island.shore, chart.spots_of(markers))
  var paths = try paths_to(chart, markers, tactics)
  var cover = Cover.new(shore)
  var shortcuts = Shortcuts.new(island, cover.puffs, spots, tactics)

  for number in 0..max_banks {
    var bank = try next_bank(island, edit shortcuts, spots.get(number), cover.in_sight, edit rng)
    puffs_before = cover.puffs.size
    for _ in 0..bank.cloud_count() {
      if cover.has_reached(percent) { return cover.puffs }

      cloud = bank.cloud(island.width, edit rng)
      if tactics.bars_slits and leaves_slit(cloud, cover.puffs, shore) { break }
      if covers_landmark(cloud, island, spots) { break }
      if not settle(cloud, edit chart, markers, tactics, edit paths) { break }
      cover.add(cloud)
      bank.drift(edit rng)
    }

    if bank.is_aimed and cover.puffs.size > puffs_before { shortcuts.update(island, cover.puffs) }
  }

  none
}

// The fog so far, and the points of the coast that it leaves in sight.
type Cover { shore: read Coast, puffs: List<Puff>, in_sight: List<Point> }
  claim @in_sight == unhidden(@shore.points, @puffs)

fn Cover.new(shore: Coast) -> Cover { Cover { shore, puffs: [], in_sight: shore.points } }

fn Cover.add(edit self, cloud: [Puff]) {
  proof clouds_add_up(@shore.points, @puffs, cloud)
  drop_hidden(edit @in_sight, cloud)
  @puffs.extend(cloud)
}

fn drop_hidden(edit points: List<Point>, cloud: [Puff]) {
  claim points == unhidden(old points, cloud)

  points.retain(point => not cloud.any(puff => puff.covers(point)))
}

fn Cover.has_reached(self, percent: FogPercent) -> Bool {
  claim if result { hides(@puffs, percent, @shore) }

  proof the_rest_is_hidden(@shore.points, @puffs)
  @in_sight.size <= @shore.points.size * (100 - percent) / 100
}

// A row of clouds, whose next one is at (x, y). One that's aimed lies across a shortcut.
type Bank { x: F64, y: F64, heading: F64, cloud_radius: F64, is_aimed: Bool }

// The first banks lie across the shortcuts, or the straight line from the ship to a `marker`. The
// rest start anywhere on the coast that's in sight.
fn next_bank(
  island: Island,
  edit shortcuts: Shortcuts,
  marker: Point?,
  in_sight: [Point],
  edit rng: random.Rng,
) -> Bank? {
  full_radius = F64(island.width) / 40.0 + 40.0
  aim = shortcuts.aim(in_sight, full_radius, edit rng)
  start = if aim is some(aimed) {
    aimed.start
  } else if marker is some(spot) {
    Segment { from: island.ship, to: spot }.point_at(0.3 + 0.5 * rng.float())
  } else {
    try rng.choice(in_sight)
  }

  Bank {
    x: F64(start.x),
    y: F64(start.y),
    heading: tau * rng.float(),
    cloud_radius: aim?.cloud_radius else full_radius,
    is_aimed: aim is not none,
  }
}

fn Bank.cloud_count(self) -> Int {
  if @is_aimed { clouds_per_aimed_bank } else { clouds_per_bank }
}

fn Bank.cloud(self, width: Int, edit rng: random.Rng) -> List<Puff> {
  cloud_at(@x, @y, @cloud_radius * (0.75 + 0.4 * rng.float()), width, edit rng)
}

// Moves on to where the next cloud goes, and veers a little.
fn Bank.drift(edit self, edit rng: random.Rng) {
  @heading += rng.float() - 0.5
  @x += 1.5 * @cloud_radius * @heading.cos()
  @y += 1.5 * @cloud_radius * @heading.sin()
}

// One large puff, with smaller ones around its edge. Any that would be off the map are left out.
fn cloud_at(x: F64, y: F64, radius: F64, width: Int, edit rng: random.Rng) -> List<Puff> {
  var discs: List<(F64, F64, F64)> = [(x, y, radius)]
  for i in 0..7 {
    angle = tau * (F64(i) + 0.5 * rng.float()) / 7.0
    (dx, dy) = (0.85 * radius * angle.cos(), 0.75 * radius * angle.sin())
    discs.push((x + dx, y + dy, radius * (0.4 + 0.25 * rng.float())))
  }

  discs.retain(disc => 0.0 <= min(disc.0, disc.1) and max(disc.0, disc.1) <= F64(width))
  discs.map(disc => Puff {
    center: Point.nearest(disc.0, disc.1),
    radius: disc.2.to_int(1, 5000) else panic("a puff is much smaller than its map"),
  })
}

// The puzzle leaves out a step that has both ends under the fog. Returns true if the cloud would
// put such a step across a gap between two puffs, where a way could cross it without counting it.
fn leaves_slit(cloud: [Puff], puffs: [Puff], shore: Coast) -> Bool {
  middle = cloud.first()?.center else return false
  var reach = 0
  for puff in cloud {
    reach =
      max(reach, puff.center.squared_distance(middle).isqrt() + 1 + puff.radius + coast.max_step)
  }

  // Only the steps that begin within that reach can have an end under the cloud.
  nearby = puffs.filter(puff => middle.is_within(reach + coast.max_step + puff.radius, puff.center))
    + cloud
  any i in 0..shore.points.size {
    shore.points[i].is_within(reach, middle) and spans_slit(shore.step(i), nearby)
  }
}

fn spans_slit(step: Segment, puffs: [Puff]) -> Bool {
  first = puffs.filter(puff => puff.covers(step.from))
  second = puffs.filter(puff => puff.covers(step.to))
  not first.is_empty()
    and not second.is_empty()
    and not first.any(a => second.any(b => a.overlaps(b)))
}

fn Puff.overlaps(self, other: Puff) -> Bool {
  @center.is_within(@radius + other.radius, other.center)
}

// Returns true if the cloud would come too near to the ship, or to a marker at one of these spots.
fn covers_landmark(cloud: [Puff], island: Island, spots: [Point]) -> Bool {
  cloud.any(puff => {
    puff.center.is_within(puff.radius + island.ship_radius + route_clearance, island.ship)
      or spots.any(spot => puff.center.is_within(puff.radius + marker_clearance, spot))
  })
}

// Closes the links under the cloud, and finds new paths if it has to. If the cloud would cut a
// marker off, this changes nothing and returns false.
fn settle(
  cloud: [Puff],
  edit chart: Chart,
  markers: [Int],
  tactics: Tactics,
  edit paths: List<graph.ShortestPath>,
) -> Bool {
  var closed = List<Int>()
  for puff in cloud {
    closed.append(chart.close_around(puff.center, puff.radius + route_clearance))
  }

  if paths.all(path => chart.is_open(path)) { return true }

  paths = paths_to(chart, markers, tactics) else {
    chart.reopen(closed)
    return false
  }

  true
}

// Returns none unless each marker has an open path whose count isn't too high.
fn paths_to(chart: Chart, markers: [Int], tactics: Tactics) -> List<graph.ShortestPath>? {
  found = chart.search(from_ship, markers, tactics.crossing_toll)
  var paths = markers.filter_map(marker => found.path(marker))
  if tactics.counts?.most is some(most) {
    paths.retain(path => chart.crossings_along(path) <= most)
  }

  if paths.size == markers.size { paths } else { none }
}
