// Tells the fog where it's needed: across the ways and the lines that make a marker too easy.
import random
import ./fog { Puff }
import ./geometry { Point, Segment }
import ./island { Island }
import ./levels { Tactics }
import ./ruler
import ./ways

// If this many banks in a row can't settle, a shortcut is likely the only way to its marker.
const max_misses = 40

const points_per_line = 50

// The ways are blocked first, while the routes still have other ways to go, and then the lines from
// each marker in turn. More fog never opens a shortcut, so what's done isn't looked at again.
pub type Shortcuts {
  spots: List<Point>,
  goals: List<Segment>,
  fewest: Int,                   // This is 0 once the ways are blocked.
  exposed: List<Point>,          // These spots may still have a clear line.
  open: List<List<Point>> = [],  // Each has points all along a shortcut.
  misses: Int = 0,
}

pub fn Shortcuts.new(island: Island, puffs: [Puff], spots: [Point], tactics: Tactics) -> Shortcuts {
  var shortcuts = Shortcuts {
    spots,
    goals: ruler.goals(island),
    fewest: tactics.fewest,
    exposed: if tactics.bars_ruler { spots } else { [] },
  }

  shortcuts.update(island, puffs)
  shortcuts
}

pub fn Shortcuts.are_blocked(self) -> Bool { @open.is_empty() }

// Looks again, now that there's more fog.
pub fn Shortcuts.update(edit self, island: Island, puffs: [Puff]) {
  @misses = 0
  @open = ways.shortcuts(island, puffs, @spots, @fewest)
  if @open.is_empty() { @fewest = 0 }

  while @open.is_empty() and @exposed.last() is some(spot) {
    @open = ruler.clear_lines(spot, @goals, puffs).map(line => {
      List.filled_by(points_per_line, i => line.point_at(F64(i) / F64(points_per_line)))
    })

    if @open.is_empty() { _ = @exposed.pop() }
  }
}

// Where a bank of fog starts, and the usual radius of its clouds.
pub data Aim { start: Point, cloud_radius: F64 }

// Aims a bank at a shortcut. It starts on the coast, so that it isn't a fence in the open sea.
// Returns none if the shortcuts are all blocked, or it's time to give up.
pub fn Shortcuts.aim(edit self, in_sight: [Point], full_radius: F64, edit rng: random.Rng) -> Aim? {
  if @open.is_empty() or @misses == max_misses { return none }

  // A small cloud, or the rim of one, can block a shortcut and leave room for a route beside it.
  cloud_radius = full_radius * max(1.0 - 0.05 * F64(@misses), 0.5)
  reach = (1.1 * cloud_radius).to_int() else panic("a cloud has a size")
  @misses += 1

  shortcut = @open[rng.below(@open.size)]
  for point in rng.sample(shortcut, shortcut.size) {
    start = rng.choice(in_sight.filter(each => each.is_within(reach, point))) else continue
    return Aim { start, cloud_radius }
  }

  none
}
