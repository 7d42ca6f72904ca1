// All that a level changes in making a puzzle: what it promises, the options' defaults, and how the
// search goes about it. Elsewhere, a level only picks the random streams, and is printed by name.
import ./chart { Counts }
import ./fog { FogPercent }
import ./growth { MapSize }
import ./markers { MarkerCount }
import ./search { Problem }

// Each count on the key is from `least` to `most`, and no way to a marker crosses fewer shores than
// `fewest`. With `bars_ruler`, no straight line from one is clear.
pub table Level | least: Int | most: Int | fewest: Int | bars_ruler: Bool {
  easy          | 2          | 7         | 0           | false
  medium        | 2          | 11        | 2           | false
  hard          | 4          | 15        | 4           | true
}

pub fn Level.counts(self) -> Counts { Counts { least: @least, most: @most } }

pub data Defaults { size: MapSize, markers: MarkerCount, fog: FogPercent }

pub table defaults(level: Level?) -> Defaults {
  none          => Defaults { size: 36, markers: 8, fog: 30 }
  some(:easy)   => Defaults { size: 20, markers: 4, fog: 15 }
  some(:medium) => Defaults { size: 36, markers: 8, fog: 35 }
  some(:hard)   => Defaults { size: 36, markers: 6, fog: 50 }
}

// How far from the map's middle a set of markers may be.
pub type Reach = anywhere | within(steps: Int)

// The map's width, in the steps of a reach.
pub const steps_across = 28

// It takes less fog to hide markers that are close together, so each set is nearer to the middle.
const closing_in: List<Reach> = [8, 7, 6, 5, 4, 3, 2].map(steps => Reach.within(steps))

// This is more than any path is long, so a search that charges it finds the fewest crossings.
const prohibitive_toll = 10_000_000

// The steps of the search read these, so that none has to ask whether there's a level.
pub data Tactics {
  reaches: List<Reach>,     // An island gets one set of markers for each.
  tosses_by_letter: Bool,   // No letter may lean to one side.
  fewest: Int,              // The fog has to block the ways that cross fewer shores.
  bars_ruler: Bool,         // It has to block the straight lines from each marker.
  bars_slits: Bool,         // It may leave no slit across a step that the puzzle leaves out.
  crossing_toll: Int,       // What a shore costs on the paths that the fog keeps open.
  counts: Counts?,          // How many shores a route may cross.
  without_routes: Problem,  // What's wrong if no routes can be planned.
}

pub const plain = Tactics {
  reaches: [:anywhere],
  tosses_by_letter: false,
  fewest: 0,
  bars_ruler: false,
  bars_slits: false,
  crossing_toll: 0,
  counts: none,
  without_routes: :tangled,
}

pub fn tactics(wanted: Level?) -> Tactics {
  level = wanted else return plain
  Tactics {
    // The outermost spots are seldom worth a try, if every line from them has to be blocked.
    reaches: if level.bars_ruler { closing_in } else { [Reach.anywhere][..] + closing_in },
    tosses_by_letter: true,
    fewest: level.fewest,
    bars_ruler: level.bars_ruler,
    bars_slits: true,
    crossing_toll: prohibitive_toll,
    counts: level.counts(),
    without_routes: :miscounted,
  }
}
