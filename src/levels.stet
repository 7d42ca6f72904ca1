// How hard a sheet is.
import ./chart { Counts }
import ./fog { FogPercent }
import ./growth { MapSize }
import ./markers { MarkerCount }

// Each count on the key is from `least` to `most`, and no way to a marker crosses fewer shores than
// `fewest`. The last three columns are defaults.
pub table Level | least: Int | most: Int | fewest: Int | size: MapSize | markers: MarkerCount
    | fog: FogPercent {
  easy   | 2 | 7  | 0 | 20 | 4 | 15
  medium | 2 | 11 | 2 | 36 | 8 | 35
}

pub fn Level.counts(self) -> Counts { Counts { least: @least, most: @most } }
