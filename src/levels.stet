// How hard a sheet is.
import ./chart { Counts }
import ./fog { FogPercent }
import ./growth { MapSize }
import ./markers { MarkerCount }

// Each count on the key is from `least` to `most`, and no way to a marker crosses fewer shores than
// `fewest`. With `bars_ruler`, no straight line from one is clear. The last three are defaults.
pub table Level | least: Int | most: Int | fewest: Int | bars_ruler: Bool | size: MapSize
    | markers: MarkerCount | fog: FogPercent {
  easy   | 2 | 7  | 0 | false | 20 | 4 | 15
  medium | 2 | 11 | 2 | false | 36 | 8 | 35
  hard   | 4 | 15 | 4 | true  | 36 | 6 | 50
}

pub fn Level.counts(self) -> Counts { Counts { least: @least, most: @most } }
