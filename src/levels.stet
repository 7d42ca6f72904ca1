// How hard a sheet is.
import ./chart { Counts }
import ./fog { FogPercent }
import ./growth { MapSize }
import ./markers { MarkerCount }

// Each count on the key is from `least` to `most`. The last three columns are defaults.
pub table Level | least: Int | most: Int | size: MapSize | markers: MarkerCount | fog: FogPercent {
  easy          | 2          | 7         | 20            | 4                    | 15
}

pub fn Level.counts(self) -> Counts { Counts { least: @least, most: @most } }
