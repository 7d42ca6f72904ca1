// What a run asks for, and the streams of random numbers that belong to it.
import ./fog { FogPercent }
import ./growth { MapSize }
import ./levels { Defaults, Level, Tactics }
import ./markers { MarkerCount }

pub type Seed = Int where it >= 0

pub data Recipe {
  seed: Seed,
  size: MapSize,
  markers: MarkerCount,
  fog: FogPercent,
  level: Level? = none,
}

// The defaults at a level, or with none.
pub fn Recipe.usual(seed: Seed, level: Level?) -> Recipe {
  Defaults { size, markers, fog } = levels.defaults(level)
  Recipe { seed, size, markers, fog, level }
}

pub fn Recipe.tactics(self) -> Tactics { levels.tactics(@level) }

// A recipe has one stream for each attempt at an island, numbered on from `first_stream`.
pub const max_attempts = 8

// Each option has digits of its own in a stream's number, above those that count the attempts.
const per_level = 1000
const per_fog = 10 * per_level
const per_marker = 100 * per_fog
const per_size = 100 * per_marker

// Each level, size, number of markers and fog has streams of its own, so that one sheet's key is no
// help with another. The usual options add nothing, so that their printed seeds still make their
// keys.
pub fn Recipe.first_stream(self) -> Int {
  for_level = if @level is some(level) { (Int(level) + 1) * per_level } else { 0 }
  if self == Recipe.usual(@seed, @level) { return for_level }
  for_level + @fog * per_fog + @markers * per_marker + @size * per_size
}

// No try at one recipe shares its random numbers with any try at another that has the same seed.
pub proof fn recipes_share_no_stream(a: Recipe, b: Recipe) {
  require a.seed == b.seed, a != b
  claim (a.first_stream() - b.first_stream()).abs() >= max_attempts
}
