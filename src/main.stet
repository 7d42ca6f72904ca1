import cli
import io
import random
import ./growth { MapSize }
import ./sheets

type Seed = Int where it >= 0

// Makes a puzzle with one winding coastline, and saves it in FOLDER as puzzle-SEED.svg, with its
// key as key-SEED.svg.
data Options {
  folder: cli.File,
  seed: Seed?,         // the same seed and options make the same puzzle (random if left out)
  size: MapSize = 36,  // about how many channels lie across the island
}

Options is cli.Cli { folder as "FOLDER" }

fn save(folder: Path, name: Str, sheet: Str) {
  path: Path = "{folder}/{name}"
  io.save(path, sheet)
  Console.print("{path}")
}

fn main() -> u8 {
  options = cli.read<Options>("ashore") catch e { return cli.report(e) }
  seed = options.seed else Random.below(1_000_000)
  var rng = random.new(seed)
  shore = growth.grow(options.size, edit rng) else return io.report(1, "ashore: try another seed")
  width = growth.map_width(options.size)

  folder = options.folder.path()
  {
    io.make_folders(folder)
    save(folder, "key-{seed}.svg", sheets.key_sheet(shore, width))
    save(folder, "puzzle-{seed}.svg", sheets.puzzle_sheet(shore, width))
  } catch e {
    return io.report(3, "ashore: {e}")
  }

  0
}
