import cli
import io
import ./fog { FogPercent }
import ./growth { MapSize }
import ./markers { MarkerCount }
import ./puzzle { Recipe, Seed }
import ./sheets

// Makes a puzzle with one winding coastline, and saves it in FOLDER as puzzle-SEED.svg, with its
// key as key-SEED.svg.
data Options {
  folder: cli.File,
  seed: Seed?,  // the same seed and options make the same puzzle, and it's random if left out
  size: MapSize = 36,  // about how many channels lie across the island
  markers: MarkerCount = 8,  // how many spots to ask about
  fog: FogPercent = 30,  // the percentage of the coast to hide
}

Options is cli.Cli { folder as "FOLDER" }

// Printing to a closed pipe ends the run, so once the options are read, nothing is printed until
// both sheets are saved.
claim before Console.print(_) {
  if cli.read<Options> returned _ {
    (any sheets.key_sheet returned sheet { was_saved(sheet) })
      and (any sheets.puzzle_sheet returned sheet { was_saved(sheet) })
  }
}

claim never uses Stdout except [Console.print, cli.read, cli.report]

spec fn was_saved(sheet: Str) -> Bool {
  any io.save(_, data) returned _ { data == sheet.bytes }
}

fn save(folder: Path, name: Str, sheet: Str) {
  path: Path = "{folder}/{name}"
  io.save(path, sheet)
  Console.print("{path}")
}

fn main() -> u8 {
  options = cli.read<Options>("ashore") catch e { return cli.report(e) }
  seed = options.seed else Random.below(1_000_000)
  recipe = Recipe { seed, size: options.size, markers: options.markers, fog: options.fog }
  made = puzzle.make(recipe) catch problem { return io.report(1, "ashore: {problem.message}") }

  folder = options.folder.path()
  {
    io.make_folders(folder)

    // Runs take turns, or one's puzzle could end up beside another's key.
    _lock = io.lock("{folder}/")

    // An older puzzle for this seed may have had other options, so it can't stay beside the new
    // key.
    io.remove("{folder}/puzzle-{seed}.svg")
    save(folder, "key-{seed}.svg", sheets.key_sheet(made))
    save(folder, "puzzle-{seed}.svg", sheets.puzzle_sheet(made))
  } catch e {
    return io.report(3, "ashore: {e}")
  }

  0
}
