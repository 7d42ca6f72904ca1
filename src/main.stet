import cli
import io
import ./fog { FogPercent }
import ./growth { MapSize }
import ./markers { MarkerCount }
import ./puzzle { Puzzle, Recipe, Seed }
import ./sheets

// Makes a puzzle with one winding coastline, and saves it in FOLDER as puzzle-SEED.svg, with its
// key as key-SEED.svg.
data Options {
  folder: cli.File,
  seed: Seed?,  // the same seed and options make the same puzzle, and it's random if left out
  size: MapSize = 36,  // about how many channels lie across the island
  markers: MarkerCount = 8,  // how many spots to ask about
  fog: FogPercent = 30,  // the percentage of the coast to hide
}

Options is cli.Cli { folder as "FOLDER" }

// Printing to a closed pipe ends the run, so once the options are read, nothing is printed until
// both sheets are saved.
claim before Console.print(_) {
  if cli.read<Options> returned _ {
    (any sheets.key_sheet returned sheet { was_saved(sheet) })
      and (any sheets.puzzle_sheet returned sheet { was_saved(sheet) })
  }
}

claim never uses Stdout except [Console.print, cli.read, cli.report]

spec fn was_saved(sheet: Str) -> Bool {
  any io.save(_, data) returned _ { data == sheet.bytes }
}

// A run with no seed never replaces or removes a file.
claim before io.save(_, _) { was_given_a_seed() }
claim before io.remove(_) { was_given_a_seed() }

claim never uses files except [
  files.read,
  io.make_folders,
  io.lock,
  io.save_new,
  io.save,
  io.remove,
]

spec fn was_given_a_seed() -> Bool {
  any cli.read<Options> returned options { options.seed is not none }
}

fn key_path(folder: Path, seed: Seed) -> Path { "{folder}/key-{seed}.svg" }

fn puzzle_path(folder: Path, seed: Seed) -> Path { "{folder}/puzzle-{seed}.svg" }

fn save(folder: Path, made: Puzzle) {
  seed = made.recipe.seed
  io.make_folders(folder)

  // Runs take turns, or one's puzzle could end up beside another's key.
  _lock = io.lock("{folder}/")

  // An older puzzle for this seed may have had other options, so it can't stay beside the new key.
  io.remove(puzzle_path(folder, seed))
  io.save(key_path(folder, seed), sheets.key_sheet(made))
  io.save(puzzle_path(folder, seed), sheets.puzzle_sheet(made))
}

fn main() -> u8 {
  options = cli.read<Options>("ashore") catch e { return cli.report(e) }
  seed = options.seed else Random.below(1_000_000)
  recipe = Recipe { seed, size: options.size, markers: options.markers, fog: options.fog }
  made = puzzle.make(recipe) catch problem { return io.report(1, "ashore: {problem.message}") }

  folder = options.folder.path()
  save(folder, made) catch e { return io.report(3, "ashore: {e}") }

  Console.print("{key_path(folder, seed)}")
  Console.print("{puzzle_path(folder, seed)}")
  0
}
