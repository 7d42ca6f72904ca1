import cli
import io
import ./fog { FogPercent }
import ./growth { MapSize }
import ./levels { Level }
import ./markers { MarkerCount }
import ./puzzle { Puzzle, Recipe, Seed }
import ./sheets

// Makes a puzzle with one winding coastline, and saves it in FOLDER as puzzle-SEED.svg, with its
// key as key-SEED.svg. With a level, they're puzzle-SEED-LEVEL.svg and key-SEED-LEVEL.svg.
data Options {
  folder: cli.File,
  seed: Seed?,  // the same seed and options make the same puzzle, and it's random if left out
  level: Level?,  // how hard the puzzle is, which also sets the defaults of the next three
  size: MapSize?,  // about how many channels lie across the island, by default 36 with no level
  markers: MarkerCount?,  // how many spots to ask about, by default 8 with no level
  fog: FogPercent?,  // the percentage of the coast to hide, by default 30 with no level
  tally: Bool,  // say on the puzzle how many markers are ashore, unless all or none are
}

Options is cli.Cli { folder as "FOLDER", level as "--level" }

// Printing to a closed pipe ends the run, so once the options are read, nothing is printed until
// both sheets are saved.
claim before Console.print(_) {
  if cli.read<Options> returned _ {
    (any sheets.key_sheet returned sheet { was_saved(sheet) })
      and (any sheets.puzzle_sheet returned sheet { was_saved(sheet) })
  }
}

claim never uses Stdout except [Console.print, cli.read, cli.report]

spec fn was_saved(sheet: Str) -> Bool {
  (any io.save(_, data) returned _ { data == sheet.bytes })
    or (any io.save_new(_, data) returned _ { data == sheet.bytes })
}

// A run with no seed never replaces or removes a file.
claim before io.save(_, _) { was_given_a_seed() }
claim before io.remove(_) { was_given_a_seed() }

claim never uses files except [
  files.read,
  io.make_folders,
  io.lock,
  io.save_new,
  io.save,
  io.remove,
]

spec fn was_given_a_seed() -> Bool {
  any cli.read<Options> returned options { options.seed is not none }
}

// Every puzzle's sheet is drawn with --tally as it was given.
claim before sheets.puzzle_sheet(_, wants_tally) {
  any cli.read<Options> returned options { options.tally == wants_tally }
}

fn Options.recipe(self, seed: Seed) -> Recipe {
  Recipe {
    seed,
    size: @size else @level?.size else 36,
    markers: @markers else @level?.markers else 8,
    fog: @fog else @level?.fog else 30,
    level: @level,
  }
}

// What tells one pair of sheets in a folder from another.
fn label(recipe: Recipe) -> Text {
  if recipe.level is some(level) { "{recipe.seed}-{level.name}" } else { "{recipe.seed}" }
}

fn key_path(folder: Path, recipe: Recipe) -> Path { "{folder}/key-{label(recipe)}.svg" }

fn puzzle_path(folder: Path, recipe: Recipe) -> Path { "{folder}/puzzle-{label(recipe)}.svg" }

// Runs take turns to save, or one's puzzle could end up beside another's key.
fn take_turn(folder: Path) -> io.Lock {
  io.make_folders(folder)
  io.lock("{folder}/")
}

fn save_replacing(folder: Path, made: Puzzle, wants_tally: Bool) {
  _lock = take_turn(folder)

  // An older puzzle for this seed may have had other options, so it can't stay beside the new key.
  io.remove(puzzle_path(folder, made.recipe))
  io.save(key_path(folder, made.recipe), sheets.key_sheet(made))
  io.save(puzzle_path(folder, made.recipe), sheets.puzzle_sheet(made, wants_tally))
}

// Saves nothing and returns false if another run took the seed while this puzzle was being made.
fn save_if_free(folder: Path, made: Puzzle, wants_tally: Bool) -> Bool {
  _lock = take_turn(folder)
  if is_taken(folder, made.recipe) { return false }

  io.save_new(key_path(folder, made.recipe), sheets.key_sheet(made))
  io.save_new(puzzle_path(folder, made.recipe), sheets.puzzle_sheet(made, wants_tally))
  true
}

fn is_taken(folder: Path, recipe: Recipe) -> Bool {
  io.exists(key_path(folder, recipe)) or io.exists(puzzle_path(folder, recipe))
}

// The range grows with each miss, so that even a folder with all of the first million has room.
fn draw_free_seed(folder: Path, options: Options) -> Seed {
  var range = 1_000_000
  loop {
    seed = Random.below(range)
    if not is_taken(folder, options.recipe(seed)) { return seed }
    range += 1
  }
}

// Returns the puzzle that it saved.
fn make_and_save(folder: Path, options: Options) -> Puzzle {
  if options.seed is some(seed) {
    made = puzzle.make(options.recipe(seed))
    save_replacing(folder, made, options.tally)
    return made
  }

  loop {
    made = puzzle.make(options.recipe(draw_free_seed(folder, options)))
    if save_if_free(folder, made, options.tally) { return made }
  }
}

fn refusal(problem: puzzle.Problem, level: Level?) -> LogLine {
  wanted = level else return "ashore: {problem.message}"
  "ashore: level {wanted.name} can't be met: {problem.message}"
}

fn main() -> u8 {
  options = cli.read<Options>("ashore") catch e { return cli.report(e) }
  folder = options.folder.path()
  made = make_and_save(folder, options) catch e {
    return match e {
      puzzle.Problem(problem) => io.report(1, refusal(problem, options.level))
      io.Error(reason) => io.report(3, "ashore: {reason}")
    }
  }

  Console.print("{key_path(folder, made.recipe)}")
  Console.print("{puzzle_path(folder, made.recipe)}")
  if options.tally and sheets.tally_of(made) is none {
    io.print_error(
      "ashore: the tally is left out, since it would give every answer away, so try another --seed or more --markers"
    )
  }

  0
}
