import cli
import file_changes { PendingFile }
import io
import system { Disk, Stdout }
import ./advice
import ./fog { FogPercent }
import ./growth { MapSize }
import ./levels { Level }
import ./markers { MarkerCount }
import ./puzzle { Puzzle }
import ./recipe { Recipe, Seed }
import ./saving { FailedSave, Sheet }
import ./search { Refusal }
import ./sheets

// Makes a puzzle with one winding coastline, and saves it in FOLDER as puzzle-SEED.svg, with its
// key as key-SEED.svg. With a level, they're puzzle-SEED-LEVEL.svg and key-SEED-LEVEL.svg.
data Options {
  folder: cli.File,
  seed: Seed?,  // the same seed and options make the same puzzle, and it's random if left out
  level: Level?,  // how hard the puzzle is, which also sets the defaults of the next three
  size: MapSize?,  // about how many channels lie across the island, by default 36 with no level
  markers: MarkerCount?,  // how many spots to ask about, by default 8 with no level
  fog: FogPercent?,  // the percentage of the coast to hide, by default 30 with no level
  tally: Bool,  // say on the puzzle how many markers are ashore, unless all or none are
}

Options is cli.Cli { folder as "FOLDER", level as "--level" }

// Printing to a closed pipe ends the run, so once the options are read, nothing is printed until
// both sheets are saved.
claim before Console.print(_) {
  if cli.read<Options> returned _ {
    (any sheets.key_sheet returned sheet { was_saved(sheet) })
      and (any sheets.puzzle_sheet returned sheet { was_saved(sheet) })
  }
}

claim never uses Stdout except [Console.print, Stdout.flush, cli.read, cli.report]

spec fn was_saved(sheet: Str) -> Bool {
  any Disk.write_at(file, at, data) returned :done {
    at == 0
      and data == sheet.bytes
      and any PendingFile.commit(draft) returned _ { draft.file == file }
  }
}

// A run with no seed never replaces or removes a file.
claim before file_changes.with_uncommitted_file_in(_, _, options) {
  options.overwrite == :nothing or was_given_a_seed()
}

claim before io.remove(_) { was_given_a_seed() }

claim never uses files except [
  files.read,
  io.make_folders,
  io.lock,
  io.Folder.open_to_edit,
  file_changes.with_uncommitted_file_in,
  Disk.write_at,
  Disk.sync,
  PendingFile.commit,
  io.remove,
]

spec fn was_given_a_seed() -> Bool {
  any cli.read<Options> returned options { options.seed is not none }
}

// Every puzzle's sheet is drawn with --tally as it was given.
claim before sheets.puzzle_sheet(_, wants_tally) {
  any cli.read<Options> returned options { options.tally == wants_tally }
}

fn Options.recipe(self, seed: Seed) -> Recipe {
  usual = Recipe.usual(seed, @level)
  Recipe {
    ..usual,
    size: @size else usual.size,
    markers: @markers else usual.markers,
    fog: @fog else usual.fog,
  }
}

// The range grows with each miss, so that even a folder with all of the first million has room.
fn draw_free_seed(folder: Path, options: Options) -> Seed {
  var range = 1_000_000
  loop {
    seed = Random.below(range)
    if not saving.is_taken(folder, options.recipe(seed)) { return seed }
    range += 1
  }
}

// Returns the puzzle that it saved.
fn make_and_save(folder: Path, options: Options) -> Puzzle {
  // A poster takes minutes, so the folder is looked at first.
  claim before search.make(_) { saving.is_blocked_by_file returned false }

  if saving.is_blocked_by_file(folder) { fail io.error(folder, :not_folder) }

  if options.seed is some(seed) {
    made = search.make(options.recipe(seed))
    saving.save_replacing(folder, made, options.tally)
    return made
  }

  loop {
    made = search.make(options.recipe(draw_free_seed(folder, options)))
    if saving.save_if_free(folder, made, options.tally) { return made }
  }
}

fn main() -> u8 {
  options = cli.read<Options>("ashore") catch e { return cli.report(e) }
  folder = options.folder.path()
  made = make_and_save(folder, options) catch e {
    return match e {
      Refusal(refusal) => io.report(1, advice.for_refusal(refusal))
      io.Error(reason) => io.report(3, "ashore: {reason}")
      FailedSave(failed) =>
        io.report(3, "ashore: {failed.cause}{system.unquoted_line(failed.losses)}")
    }
  }

  Console.print("{Sheet.key.path(folder, made.recipe)}")
  Console.print("{Sheet.puzzle.path(folder, made.recipe)}")

  // Output that's lost fails the run, though it's too late to keep the old sheets.
  if options.seed is not none and Stdout.flush() is :failed(_) {
    io.print_error("ashore: both sheets were saved, in place of any old ones")
  }

  if options.tally and sheets.tally_of(made) is none {
    io.print_error(advice.for_tally(made.recipe))
  }

  0
}
