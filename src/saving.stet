// Saves a puzzle and its key in a folder, so that a puzzle is never left without its own key.
import file_changes { PendingFile }
import io
import system { Disk, Overwrite }
import ./puzzle { Puzzle }
import ./recipe { Recipe }
import ./sheets

pub type Sheet = key | puzzle

fn Sheet.file_name(self, recipe: Recipe) -> Text {
  level = if recipe.level is some(level) { "-{level.name}" } else { "" }
  "{@name}-{recipe.seed}{level}.svg"
}

pub fn Sheet.path(self, folder: Path, recipe: Recipe) -> Path { "{folder}/{@file_name(recipe)}" }

// Returns true if the folder, or a name on the way to it, is a file. Any other trouble with the
// folder is left for the save to report.
pub fn is_blocked_by_file(folder: Path) -> Bool {
  _ = io.Folder.open_to_read(folder) catch e { return e.reason is :not_folder }
  false
}

pub fn is_taken(folder: Path, recipe: Recipe) -> Bool {
  io.exists(Sheet.key.path(folder, recipe)) or io.exists(Sheet.puzzle.path(folder, recipe))
}

// Saves nothing and returns false if another run took the seed while this puzzle was being made.
pub fn save_if_free(folder: Path, made: Puzzle, wants_tally: Bool) -> Bool {
  _lock = take_turn(folder)
  if is_taken(folder, made.recipe) { return false }

  save_both(folder, made, wants_tally, :adding)
  true
}

// `losses` is what to add to the message, which is nothing if the old sheets are still there.
pub data FailedSave { cause: io.Error, losses: Text }

pub fn save_replacing(folder: Path, made: Puzzle, wants_tally: Bool) {
  _lock = take_turn(folder)
  old_key = OldSheet.look_for(:key, folder, made.recipe)
  old_puzzle = OldSheet.look_for(:puzzle, folder, made.recipe)

  save_both(folder, made, wants_tally, :replacing(old_puzzle)) catch cause {
    fail FailedSave { cause, losses: old_puzzle.loss() + old_key.loss() }
  }
}

// Runs take turns to save, or one's puzzle could end up beside another's key.
fn take_turn(folder: Path) -> io.Lock {
  io.make_folders(folder)
  io.lock("{folder}/")
}

// What had a sheet's name before the save, if anything did.
type OldSheet { sheet: Sheet, path: Path, found: io.Stat? }

fn OldSheet.look_for(sheet: Sheet, folder: Path, recipe: Recipe) -> OldSheet {
  path = sheet.path(folder, recipe)
  OldSheet { sheet, path, found: io.stat_no_follow(path) }
}

// No draft can be made for a name that a folder or a pipe has, and those aren't sheets.
fn OldSheet.blocks_draft(self) -> Bool { @found is some(found) and found.kind is not :file | :link }

// A call that fails may still have done its work, so this looks at what has the name now.
fn OldSheet.loss(self) -> Text {
  if @found is none { return "" }
  now = io.stat_no_follow(@path) catch _ { return ", and the old {@sheet.name} may be lost" }
  if now == @found { "" } else { ", and the old {@sheet.name} was lost" }
}

type Mode = adding | replacing(old_puzzle: OldSheet)

// What a sheet's draft may take the place of. The old key stays until the new one is renamed over
// it, so it has to be a file that this user may write. Anything else stops the save at its first
// draft, before a sheet is lost. The old puzzle is removed outright, so it may be any file or link.
table overwrite_for(mode: Mode, sheet: Sheet) -> Overwrite {
  :adding       | _       => :nothing
  :replacing(_) | :key    => :writable
  :replacing(_) | :puzzle => :anything
}

// Both sheets are on the disk in full before either gets its name, and the key gets its name first.
fn save_both(folder: Path, made: Puzzle, wants_tally: Bool, mode: Mode) {
  with_draft(folder, :key, made.recipe, sheets.key_sheet(made), mode, key_draft => {
    if mode is :replacing(old_puzzle) and old_puzzle.blocks_draft() { io.remove(old_puzzle.path) }

    svg = sheets.puzzle_sheet(made, wants_tally)
    with_draft(folder, :puzzle, made.recipe, svg, mode, puzzle_draft => {
      // The old puzzle may have had other options, so it can't stay beside the new key.
      if mode is :replacing(old_puzzle) { io.remove(old_puzzle.path) }
      key_draft.commit()
      puzzle_draft.commit()
    })
  })
}

// Writes a whole sheet to the disk under a hidden name. It's dropped unless `finish` commits it.
fn with_draft(
  folder: Path,
  sheet: Sheet,
  recipe: Recipe,
  svg: Str,
  mode: Mode,
  finish: fn(PendingFile) fails io.Error,
) {
  (opened, name) = (io.Folder.open_to_edit(folder), sheet.file_name(recipe))
  options = file_changes.SaveOptions { mode: 0o666, overwrite: overwrite_for(mode, sheet) }
  file_changes.with_uncommitted_file_in(opened, name, options, draft => {
    if Disk.write_at(draft.file, 0, svg) is :failed(reason) { fail opened.error(name, reason) }
    if Disk.sync(draft.file, true) is :failed(reason) { fail opened.error(name, reason) }
    finish(draft)
  })
}
