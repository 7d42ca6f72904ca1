// Fills and reads the folders of the simulated machine that the command runs on.
import server/scenarios { read_file, write_file }

// With these options, a puzzle takes next to no time.
pub const quick = "--size 12 --markers 1 --fog 0"

// The paths of the key and the puzzle. A label is a seed, with any level after it, as in "7-easy".
pub fn paths(label: Str, folder: Str = "club") -> (Text, Text) {
  ("{folder}/key-{label}.svg", "{folder}/puzzle-{label}.svg")
}

// What a run prints once it has saved those two.
pub fn printed(label: Str, folder: Str = "club") -> Text {
  (key, puzzle) = paths(label, folder)
  "{key}\n{puzzle}\n"
}

pub fn saved(path: Str) -> Text { read_file(path) else panic("the file wasn't saved") }

// The line at the foot of a saved sheet, which gives its seed and options.
pub fn footer(path: Str) -> Text? { (try (try read_file(path)).cut_text(">seed ").1).cut('<').0 }

// No two old sheets are alike, but they all have one footer, as a puzzle and its own key do.
fn old_sheet(path: Str) -> Text { "{path}, with the footer >seed of an older run<" }

pub fn plant_old(path: Str) { write_file(path, old_sheet(path)) }

pub fn is_old(path: Str) -> Bool { read_file(path) == old_sheet(path) }

// Every file in the club's folder, even a hidden one, and what's in it.
pub fn club_files() -> Map<Text, List<u8>> {
  scenarios.main_host().edit_disk(disk => {
    var files = copy disk.files
    files.retain((path, _) => path.starts_with("club/"))
    files
  })
}

// How many times anything has tried to change the disk.
pub fn changes_tried() -> Int { scenarios.main_host().edit_disk(disk => disk.changes_tried) }
