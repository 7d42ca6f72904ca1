// These tests run the real main on a simulated machine.
import codec
import sha256
import tasks
import server/scenarios { CommandResult, read_file, run_command, start_command, write_file }
import ./club { changes_tried, club_files, footer, is_old, paths, plant_old, printed, quick, saved }
import ./reader

fn with_tool(scene: fn()) {
  scenarios.run(main, autostart: false, files: [("taken", "")], scene)
}

test "saves a puzzle and its key, and the same seed makes them again" with scenarios {
  with_tool(() => {
    expect run_command("club --seed 7 --size 16")
      == CommandResult { stdout: "club/key-7.svg\nclub/puzzle-7.svg\n" }
    expect saved("club/puzzle-7.svg").starts_with("<svg ")
    expect saved("club/key-7.svg").contains("the Key")

    expect run_command("again --seed 7 --size 16").exit_code == 0
    expect saved("again/puzzle-7.svg") == saved("club/puzzle-7.svg")
    expect saved("again/key-7.svg") == saved("club/key-7.svg")
  })
}

// The tests in sheets.tests read the sheets for this same recipe.
test "the default options save the usual puzzle and its key" with scenarios {
  set_time_limit(120s)
  made = puzzle.make(Recipe { seed: 7, size: 36, markers: 8, fog: 30 })
  with_tool(() => {
    expect run_command("club --seed 7").exit_code == 0
    expect saved("club/puzzle-7.svg") == sheets.puzzle_sheet(made)
    expect saved("club/key-7.svg") == sheets.key_sheet(made)
  })
}

test "both sheets print the seed and the options" with scenarios {
  with_tool(() => {
    expect run_command("club --seed 5 --size 14 --markers 3 --fog 20").exit_code == 0
    for name in ["key", "puzzle"] {
      expect footer("club/{name}-5.svg") == "5 · size 14 · markers 3 · fog 20"
    }
  })
}

test "with no seed, the files are named for the one that was drawn" with scenarios {
  with_tool(() => {
    path = run_command("club --size 16").stdout.lines()[1]
    seed = path.trim_prefix("club/puzzle-").trim_suffix(".svg")
    expect run_command("again --size 16 --seed {seed}").exit_code == 0
    expect saved("again/puzzle-{seed}.svg") == saved(path)
  })
}

test "a number that's out of range is refused" with scenarios {
  with_tool(() => {
    for option in [
      "--size 11", "--size 201", "--seed -1", "--seed x", "--markers 0", "--markers 27", "--fog -1",
      "--fog 61",
    ] {
      result = run_command("club {option}")
      expect result.exit_code == 2 and result.stdout == ""
      expect result.stderr.contains(option.cut(' ').0)
    }
  })
}

test "a wrong number's message gives the range, even if a file is in the folder's way"
    with scenarios {
  with_tool(() => {
    result = run_command("taken --seed 1 --size 11")
    expect result.exit_code == 2 and result.stdout == ""
    expect result.stderr.contains("--size must be 12 to 200")
  })
}

test "the largest seed is saved in a folder that has to be made, parents and all" with scenarios {
  (folder, seed) = ("club/spring/week-1", "9223372036854775807")
  with_tool(() => {
    result = run_command("{folder} --seed {seed} --size 12 --markers 2")
    expect result == CommandResult { stdout: printed(seed, folder) }
    for path in result.stdout.lines() {
      expect footer(path) == "{seed} · size 12 · markers 2 · fog 30"
    }
  })
}

test "a puzzle that can't be made is reported, and nothing is created" with scenarios {
  set_time_limit(120s)
  (options, cause, to_try) = each(
    (
      "--seed 1 --size 12 --markers 26",
      "the folds have no room for that many markers",
      "fewer or a larger --size",
    ),
    (
      "--seed 1 --size 12 --markers 12 --fog 60",
      "that much fog would cut a marker off",
      "less, fewer markers or a larger --size",
    ),
    (
      "--seed 36 --size 12 --markers 8 --fog 60",
      "the key's routes would overlap",
      "fewer markers, less fog or a larger --size",
    ),
  )

  with_tool(() => {
    changes = changes_tried()
    expect run_command("club {options}")
      == CommandResult { exit_code: 1, stderr: "ashore: {cause}, so try {to_try}\n" }
    expect changes_tried() == changes
  })
}

test "whatever goes wrong, a puzzle is never left without its own key, nor lost in silence"
    with scenarios {
  set_time_limit(120s)
  with_tool(() => {
    for path in printed("1").lines() { plant_old(path) }

    result = simulate(() => run_command("club --seed 1 --size 12 --markers 2 --fog 0"))

    if footer("club/puzzle-1.svg") is some(options) { expect footer("club/key-1.svg") == options }
    if result.exit_code == 3 {
      expect result.stdout == ""
      for name in ["key", "puzzle"] {
        expect is_old("club/{name}-1.svg") or result.stderr.contains("the old {name} ")
      }
    }

    if result.exit_code == 0 or result.stdout != "" {
      expect footer("club/puzzle-1.svg") == "1 · size 12 · markers 2 · fog 0"
    }
  })
}

test "two runs at once with the same seed leave a puzzle with its own key" with scenarios {
  set_time_limit(120s)
  command = "club --seed 1 --size 12 --fog 0"
  with_tool(() => scenarios.check_concurrent("{command} --markers 1", "{command} --markers 2"))
}

test "a small map gets the usual page, and a large one a larger page" with scenarios {
  set_time_limit(120s)
  (folder, seed, options, page) = each(
    ("warm-up", 1, "--size 20 --markers 4 --fog 0", (210.0, 273.0)),
    ("club", 2, "--size 12 --markers 4", (210.0, 273.0)),
    ("club", 4, "--size 35", (210.0, 273.0)),
    ("club", 4, "--size 37", (215.2, 279.8)),
  )

  both = printed("{seed}", folder)
  with_tool(() => {
    expect run_command("{folder} --seed {seed} {options}") == CommandResult { stdout: both }
    for path in both.lines() {
      (width, height, _) = reader.millimeters(saved(path))
      expect (width, height) == page and reader.paper(saved(path)) == page
    }
  })
}

test "a run whose output nobody reads still saves both sheets" with scenarios {
  with_tool(() => {
    expect run_command("club --seed 5 --size 12 --markers 1").exit_code == 0
    unread = start_command("club --seed 5 --size 12 --markers 2")
    unread.close_output()
    expect unread.wait_for_exit(1m) == 141
    for name in ["key", "puzzle"] {
      expect footer("club/{name}-5.svg") == "5 · size 12 · markers 2 · fog 30"
    }
  })
}

// Each run draws these seeds, and then starts on them again. Smaller draws aren't seeds, but the
// pauses of a run that's waiting for the lock.
shared type LoadedDice { seeds: List<Int>, rolls: Size = 0 }

LoadedDice is Random {
  fn below(edit self, n: Int) -> Int {
    if n < 1_000_000 { return 0 }
    @rolls += 1
    min(@seeds[(@rolls - 1) % @seeds.size], n - 1)
  }

  forward bytes
}

fn with_draws(seeds: [Int], scene: fn()) {
  scenarios.run(() => with Random = LoadedDice { seeds } { main() }, autostart: false, scene)
}

// What an earlier run may have left of a seed's sheets.
const old_sheets: List<List<Text>> = [[], ["key"], ["puzzle"], ["key", "puzzle"]]

test "with no seed, a run passes over every seed that has a key or a puzzle" with scenarios {
  set_time_limit(120s)
  kinds = [each(old_sheets), each(old_sheets), []]
  earlier = [0, 1, 2].flat_map(seed => kinds[seed].map(kind => "club/{kind}-{seed}.svg"))
  free = kinds.find_where(found => found.is_empty()) else panic("the last seed is free")
  with_draws([0, 1, 2], () => {
    for path in earlier { plant_old(path) }

    expect run_command("club {quick}") == CommandResult { stdout: printed("{free}") }
    expect earlier.all(path => is_old(path))
    for path in printed("{free}").lines() {
      expect footer(path) == "{free} · size 12 · markers 1 · fog 0"
    }
  })
}

test "with no seed, a run that keeps missing goes on past the first million" with scenarios {
  with_draws([1_000_000], () => {
    plant_old("club/key-999999.svg")
    expect run_command("club {quick}") == CommandResult { stdout: printed("1000000") }
  })
}

test "a run that's given a seed replaces that seed's files" with scenarios {
  with_tool(() => {
    for path in printed("7").lines() { plant_old(path) }
    expect run_command("club --seed 7 --size 16") == CommandResult { stdout: printed("7") }
    for path in printed("7").lines() { expect footer(path) == "7 · size 16 · markers 8 · fog 30" }
  })
}

test "whatever goes wrong, a run with no seed keeps old sheets and saves its key first"
    with scenarios {
  set_time_limit(120s)
  with_draws([7, 8], () => {
    for path in printed("7").lines() { plant_old(path) }

    result = simulate(() => run_command("club {quick}"))

    expect printed("7").lines().all(path => is_old(path))
    if footer("club/puzzle-8.svg") is some(options) { expect footer("club/key-8.svg") == options }
    if result.exit_code == 3 { expect result.stdout == "" }
    if result.exit_code == 0 or result.stdout != "" {
      expect footer("club/puzzle-8.svg") == "8 · size 12 · markers 1 · fog 0"
    }
  })
}

test "runs at once that draw the same seeds each keep a puzzle of their own" with scenarios {
  set_time_limit(120s)
  with_draws([7, 8, 9], () => {
    results = simulate(only: [], () => {
      tasks.map_index(3, i => run_command("club --size 12 --markers {i + 1} --fog 0"))
    })

    expect results.map(result => result.stdout).sorted()
      == [printed("7"), printed("8"), printed("9")]
    for i, result in results {
      expect result.exit_code == 0
      for path in result.stdout.lines() { expect footer(path)?.contains("markers {i + 1}") == true }
    }
  })
}

test "a run with no seed takes turns with another that draws or is given the same one"
    with scenarios {
  set_time_limit(120s)
  (fresh, given) = ("club {quick}", "club --seed 7 --size 12 --markers 2 --fog 0")
  (first, second) =
    each((fresh, "club --size 12 --markers 2 --fog 0"), (fresh, given), (given, fresh))
  with_draws([7, 8], () => scenarios.check_concurrent(first, second))
}

test "a level's options override its defaults, and both sheets print them and the level"
    with scenarios {
  set_time_limit(120s)
  (level, seed, options, shown) = each(
    ("easy", 2, "--markers 3 --fog 0", "size 20 · markers 3 · fog 0"),
    ("easy", 2, "--size 14", "size 14 · markers 4 · fog 15"),
    ("hard", 4, "--size 40 --markers 3 --fog 55", "size 40 · markers 3 · fog 55"),
  )

  with_tool(() => {
    expect run_command("club --seed {seed} --level {level} {options}")
      == CommandResult { stdout: printed("{seed}-{level}") }
    for path in printed("{seed}-{level}").lines() {
      expect footer(path) == "{seed} · {shown} · level {level}"
      expect saved(path).cut_text("font-size=\"42\">").1?.cut('<').0.ends_with(" ({level})") == true
    }
  })
}

test "a run at a level touches only its own two names" with scenarios {
  others = ["club/key-7.svg/notes.txt", "club/puzzle-7.svg", "club/puzzle-7-hard.svg"]
  with_tool(() => {
    for path in others[..] + ["club/key-7-easy.svg"] { plant_old(path) }

    expect run_command("club --seed 7 --level easy") == CommandResult { stdout: printed("7-easy") }
    expect footer("club/key-7-easy.svg") == "7 · size 20 · markers 4 · fog 15 · level easy"
    expect others.all(path => is_old(path))
  })
}

test "with no seed, only the run's own two names have to be free" with scenarios {
  taken = "club/{each("key", "puzzle")}-7-easy.svg"
  with_draws([7, 8], () => {
    for path in [taken, "club/key-8.svg", "club/key-8-hard.svg"] { plant_old(path) }

    expect run_command("club --level easy {quick}") == CommandResult { stdout: printed("8-easy") }
    expect run_command("club {quick}") == CommandResult { stdout: printed("7") }
    expect is_old(taken)
  })
}

test "an unknown level is a wrong option" with scenarios {
  with_tool(() => {
    result = run_command("club --seed 3 --level {each("expert", "Easy", "")}")
    expect result.exit_code == 2 and result.stdout == "" and result.stderr.contains("level")
  })
}

test "a level that can't be met is named, and nothing is saved or removed" with scenarios {
  set_time_limit(120s)
  (level, options, to_try) = each(
    ("easy", "--size 12 --markers 26", "try fewer"),
    ("medium", "--fog 0", "try more --fog"),
    ("hard", "--fog 0", "try more --fog"),
    ("medium", "--size 12 --markers 1 --fog 1", "try more --fog"),
  )

  with_tool(() => {
    (key, question) = paths("3-{level}")
    plant_old(question)

    result = run_command("club --seed 3 --level {level} {options}")
    expect result.exit_code == 1 and result.stdout == ""
    expect result.stderr.contains("level {level}") and result.stderr.contains(to_try)
    expect read_file(key) is none and is_old(question)
  })
}

test "one folder holds a seed's sheets at every level, each made with the level's defaults"
    with scenarios {
  set_time_limit(120s)
  defaults = [
    ("easy", "size 20 · markers 4 · fog 15"),
    ("medium", "size 36 · markers 8 · fog 35"),
    ("hard", "size 36 · markers 6 · fog 50"),
  ]

  with_tool(() => {
    for (level, _) in defaults {
      expect run_command("club --seed 1 --level {level}")
        == CommandResult { stdout: printed("1-{level}") }
    }

    for (level, options) in defaults {
      for path in printed("1-{level}").lines() {
        expect footer(path) == "1 · {options} · level {level}"
      }
    }
  })
}

test "a seed grows a different island at each level, and with none" with scenarios {
  set_time_limit(120s)
  with_tool(() => {
    islands = ["", "--level easy", "--level medium", "--level hard"].map(level => {
      key = run_command("club --seed 1 --size 20 --markers 1 --fog 50 {level}").stdout.lines()[0]
      reader.lines(saved(key), "coast")[0]
    })

    for i, island in islands { expect not islands[..i].has(island) }
  })
}

test "--tally says how many markers the key has ashore, with a level or without" with scenarios {
  set_time_limit(120s)
  (command, label, ashore, rest) = each(
    ("club --seed 7 --tally", "7", 4, "8 markers are"),
    ("club --seed 7 --level easy --tally", "7-easy", 3, "4 markers are"),
    ("--tally club --seed 3 --level easy", "3-easy", 1, "4 markers is"),
    ("club --tally --seed 7 --level hard", "7-hard", 3, "6 markers are"),
    ("club --seed 5 --markers 26 --tally", "5", 12, "26 markers are"),
  )

  (key, question) = paths(label)
  with_tool(() => {
    expect run_command(command) == CommandResult { stdout: printed(label) }
    expect reader.tally(saved(question)) == "Check your answers: {ashore} of the {rest} ashore."
    expect reader.answers(saved(key)).count(answer => answer.is_ashore) == ashore
  })
}

test "a run without --tally makes the same key, and the same puzzle less that line" with scenarios {
  command = "club --seed 2 --size 12 --markers 5 --fog 10"
  with_tool(() => {
    expect run_command("{command} --tally") == CommandResult { stdout: printed("2") }
    (key, question) = (saved("club/key-2.svg"), saved("club/puzzle-2.svg"))
    expect reader.tally(question) == "Check your answers: 1 of the 5 markers is ashore."

    expect run_command(command) == CommandResult { stdout: printed("2") }
    expect saved("club/key-2.svg") == key
    expect saved("club/puzzle-2.svg").lines()
      == question.lines().filter(line => not line.contains("Check your answers"))
  })
}

test "with no seed, the tally is that of the seed that was drawn" with scenarios {
  with_draws([2], () => {
    expect run_command("club --size 12 --markers 5 --fog 10 --tally")
      == CommandResult { stdout: printed("2") }
    expect reader.tally(saved("club/puzzle-2.svg"))
      == "Check your answers: 1 of the 5 markers is ashore."
  })
}

test "a tally that would give every answer away is left out, and the run says so" with scenarios {
  (seed, markers, to_try) = each(
    (1, 1, "more --markers"),
    (1, 3, "another --seed or more --markers"),
    (11, 3, "another --seed or more --markers"),
  )

  options = "--seed {seed} --size 12 --markers {markers} --fog 0"
  with_tool(() => {
    result = run_command("club {options} --tally")
    expect result.exit_code == 0 and result.stdout == printed("{seed}")
    expect result.stderr.contains("the tally is left out")
    expect result.stderr.ends_with(", so try {to_try}\n")

    expect run_command("plain {options}").stderr == ""
    for name in ["key", "puzzle"] {
      expect saved("club/{name}-{seed}.svg") == saved("plain/{name}-{seed}.svg")
    }
  })
}

test "--tally changes no refusal, and no message for a wrong option" with scenarios {
  (command, code) = each(
    ("club --seed 3 --level hard --fog 0", 1),
    ("club --seed 3 --level expert", 2),
    ("taken --seed 1 {quick}", 3),
  )

  with_tool(() => {
    result = run_command("{command} --tally")
    expect result == run_command(command) and result.exit_code == code and result.stdout == ""
  })
}

test "the help describes every option" with scenarios {
  help = """
    usage: ashore [options] FOLDER
    Makes a puzzle with one winding coastline, and saves it in FOLDER as puzzle-SEED.svg, with its
    key as key-SEED.svg. With a level, they're puzzle-SEED-LEVEL.svg and key-SEED-LEVEL.svg.
      --seed N      the same seed and options make the same puzzle, and it's random if left out (at least 0)
      --level NAME  how hard the puzzle is, which also sets the defaults of the next three (one of easy, medium, hard)
      --size N      about how many channels lie across the island, by default 36 with no level (12 to 200)
      --markers N   how many spots to ask about, by default 8 with no level (1 to 26)
      --fog N       the percentage of the coast to hide, by default 30 with no level (0 to 60)
      --tally       say on the puzzle how many markers are ashore, unless all or none are
      -h, --help

    """
  with_tool(() => {
    expect run_command("--help") == CommandResult { stdout: help }
  })
}

test "--tally takes no value" with scenarios {
  with_tool(() => {
    expect run_command("club --tally{each("=4", " 4")}").exit_code == 2
  })
}

test "a limit on a file's size, or a full disk, leaves both old sheets and nothing else"
    with scenarios {
  is_full = each(false, true)
  with_tool(() => {
    expect run_command("club --seed 7 {quick}").exit_code == 0
    before = club_files()
    scenarios.main_host().edit_disk(disk => {
      if is_full { disk.free_bytes = 0 } else { disk.max_file_size = 2000 }
    })

    result = run_command("club --seed 7 --size 16")
    expect result.exit_code == 3 and result.stdout == "" and result.stderr.contains("-7.svg")
    expect club_files() == before
  })
}

test "a folder with one sheet's name stops the save, and leaves the other as it was"
    with scenarios {
  set_time_limit(120s)
  (blocked, other, options) = each(
    ("key-7.svg", "puzzle-7.svg", ""),
    ("key-7.svg", "puzzle-7.svg", "--size 16"),
    ("puzzle-7.svg", "key-7.svg", "--size 16"),
  )

  has_other = each(false, true)
  with_tool(() => {
    write_file("club/{blocked}/notes.txt", "a folder has the sheet's name\n")
    if has_other { plant_old("club/{other}") }
    before = club_files()

    result = run_command("club --seed 7 {options}")
    expect result.exit_code == 3 and result.stdout == "" and result.stderr.contains(blocked)
    expect club_files() == before
  })
}

// Leaves just these sheets of seed 7 in the folder.
fn start_with(names: [Text]) {
  scenarios.main_host()
    .edit_disk(disk => disk.files.retain((path, _) => not path.starts_with("club/")))
  for name in names { plant_old("club/{name}-7.svg") }
}

test "however little room there is, a run saves both sheets or changes nothing" with scenarios {
  set_time_limit(120s)
  (names, seed) = (each(old_sheets), each("--seed 7", ""))
  with_draws([8], () => {
    for room in 0..1_000_000 by 2000 {
      start_with(names)
      before = club_files()
      scenarios.main_host().edit_disk(disk => { disk.free_bytes = room })

      result = run_command("club {seed} {quick}")
      scenarios.main_host().edit_disk(disk => { disk.free_bytes = 1_000_000 })
      if result.exit_code == 0 {
        expect result.stdout.lines().count(path => saved(path).ends_with("</svg>\n")) == 2
        return
      }

      expect result.exit_code == 3 and club_files() == before
    }

    panic("a megabyte should be enough")
  })
}

test "whichever call to the disk fails, the message names just the old sheets that were lost"
    with scenarios {
  set_time_limit(120s)
  names = each(old_sheets)
  with_tool(() => {
    for call in 0..1000 {
      start_with(names)
      scenarios.main_host().edit_disk(disk => { disk.failing_calls = [call] })

      result = run_command("club --seed 7 {quick}")
      if scenarios.main_host().edit_disk(disk => not disk.failing_calls.is_empty()) {
        expect result.exit_code == 0 and call > 0
        return
      }

      (key, question) = paths("7")
      if is_old(question) {
        expect if names.has("key") { is_old(key) } else { read_file(key) is none }
      } else if footer(question) is some(options) {
        expect footer(key) == options
      }

      if result.exit_code == 0 { continue }
      expect result.exit_code == 3
      for name in ["key", "puzzle"] {
        expect result.stderr.contains("the old {name} was lost")
          == (names.has(name) and not is_old("club/{name}-7.svg"))
      }
    }

    panic("a save shouldn't take a thousand calls")
  })
}

test "if the disk stops answering, the message warns of every old sheet that may be gone"
    with scenarios {
  set_time_limit(120s)
  with_tool(() => {
    var has_warned = false
    for call in 0..1000 {
      start_with(["key", "puzzle"])
      scenarios.main_host().edit_disk(disk => { disk.failing_calls = [call] + List.filled(99, 0) })

      result = run_command("club --seed 7 {quick}")
      scenarios.main_host().edit_disk(disk => { disk.failing_calls = [] })
      if result.exit_code == 0 { break }

      has_warned = has_warned or result.stderr.contains("the old puzzle may be lost")
      for name in ["key", "puzzle"] {
        expect is_old("club/{name}-7.svg") or result.stderr.contains("the old {name} ")
      }
    }

    expect has_warned
  })
}

test "a warm-up's key doesn't have the island of the main puzzle with the same seed"
    with scenarios {
  set_time_limit(120s)
  options = each("--fog 0", "--markers 4")
  with_tool(() => {
    expect run_command("club --seed 7 --size 36 --markers 8 --fog 30")
      == CommandResult { stdout: printed("7") }
    expect run_command("warm-up --seed 7 {options}")
      == CommandResult { stdout: printed("7", "warm-up") }

    island = reader.lines(saved("club/key-7.svg"), "coast")[0]
    expect not reader.lines(saved("warm-up/key-7.svg"), "coast")[0].has(island[0])
  })
}

// A club makes a lost key again from the printed seed and options.
test "at a level's defaults or the usual ones, typed or not, both sheets never change"
    with scenarios {
  set_time_limit(120s)
  (level, defaults, digest) = each(
    ("", "--size 36 --markers 8 --fog 30", "eda5ff364a3d6490"),
    ("--level easy", "--size 20 --markers 4 --fog 15", "6aa4723ef43784c6"),
    ("--level medium", "--size 36 --markers 8 --fog 35", "f41ce8c04dd10b87"),
    ("--level hard", "--size 36 --markers 6 --fog 50", "fe78a034c06c229f"),
  )

  typed = each("", defaults)
  with_tool(() => {
    result = run_command("club --seed 7 --tally {level} {typed}")
    both = result.stdout.lines().map(path => saved(path)).join("")
    expect codec.hex(sha256.sha256(both)[..8]) == digest
  })
}

test "a plain file for the folder is reported before a refusal, or a poster's work" with scenarios {
  with_tool(() => {
    expect run_command("taken --seed 3 --level hard --fog 0")
      == CommandResult { exit_code: 3, stderr: "ashore: \"taken\": it isn't a folder\n" }
    expect run_command("taken/posters --seed 1 --level hard --size 200 --markers 26 --fog 20")
      == CommandResult { exit_code: 3, stderr: "ashore: \"taken/posters\": it isn't a folder\n" }
  })
}

test "a wrong option comes first, then a file in the folder's way, and a refusal creates nothing"
    with scenarios {
  (folder, is_blocked) = each(
    ("taken", true),
    ("taken/", true),
    ("taken/a/b", true),
    ("club/notes.txt", true),
    ("club/puzzle-7.svg", true),
    ("./club/notes.txt/a", true),
    ("club", false),
    ("club/a/b", false),
    ("new", false),
  )

  command = "{folder} {each("--seed 3", "")} --level medium --fog 0"
  with_tool(() => {
    write_file("club/notes.txt", "a plain file\n")
    plant_old("club/puzzle-7.svg")
    changes = changes_tried()
    expect run_command("{command} --size 11").exit_code == 2

    result = run_command(command)
    if is_blocked {
      expect result
        == CommandResult { exit_code: 3, stderr: "ashore: \"{folder}\": it isn't a folder\n" }
    } else {
      expect result.exit_code == 1
    }

    expect changes_tried() == changes
  })
}

test "advice leaves out what's already at its limit" with scenarios {
  set_time_limit(120s)
  (options, code, to_try) = each(
    ("--seed 42599 --level hard --size 12 --fog 60", 1, "fewer markers or a larger --size"),
    ("--seed 1 --level hard --size 12 --markers 1 --fog 1", 1, "more --fog or a larger --size"),
    ("--seed 1 --markers 1 --tally", 0, "more --markers"),
  )

  with_tool(() => {
    result = run_command("club {options}")
    expect result.exit_code == code and result.stderr.ends_with(", so try {to_try}\n")
    expect result.stdout == if code == 0 { printed("1") } else { "" }
  })
}
