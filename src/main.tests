// These tests run the real main on a simulated machine. Those about files are in saving.tests.
import codec
import sha256
import server/scenarios { CommandResult, read_file, run_command }
import ./club { changes_tried, footer, is_old, paths, plant_old, printed, quick, saved }
import ./reader

// The machine starts with one plain file, which is called "taken".
pub fn with_tool(scene: fn()) {
  scenarios.run(main, autostart: false, files: [("taken", "")], scene)
}

// Each run draws these seeds, and then starts on them again. Smaller draws aren't seeds, but the
// pauses of a run that's waiting for the lock.
shared type LoadedDice { seeds: List<Int>, rolls: Size = 0 }

LoadedDice is Random {
  fn below(edit self, n: Int) -> Int {
    if n < 1_000_000 { return 0 }
    @rolls += 1
    min(@seeds[(@rolls - 1) % @seeds.size], n - 1)
  }

  forward bytes
}

pub fn with_draws(seeds: [Int], scene: fn()) {
  scenarios.run(() => with Random = LoadedDice { seeds } { main() }, autostart: false, scene)
}

// The options

test "the help describes every option" with scenarios {
  help = """
    usage: ashore [options] FOLDER
    Makes a puzzle with one winding coastline, and saves it in FOLDER as puzzle-SEED.svg, with its
    key as key-SEED.svg. With a level, they're puzzle-SEED-LEVEL.svg and key-SEED-LEVEL.svg.
      --seed N      the same seed and options make the same puzzle, and it's random if left out (at least 0)
      --level NAME  how hard the puzzle is, which also sets the defaults of the next three (one of easy, medium, hard)
      --size N      about how many channels lie across the island, by default 36 with no level (12 to 200)
      --markers N   how many spots to ask about, by default 8 with no level (1 to 26)
      --fog N       the percentage of the coast to hide, by default 30 with no level (0 to 60)
      --tally       say on the puzzle how many markers are ashore, unless all or none are
      -h, --help

    """
  with_tool(() => {
    expect run_command("--help") == CommandResult { stdout: help }
  })
}

test "a number that's out of range is refused" with scenarios {
  with_tool(() => {
    for option in [
      "--size 11", "--size 201", "--seed -1", "--seed x", "--markers 0", "--markers 27", "--fog -1",
      "--fog 61",
    ] {
      result = run_command("club {option}")
      expect result.exit_code == 2 and result.stdout == ""
      expect result.stderr.contains(option.cut(' ').0)
    }
  })
}

test "a wrong number's message gives the range, even if a file is in the folder's way"
    with scenarios {
  with_tool(() => {
    result = run_command("taken --seed 1 --size 11")
    expect result.exit_code == 2 and result.stdout == ""
    expect result.stderr.contains("--size must be 12 to 200")
  })
}

test "an unknown level is a wrong option" with scenarios {
  with_tool(() => {
    result = run_command("club --seed 3 --level {each("expert", "Easy", "")}")
    expect result.exit_code == 2 and result.stdout == "" and result.stderr.contains("level")
  })
}

test "--tally takes no value" with scenarios {
  with_tool(() => {
    expect run_command("club --tally{each("=4", " 4")}").exit_code == 2
  })
}

// The sheets that they make

test "saves a puzzle and its key, and the same seed makes them again" with scenarios {
  with_tool(() => {
    expect run_command("club --seed 7 --size 16")
      == CommandResult { stdout: "club/key-7.svg\nclub/puzzle-7.svg\n" }
    expect saved("club/puzzle-7.svg").starts_with("<svg ")
    expect saved("club/key-7.svg").contains("the Key")

    expect run_command("again --seed 7 --size 16").exit_code == 0
    expect saved("again/puzzle-7.svg") == saved("club/puzzle-7.svg")
    expect saved("again/key-7.svg") == saved("club/key-7.svg")
  })
}

// The tests in sheets.tests read the sheets for this same recipe.
test "the default options save the usual puzzle and its key" with scenarios {
  set_time_limit(120s)
  made = search.make(Recipe { seed: 7, size: 36, markers: 8, fog: 30 })
  with_tool(() => {
    expect run_command("club --seed 7").exit_code == 0
    expect saved("club/puzzle-7.svg") == sheets.puzzle_sheet(made)
    expect saved("club/key-7.svg") == sheets.key_sheet(made)
  })
}

// A club makes a lost key again from the printed seed and options.
test "at a level's defaults or the usual ones, typed or not, both sheets never change"
    with scenarios {
  set_time_limit(120s)
  (level, defaults, digest) = each(
    ("", "--size 36 --markers 8 --fog 30", "eda5ff364a3d6490"),
    ("--level easy", "--size 20 --markers 4 --fog 15", "6aa4723ef43784c6"),
    ("--level medium", "--size 36 --markers 8 --fog 35", "f41ce8c04dd10b87"),
    ("--level hard", "--size 36 --markers 6 --fog 50", "fe78a034c06c229f"),
  )

  typed = each("", defaults)
  with_tool(() => {
    result = run_command("club --seed 7 --tally {level} {typed}")
    both = result.stdout.lines().map(path => saved(path)).join("")
    expect codec.hex(sha256.sha256(both)[..8]) == digest
  })
}

test "both sheets print the seed and the options" with scenarios {
  with_tool(() => {
    expect run_command("club --seed 5 --size 14 --markers 3 --fog 20").exit_code == 0
    for name in ["key", "puzzle"] {
      expect footer("club/{name}-5.svg") == "5 · size 14 · markers 3 · fog 20"
    }
  })
}

test "a small map gets the usual page, and a large one a larger page" with scenarios {
  set_time_limit(120s)
  (folder, seed, options, page) = each(
    ("warm-up", 1, "--size 20 --markers 4 --fog 0", (210.0, 273.0)),
    ("club", 2, "--size 12 --markers 4", (210.0, 273.0)),
    ("club", 4, "--size 35", (210.0, 273.0)),
    ("club", 4, "--size 37", (215.2, 279.8)),
  )

  both = printed("{seed}", folder)
  with_tool(() => {
    expect run_command("{folder} --seed {seed} {options}") == CommandResult { stdout: both }
    for path in both.lines() {
      (width, height, _) = reader.millimeters(saved(path))
      expect (width, height) == page and reader.paper(saved(path)) == page
    }
  })
}

test "a level's options override its defaults, and both sheets print them and the level"
    with scenarios {
  set_time_limit(120s)
  (level, seed, options, shown) = each(
    ("easy", 2, "--markers 3 --fog 0", "size 20 · markers 3 · fog 0"),
    ("easy", 2, "--size 14", "size 14 · markers 4 · fog 15"),
    ("hard", 4, "--size 40 --markers 3 --fog 55", "size 40 · markers 3 · fog 55"),
  )

  with_tool(() => {
    expect run_command("club --seed {seed} --level {level} {options}")
      == CommandResult { stdout: printed("{seed}-{level}") }
    for path in printed("{seed}-{level}").lines() {
      expect footer(path) == "{seed} · {shown} · level {level}"
      expect saved(path).cut_text("font-size=\"42\">").1?.cut('<').0.ends_with(" ({level})") == true
    }
  })
}

test "one folder holds a seed's sheets at every level, each made with the level's defaults"
    with scenarios {
  set_time_limit(120s)
  defaults = [
    ("easy", "size 20 · markers 4 · fog 15"),
    ("medium", "size 36 · markers 8 · fog 35"),
    ("hard", "size 36 · markers 6 · fog 50"),
  ]

  with_tool(() => {
    for (level, _) in defaults {
      expect run_command("club --seed 1 --level {level}")
        == CommandResult { stdout: printed("1-{level}") }
    }

    for (level, options) in defaults {
      for path in printed("1-{level}").lines() {
        expect footer(path) == "1 · {options} · level {level}"
      }
    }
  })
}

test "a seed grows a different island at each level, and with none" with scenarios {
  set_time_limit(120s)
  with_tool(() => {
    islands = ["", "--level easy", "--level medium", "--level hard"].map(level => {
      key = run_command("club --seed 1 --size 20 --markers 1 --fog 50 {level}").stdout.lines()[0]
      reader.lines(saved(key), "coast")[0]
    })

    for i, island in islands { expect not islands[..i].has(island) }
  })
}

test "a warm-up's key doesn't have the island of the main puzzle with the same seed"
    with scenarios {
  set_time_limit(120s)
  options = each("--fog 0", "--markers 4")
  with_tool(() => {
    expect run_command("club --seed 7 --size 36 --markers 8 --fog 30")
      == CommandResult { stdout: printed("7") }
    expect run_command("warm-up --seed 7 {options}")
      == CommandResult { stdout: printed("7", "warm-up") }

    island = reader.lines(saved("club/key-7.svg"), "coast")[0]
    expect not reader.lines(saved("warm-up/key-7.svg"), "coast")[0].has(island[0])
  })
}

// The tally

test "--tally says how many markers the key has ashore, with a level or without" with scenarios {
  set_time_limit(120s)
  (command, label, ashore, rest) = each(
    ("club --seed 7 --tally", "7", 4, "8 markers are"),
    ("club --seed 7 --level easy --tally", "7-easy", 3, "4 markers are"),
    ("--tally club --seed 3 --level easy", "3-easy", 1, "4 markers is"),
    ("club --tally --seed 7 --level hard", "7-hard", 3, "6 markers are"),
    ("club --seed 5 --markers 26 --tally", "5", 12, "26 markers are"),
  )

  (key, puzzle) = paths(label)
  with_tool(() => {
    expect run_command(command) == CommandResult { stdout: printed(label) }
    expect reader.tally(saved(puzzle)) == "Check your answers: {ashore} of the {rest} ashore."
    expect reader.answers(saved(key)).count(answer => answer.is_ashore) == ashore
  })
}

test "a run without --tally makes the same key, and the same puzzle less that line" with scenarios {
  command = "club --seed 2 --size 12 --markers 5 --fog 10"
  with_tool(() => {
    expect run_command("{command} --tally") == CommandResult { stdout: printed("2") }
    (key, puzzle) = (saved("club/key-2.svg"), saved("club/puzzle-2.svg"))
    expect reader.tally(puzzle) == "Check your answers: 1 of the 5 markers is ashore."

    expect run_command(command) == CommandResult { stdout: printed("2") }
    expect saved("club/key-2.svg") == key
    expect saved("club/puzzle-2.svg").lines()
      == puzzle.lines().filter(line => not line.contains("Check your answers"))
  })
}

test "with no seed, the tally is that of the seed that was drawn" with scenarios {
  with_draws([2], () => {
    expect run_command("club --size 12 --markers 5 --fog 10 --tally")
      == CommandResult { stdout: printed("2") }
    expect reader.tally(saved("club/puzzle-2.svg"))
      == "Check your answers: 1 of the 5 markers is ashore."
  })
}

test "a tally that would give every answer away is left out, and the run says so" with scenarios {
  (seed, markers, to_try) = each(
    (1, 1, "more --markers"),
    (1, 3, "another --seed or more --markers"),
    (11, 3, "another --seed or more --markers"),
  )

  options = "--seed {seed} --size 12 --markers {markers} --fog 0"
  with_tool(() => {
    result = run_command("club {options} --tally")
    expect result.exit_code == 0 and result.stdout == printed("{seed}")
    expect result.stderr.contains("the tally is left out")
    expect result.stderr.ends_with(", so try {to_try}\n")

    expect run_command("plain {options}").stderr == ""
    for name in ["key", "puzzle"] {
      expect saved("club/{name}-{seed}.svg") == saved("plain/{name}-{seed}.svg")
    }
  })
}

test "--tally changes no refusal, and no message for a wrong option" with scenarios {
  (command, code) = each(
    ("club --seed 3 --level hard --fog 0", 1),
    ("club --seed 3 --level expert", 2),
    ("taken --seed 1 {quick}", 3),
  )

  with_tool(() => {
    result = run_command("{command} --tally")
    expect result == run_command(command) and result.exit_code == code and result.stdout == ""
  })
}

// Refusals

test "a puzzle that can't be made is reported, and nothing is created" with scenarios {
  set_time_limit(120s)
  (options, cause, to_try) = each(
    (
      "--seed 1 --size 12 --markers 26",
      "the folds have no room for that many markers",
      "fewer or a larger --size",
    ),
    (
      "--seed 1 --size 12 --markers 12 --fog 60",
      "that much fog would cut a marker off",
      "less, fewer markers or a larger --size",
    ),
    (
      "--seed 36 --size 12 --markers 8 --fog 60",
      "the key's routes would overlap",
      "fewer markers, less fog or a larger --size",
    ),
  )

  with_tool(() => {
    changes = changes_tried()
    expect run_command("club {options}")
      == CommandResult { exit_code: 1, stderr: "ashore: {cause}, so try {to_try}\n" }
    expect changes_tried() == changes
  })
}

test "a level that can't be met is named, and nothing is saved or removed" with scenarios {
  set_time_limit(120s)
  (level, options, to_try) = each(
    ("easy", "--size 12 --markers 26", "try fewer"),
    ("medium", "--fog 0", "try more --fog"),
    ("hard", "--fog 0", "try more --fog"),
    ("medium", "--size 12 --markers 1 --fog 1", "try more --fog"),
  )

  with_tool(() => {
    (key, puzzle) = paths("3-{level}")
    plant_old(puzzle)

    result = run_command("club --seed 3 --level {level} {options}")
    expect result.exit_code == 1 and result.stdout == ""
    expect result.stderr.contains("level {level}") and result.stderr.contains(to_try)
    expect read_file(key) is none and is_old(puzzle)
  })
}

test "advice leaves out what's already at its limit" with scenarios {
  set_time_limit(120s)
  (options, code, to_try) = each(
    ("--seed 42599 --level hard --size 12 --fog 60", 1, "fewer markers or a larger --size"),
    ("--seed 1 --level hard --size 12 --markers 1 --fog 1", 1, "more --fog or a larger --size"),
    ("--seed 1 --markers 1 --tally", 0, "more --markers"),
  )

  with_tool(() => {
    result = run_command("club {options}")
    expect result.exit_code == code and result.stderr.ends_with(", so try {to_try}\n")
    expect result.stdout == if code == 0 { printed("1") } else { "" }
  })
}
