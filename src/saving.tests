// These tests run the real main on a simulated machine, and look at what it does to the folder.
import tasks
import server/scenarios { CommandResult, read_file, run_command, start_command, write_file }
import ./club { changes_tried, club_files, footer, is_old, paths, plant_old, printed, quick, saved }
import ./main { with_draws, with_tool }

// What an earlier run may have left of a seed's sheets.
const old_sheets: List<List<Text>> = [[], ["key"], ["puzzle"], ["key", "puzzle"]]

// Leaves just these sheets of seed 7 in the folder.
fn start_with(names: [Text]) {
  scenarios.main_host()
    .edit_disk(disk => disk.files.retain((path, _) => not path.starts_with("club/")))
  for name in names { plant_old("club/{name}-7.svg") }
}

// Which names a run takes

test "a run that's given a seed replaces that seed's files" with scenarios {
  with_tool(() => {
    for path in printed("7").lines() { plant_old(path) }
    expect run_command("club --seed 7 --size 16") == CommandResult { stdout: printed("7") }
    for path in printed("7").lines() { expect footer(path) == "7 · size 16 · markers 8 · fog 30" }
  })
}

test "a run at a level touches only its own two names" with scenarios {
  others = ["club/key-7.svg/notes.txt", "club/puzzle-7.svg", "club/puzzle-7-hard.svg"]
  with_tool(() => {
    for path in others[..] + ["club/key-7-easy.svg"] { plant_old(path) }

    expect run_command("club --seed 7 --level easy") == CommandResult { stdout: printed("7-easy") }
    expect footer("club/key-7-easy.svg") == "7 · size 20 · markers 4 · fog 15 · level easy"
    expect others.all(path => is_old(path))
  })
}

test "the largest seed is saved in a folder that has to be made, parents and all" with scenarios {
  (folder, seed) = ("club/spring/week-1", "9223372036854775807")
  with_tool(() => {
    result = run_command("{folder} --seed {seed} --size 12 --markers 2")
    expect result == CommandResult { stdout: printed(seed, folder) }
    for path in result.stdout.lines() {
      expect footer(path) == "{seed} · size 12 · markers 2 · fog 30"
    }
  })
}

test "with no seed, the files are named for the one that was drawn" with scenarios {
  with_tool(() => {
    path = run_command("club --size 16").stdout.lines()[1]
    seed = path.trim_prefix("club/puzzle-").trim_suffix(".svg")
    expect run_command("again --size 16 --seed {seed}").exit_code == 0
    expect saved("again/puzzle-{seed}.svg") == saved(path)
  })
}

test "with no seed, a run passes over every seed that has a key or a puzzle" with scenarios {
  set_time_limit(120s)
  kinds = [each(old_sheets), each(old_sheets), []]
  earlier = [0, 1, 2].flat_map(seed => kinds[seed].map(kind => "club/{kind}-{seed}.svg"))
  free = kinds.find_where(found => found.is_empty()) else panic("the last seed is free")
  with_draws([0, 1, 2], () => {
    for path in earlier { plant_old(path) }

    expect run_command("club {quick}") == CommandResult { stdout: printed("{free}") }
    expect earlier.all(path => is_old(path))
    for path in printed("{free}").lines() {
      expect footer(path) == "{free} · size 12 · markers 1 · fog 0"
    }
  })
}

test "with no seed, only the run's own two names have to be free" with scenarios {
  taken = "club/{each("key", "puzzle")}-7-easy.svg"
  with_draws([7, 8], () => {
    for path in [taken, "club/key-8.svg", "club/key-8-hard.svg"] { plant_old(path) }

    expect run_command("club --level easy {quick}") == CommandResult { stdout: printed("8-easy") }
    expect run_command("club {quick}") == CommandResult { stdout: printed("7") }
    expect is_old(taken)
  })
}

test "with no seed, a run that keeps missing goes on past the first million" with scenarios {
  with_draws([1_000_000], () => {
    plant_old("club/key-999999.svg")
    expect run_command("club {quick}") == CommandResult { stdout: printed("1000000") }
  })
}

// Something in the way

test "a plain file for the folder is reported before a refusal, or a poster's work" with scenarios {
  with_tool(() => {
    expect run_command("taken --seed 3 --level hard --fog 0")
      == CommandResult { exit_code: 3, stderr: "ashore: \"taken\": it isn't a folder\n" }
    expect run_command("taken/posters --seed 1 --level hard --size 200 --markers 26 --fog 20")
      == CommandResult { exit_code: 3, stderr: "ashore: \"taken/posters\": it isn't a folder\n" }
  })
}

test "a wrong option comes first, then a file in the folder's way, and a refusal creates nothing"
    with scenarios {
  (folder, is_blocked) = each(
    ("taken", true),
    ("taken/", true),
    ("taken/a/b", true),
    ("club/notes.txt", true),
    ("club/puzzle-7.svg", true),
    ("./club/notes.txt/a", true),
    ("club", false),
    ("club/a/b", false),
    ("new", false),
  )

  command = "{folder} {each("--seed 3", "")} --level medium --fog 0"
  with_tool(() => {
    write_file("club/notes.txt", "a plain file\n")
    plant_old("club/puzzle-7.svg")
    changes = changes_tried()
    expect run_command("{command} --size 11").exit_code == 2

    result = run_command(command)
    if is_blocked {
      expect result
        == CommandResult { exit_code: 3, stderr: "ashore: \"{folder}\": it isn't a folder\n" }
    } else {
      expect result.exit_code == 1
    }

    expect changes_tried() == changes
  })
}

test "a folder with one sheet's name stops the save, and leaves the other as it was"
    with scenarios {
  set_time_limit(120s)
  (blocked, other, options) = each(
    ("key-7.svg", "puzzle-7.svg", ""),
    ("key-7.svg", "puzzle-7.svg", "--size 16"),
    ("puzzle-7.svg", "key-7.svg", "--size 16"),
  )

  has_other = each(false, true)
  with_tool(() => {
    write_file("club/{blocked}/notes.txt", "a folder has the sheet's name\n")
    if has_other { plant_old("club/{other}") }
    before = club_files()

    result = run_command("club --seed 7 {options}")
    expect result.exit_code == 3 and result.stdout == "" and result.stderr.contains(blocked)
    expect club_files() == before
  })
}

// A disk that's full or failing, or output that's lost

test "a limit on a file's size, or a full disk, leaves both old sheets and nothing else"
    with scenarios {
  is_full = each(false, true)
  with_tool(() => {
    expect run_command("club --seed 7 {quick}").exit_code == 0
    before = club_files()
    scenarios.main_host().edit_disk(disk => {
      if is_full { disk.free_bytes = 0 } else { disk.max_file_size = 2000 }
    })

    result = run_command("club --seed 7 --size 16")
    expect result.exit_code == 3 and result.stdout == "" and result.stderr.contains("-7.svg")
    expect club_files() == before
  })
}

test "however little room there is, a run saves both sheets or changes nothing" with scenarios {
  set_time_limit(120s)
  (names, seed) = (each(old_sheets), each("--seed 7", ""))
  with_draws([8], () => {
    for room in 0..1_000_000 by 2000 {
      start_with(names)
      before = club_files()
      scenarios.main_host().edit_disk(disk => { disk.free_bytes = room })

      result = run_command("club {seed} {quick}")
      scenarios.main_host().edit_disk(disk => { disk.free_bytes = 1_000_000 })
      if result.exit_code == 0 {
        expect result.stdout.lines().count(path => saved(path).ends_with("</svg>\n")) == 2
        return
      }

      expect result.exit_code == 3 and club_files() == before
    }

    panic("a megabyte should be enough")
  })
}

test "whichever call to the disk fails, the message names just the old sheets that were lost"
    with scenarios {
  set_time_limit(120s)
  names = each(old_sheets)
  with_tool(() => {
    for call in 0..1000 {
      start_with(names)
      scenarios.main_host().edit_disk(disk => { disk.failing_calls = [call] })

      result = run_command("club --seed 7 {quick}")
      if scenarios.main_host().edit_disk(disk => not disk.failing_calls.is_empty()) {
        expect result.exit_code == 0 and call > 0
        return
      }

      (key, puzzle) = paths("7")
      if is_old(puzzle) {
        expect if names.has("key") { is_old(key) } else { read_file(key) is none }
      } else if footer(puzzle) is some(options) {
        expect footer(key) == options
      }

      if result.exit_code == 0 { continue }
      expect result.exit_code == 3
      for name in ["key", "puzzle"] {
        expect result.stderr.contains("the old {name} was lost")
          == (names.has(name) and not is_old("club/{name}-7.svg"))
      }
    }

    panic("a save shouldn't take a thousand calls")
  })
}

test "if the disk stops answering, the message warns of every old sheet that may be gone"
    with scenarios {
  set_time_limit(120s)
  with_tool(() => {
    var has_warned = false
    for call in 0..1000 {
      start_with(["key", "puzzle"])
      scenarios.main_host().edit_disk(disk => { disk.failing_calls = [call] + List.filled(99, 0) })

      result = run_command("club --seed 7 {quick}")
      scenarios.main_host().edit_disk(disk => { disk.failing_calls = [] })
      if result.exit_code == 0 { break }

      has_warned = has_warned or result.stderr.contains("the old puzzle may be lost")
      for name in ["key", "puzzle"] {
        expect is_old("club/{name}-7.svg") or result.stderr.contains("the old {name} ")
      }
    }

    expect has_warned
  })
}

test "whatever goes wrong, a puzzle is never left without its own key, nor lost in silence"
    with scenarios {
  set_time_limit(120s)
  with_tool(() => {
    for path in printed("1").lines() { plant_old(path) }

    result = simulate(() => run_command("club --seed 1 --size 12 --markers 2 --fog 0"))

    if footer("club/puzzle-1.svg") is some(options) { expect footer("club/key-1.svg") == options }
    if result.exit_code == 3 {
      expect result.stdout == ""
      for name in ["key", "puzzle"] {
        expect is_old("club/{name}-1.svg") or result.stderr.contains("the old {name} ")
      }
    }

    if result.exit_code == 0 or result.stdout != "" {
      expect footer("club/puzzle-1.svg") == "1 · size 12 · markers 2 · fog 0"
    }
  })
}

test "whatever goes wrong, a run with no seed keeps old sheets and saves its key first"
    with scenarios {
  set_time_limit(120s)
  with_draws([7, 8], () => {
    for path in printed("7").lines() { plant_old(path) }

    result = simulate(() => run_command("club {quick}"))

    expect printed("7").lines().all(path => is_old(path))
    if footer("club/puzzle-8.svg") is some(options) { expect footer("club/key-8.svg") == options }
    if result.exit_code == 3 { expect result.stdout == "" }
    if result.exit_code == 0 or result.stdout != "" {
      expect footer("club/puzzle-8.svg") == "8 · size 12 · markers 1 · fog 0"
    }
  })
}

test "a run whose output nobody reads still saves both sheets" with scenarios {
  with_tool(() => {
    expect run_command("club --seed 5 --size 12 --markers 1").exit_code == 0
    unread = start_command("club --seed 5 --size 12 --markers 2")
    unread.close_output()
    expect unread.wait_for_exit(1m) == 141
    for name in ["key", "puzzle"] {
      expect footer("club/{name}-5.svg") == "5 · size 12 · markers 2 · fog 30"
    }
  })
}

// Runs at the same time

test "two runs at once with the same seed leave a puzzle with its own key" with scenarios {
  set_time_limit(120s)
  command = "club --seed 1 --size 12 --fog 0"
  with_tool(() => scenarios.check_concurrent("{command} --markers 1", "{command} --markers 2"))
}

test "runs at once that draw the same seeds each keep a puzzle of their own" with scenarios {
  set_time_limit(120s)
  with_draws([7, 8, 9], () => {
    results = simulate(only: [], () => {
      tasks.map_index(3, i => run_command("club --size 12 --markers {i + 1} --fog 0"))
    })

    expect results.map(result => result.stdout).sorted()
      == [printed("7"), printed("8"), printed("9")]
    for i, result in results {
      expect result.exit_code == 0
      for path in result.stdout.lines() { expect footer(path)?.contains("markers {i + 1}") == true }
    }
  })
}

test "a run with no seed takes turns with another that draws or is given the same one"
    with scenarios {
  set_time_limit(120s)
  (fresh, given) = ("club {quick}", "club --seed 7 --size 12 --markers 2 --fog 0")
  (first, second) =
    each((fresh, "club --size 12 --markers 2 --fog 0"), (fresh, given), (given, fresh))
  with_draws([7, 8], () => scenarios.check_concurrent(first, second))
}
