# Ashore or at Sea

This program makes puzzles for a math club. Each has one enormously winding coastline, partly hidden by
fog, and asks which of its lettered markers are on land. A reader starts at the ship, finds a way
through the fog, and counts the shores on the way: an odd count ends ashore. Each puzzle comes with a
key, which colors the land and draws a counting route to each marker.

## Making and printing a puzzle
In this folder, build the program, and then run it with the name of a folder for the sheets:

    stet release -o out/ashore
    out/ashore club --seed 7

That takes under a second once it's built. It saves the key and the puzzle, and prints their paths:

    club/key-7.svg
    club/puzzle-7.svg

Open each file in a browser, and print it from there. Hand out the puzzle, and keep the key. The page
is 210 by 273 mm, which fits A4 or Letter paper. Both sheets show the seed and the options, so you can
make them again.

For another puzzle, give another seed, or leave `--seed` out. A run with `--seed` replaces that seed's
files. Without it, a run draws a seed for which the folder has neither a key nor a puzzle, even while
other runs are saving there.

## Options
| Option | Range | Default | |
|-|-|-|-|
| `--seed` | 0 or more | random | The same seed and options make the same puzzle |
| `--level` | easy, medium or hard | none | How hard it is. A level has its own defaults for the next three |
| `--size` | 12 to 200 | 36 | About how many channels lie across the island |
| `--markers` | 1 to 26 | 8 | How many spots to ask about |
| `--fog` | 0 to 60 | 30 | The percentage of the coast to hide |
| `--tally` | (no value) | off | Says on the puzzle how many markers are ashore |

Markers stop at 26 because they're lettered, fog at 60% because the routes need the rest, and the size
at 200, which is a poster over a meter wide. These two commands make a warm-up and a smaller poster:

    out/ashore warm-up --size 20 --markers 4 --fog 0
    out/ashore poster --size 80 --markers 20 --fog 50

Up to size 36 the page stays the same, and a smaller island is enlarged to fill its frame. From there
up a channel is about 5 mm wide, so a larger island gets a larger page. To print a poster at its true
size, save it from the browser as a PDF. On smaller paper it's shrunk to fit, gaps and all.

A seed grows an unrelated island for each level, size, number of markers and fog, so a warm-up's key is
no help with the main puzzle.

## Levels
Without a level, a marker may be at the end of an open channel, or 45 shores along the key's route.
With one, every marker keeps to its row of this table:

| `--level` | The key's count is | No way to it crosses fewer than | Size | Markers | Fog |
|-|-|-|-|-|-|
| `easy` | 2 to 7 | (no rule) | 20 | 4 | 15 |
| `medium` | 2 to 11 | 2 shores | 36 | 8 | 35 |
| `hard` | 4 to 15 | 4 shores | 36 | 6 | 50 |

A way is any path that stays out of the fog, from the ship or from anywhere on the frame, through any
gap however narrow. The key's routes start at the ship, and needn't have the fewest crossings. At
hard a ruler is no help either: every straight line from a marker to the frame or the ship runs into
fog. The last three columns are defaults, which `--size`, `--markers` and `--fog` override.

    out/ashore club --seed 7 --level easy
    out/ashore club --seed 7 --level hard --size 40 --markers 3 --fog 55

The files are `key-SEED-LEVEL.svg` and `puzzle-SEED-LEVEL.svg`, and both show the level. A run only
touches its own two names, so one folder can hold every group's sheets.

## Letting readers check their answers
One missed shore flips an answer. With `--tally`, the puzzle has one more line below the answer boxes,
so that a reader whose total is different knows to count again, without seeing the key:

    out/ashore club --seed 7 --tally

> Check your answers: 4 of the 8 markers are ashore.

It works with or without a level. The map, the key, the line of options, the page's size and the files'
names stay the same, so a key that's already printed still serves. Two slips can cancel out, so the
right total doesn't prove that every answer is right.

If all of the markers are ashore, or none is, the total would give every answer away. Then the puzzle
is saved without the line, and the run says so on standard error, and still exits with 0. That's about
one sheet in 8 with four markers, as at easy, one in 128 with eight, and every sheet with one marker.
Try more markers, or another seed if you have at least two.

## Limits and warnings
### Some options can't be met
If the markers, the fog or the routes don't fit, or no puzzle that meets the level is found, the run is
refused. It says what to change, saves and removes nothing, and exits with 1. Medium and hard can't be
met with `--fog 0`, and with the usual size and markers, hard needs about `--fog 40`. A wrong option
exits with 2.

### A poster can take a long time
With no level, the largest puzzle takes about half a minute. At a level's defaults a puzzle takes a
second or two, and giving up on a level takes about half a minute at the usual size. At a level, a
poster of size 200 can take several minutes to make, and much longer to refuse. The program prints
nothing while it works. Refusing `--seed 1 --level hard --size 200 --markers 26 --fog 20` took
18 minutes on a busy machine.

### A save can fail
If a file can't be saved, the run exits with 3. If the folder, or a name on the way to it, is a plain
file, that's reported as soon as the options are read. A full disk, a limit on a file's size, or a link
or folder with the key's name leaves both old sheets as they were, and no other file. If some other
failure costs an old sheet, the message says which.

### Some keys from earlier versions can't be made again
Earlier versions grew one island for several sets of options. Where size, markers and fog all have
their defaults, for a level or for none, typed or not, the sheets are what they always were.
**Any other sheet from an earlier version has changed, along with its tally, and its key can't be made
again,** so keep that key. Running its seed again in the same folder replaces it.

### The puzzle is meant for paper
Anyone who has the program can make the key from the printed seed, and the order of the points in the
puzzle's file shows which side of each shore is land.

### Markers near the rim can be guessed
A puzzle isn't meant to give its answers away, but that rule has a limit. The outermost spots that are
deep enough for a marker are nearly all on one side, so a reader who knows which can guess those
without counting. Over seeds 0 to 199, these were the markers more than 70 mm from the map's middle:

| Options | Markers that far out | Ashore | At sea |
|-|-|-|-|
| the defaults | 62 of 1,600 | 59 | 3 |
| `--level easy` | 28 of 800 | 28 | 0 |
| `--level medium` | 37 of 1,600 | 35 | 2 |
| `--level hard` | none of 1,200 | | |
| `--markers 26` | 153 of 5,200 | 142 | 11 |
| `--size 12 --markers 4` | 42 of 800 | 0 | 42 |

It begins further in. Beyond 60 mm, 259 of 363 were ashore with the defaults and 130 of 146 at easy,
and 157 of 168 were at sea with `--size 12 --markers 4`.

### With no level, the fog can have a slit
The puzzle leaves out each step of the coast that has both ends under the fog. With no level, such a
step can lie across a slit in the fog, and a reader who slipped through it would miss a shore. A slit
is at most 16 map units wide, which is under a millimeter on the usual page. The fog's outline covers
12 of those, so what could show is narrower than the pen. None showed on 300 sheets. The levels leave
no such slit.

## What's proved, and what's only tested
The proofs are about a puzzle as the program works it out. Reading the options that you type, and
drawing the puzzle as SVG, are only tested. The proofs also say nothing of a run that panics or never
ends.

Distances are in map units, of which 100 are about 5 mm, or more below size 36. The shore is drawn
13 wide. Land is what's inside the coast, by the even-odd rule.

### Proved
- A route's count is the number of times that it crosses the coast. It's odd exactly when the route's
  two ends are on opposite sides.
- A marker's answer is "ashore" exactly when it's on land, which is exactly when its count is odd.
- A puzzle has as many markers as were asked for, and its fog covers at least the share of the coast's
  points that was asked for.
- Markers lie deep in the folds along eight straight lines: up, down, left, right, and to each of the
  map's corners. Each line crosses at least 2 shores on the smallest map, 5 on the usual one, and 25
  on the largest. A line at another angle may cross fewer. Spots are picked by trying those lines, and
  it's checked on every run that each route ends at the spot that was picked.
- The puzzle's sheet is drawn without the routes or the answers, apart from a tally's total. It depends
  only on that total, the options, the ship, the fog, the markers' spots and the stretches of coast
  that are in sight. Picking out those stretches is only tested. The printed seed and the puzzle's
  file can still give the answers away, as the limits above say.
- A puzzle has a tally exactly when `--tally` was given and there are markers on both sides, so it
  never says all or none. Its total is the number of markers that are ashore.
- With one seed, runs that differ in level, size, markers or fog are given different streams of random
  numbers. That their islands are then unrelated is only tested.
- A puzzle is only refused after eight tries at growing and marking an island, unless it's medium or
  hard with no fog.
- The sheets' paths aren't printed until both are saved.
- A run with no `--seed` never replaces or removes a file.

### Checked on every run
Each puzzle is checked in exact arithmetic before anything is saved. It's proved that no puzzle skips
these checks, and that what passes them has these properties:
- The coast is one closed curve, made of steps up to 16 long. No two steps share a point unless one
  follows the other, and then it turns by 45 degrees at most.
- Two of the coast's points that are more than ten steps apart along the shore are at least 60 apart.
- The ship is at sea, and each marker is at least 48 from the shore.
- Each marker has a route from the ship that stays at least 55 from the fog, and never touches the
  coast without crossing it.
- No two routes cross between their corners. That they don't cross at a corner is only tested.
- The key's dots are at least 34 apart, and at least 28 from any route that doesn't count them. A dot
  is drawn 42 wide, so two may touch at their rims.
- The coast, the markers and the routes are at least 40 inside the map's frame.
- The circle that holds the ship's picture is inside the frame, off the coast, and at least 55 from
  the fog.
- At a level, each of the key's counts is in the level's range.
- Every way to a marker crosses at least 2 shores at medium, and 4 at hard. The proof is of ways that
  move one unit at a time, across or down the map. They may stray 2 into the fog, so that no gap is
  too narrow for them.
- At hard, every straight line from a marker to the frame, or to a square around the ship's picture,
  runs into the fog.

### Only tested
- **Finding a puzzle.** It's only tested that one is found at all, and that sample seeds go on making
  the same sheets. Scripts in `slow/`, which are run by hand, make the largest size at each level, and
  check that at a level's defaults, seeds 0 to 199 each take under five seconds.
- **Fairness.** Markers are on land about half the time, even on crowded or very foggy maps, though
  those near the rim can be guessed. At a level's defaults, each letter is ashore 35% to 65% of the
  time. A key has the right color at about half of the markers of a puzzle that differs in one option.
- **A tidy map.** Markers are spread out and lettered from the top down. Routes cross the shore
  squarely, miss the other markers and have a dot at each crossing. The fog doesn't hide much more than
  was asked for, and at a level it lies over the coast and leaves no slit.
- **What the sheets say.** A test reader that sees only the puzzle has to reach the key's answers, and
  others look for short ways and clear lines. The puzzle draws just the coast that's in sight. Sheets
  are read at sizes from 12 up to the default, and one is solved at size 80. At size 200, only the
  key's list of answers and the tally are read.
- **How the sheets look.** The colors, the lettering, the layers, the tally's place and the page's size
  are tested with a small model of an SVG viewer, and not a real one. Printing was only tried by hand,
  to PDF in Chromium.
- **Saving and messages.** The sheets are saved under the paths that are printed, and a run with no
  `--seed` finds a free seed. A failing disk, a kill, a power cut or two runs at once never leave a
  puzzle without its own key, and a failed save names any old sheet that it lost. No message suggests
  an option outside its range.
