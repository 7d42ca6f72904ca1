# Ashore or at Sea

Makes puzzles for a math club. Each has one enormously winding coastline, partly hidden by fog, and
asks which of its lettered markers are on land. A reader starts at the ship, finds a way through the
fog, and counts the shores on the way: an odd count ends ashore. The key colors the land, and draws a
counting route to each marker.

    stet release -o out/ashore
    out/ashore club --seed 7

That saves `club/puzzle-7.svg` and `club/key-7.svg`, which fit A4 or Letter paper. Open them in a
browser to print them.

| Option | Range | Default | |
|-|-|-|-|
| `--seed` | 0 or more | random | The same seed and options make the same puzzle |
| `--size` | 12 to 200 | 36 | About how many channels lie across the island |
| `--markers` | 1 to 26 | 8 | How many spots to ask about |
| `--fog` | 0 to 60 | 30 | The percentage of the coast to hide |

    out/ashore warm-up --size 20 --markers 4 --fog 0
    out/ashore poster --size 80 --markers 20 --fog 50

A channel is about 5 mm wide at any size, so a larger island gets a larger page. The default takes
under a second, and the largest about 20 seconds. The exit code is 1 if the markers or the fog don't
fit, 2 for a wrong option, and 3 if a file can't be saved.

## How sure it is
Distances are in map units, of which 100 are about 5 mm. The shore is drawn 13 wide.

**Proved, for any coast and route:** a route's count is the number of times that it crosses the
coast, and it's odd exactly when its two ends are on opposite sides. Land is what the even-odd rule
says is inside the coast. Each answer that's worked out for the key is "ashore" exactly when the
marker is on land, which is exactly when its count is odd.

**Checked on every run,** in exact arithmetic, before anything is saved. It's proved that no puzzle
skips these checks, and that what passes them has these properties:
- The coast is one closed curve, made of steps up to 16 long. No two steps share a point unless one
  follows the other, and then it turns by 45 degrees at most.
- Two of its points that are more than ten steps apart along the shore are at least 60 apart.
- The ship is at sea, and each marker is at least 48 from the shore.
- Each marker has a route from the ship that stays at least 55 from the fog, and never touches the
  coast without crossing it.

**Only tested:**
- That a puzzle is found at all, with as many markers and as much fog as were asked for.
- That markers are deep in the folds, and are on land about half the time.
- That routes cross the shore squarely, and where the key's dots go.
- The SVG itself. A test reader that sees only the puzzle's text walks around the fog and has to reach
  the key's answers. The puzzle's file has no answers in it, nor the coast that's under the fog.
