# Reviews

## 2027-01-09, of 30ede10
**No bug found.**

What was tried:
- 8,280 runs with `--tally`, at every level and with none, mostly at sizes 12 to 44 and eight at 200.
  None panicked. A separate program read the SVG of the 7,909 that made a puzzle, and found nothing
  wrong in the answers, counts, dots, tally, share of fog, coast in sight, routes near fog or markers,
  levels' ranges, clear lines at hard, or short ways (up to size 80).
- The edges of each option, odd folder names, `..`, a linked folder, a link, pipe or folder with a
  sheet's name, output that can't be written, and twelve runs at once, with one seed and with none.
- Six sheets in Chromium, two printed to PDF, and `slow/levels.sh`.
- Slits in the fog with no level: no hidden shore showed past the outline on 100 sheets at `--fog 60`.

### For the owner to decide
None of these breaks what SPEC.md, README.md or NOTES.md promises, but each could hurt a user.

1. **One seed's sheets can give away another's answers.** Only the level and the size change a seed's
   island. `--seed 7 --fog 0` has the island and all eight spots of `--seed 7`, and
   `--seed 7 --markers 4` has three of them. So a warm-up's key colors the main puzzle's map, if they
   share a seed and a size. Nothing warns of it.
2. **A save that fails loses the old puzzle.** Run `club --seed 7`, make `club/key-7.svg` a link to a
   copy of itself, and run it again. It exits with 3, and `puzzle-7.svg` is gone, though the key was
   never replaced. NOTES.md gives that order, but neither README.md nor the message says that
   anything was removed. The options on the old key make the puzzle again.
3. **Refusing a poster can take 20 minutes, in silence.** That's
   `--seed 1 --level hard --size 200 --markers 26 --fog 20`, on a busy machine.
   `--seed 1 --level medium --size 200 --fog 1` took 4½. README.md says "several minutes".
4. **With no level, guessing "ashore" pays on the first and last letters.** With `--markers 26`, over
   seeds 0 to 199, A was ashore 146 times and Z 149. NOTES.md says so, but rule 6 has no exception.
5. **The puzzle's file gives every answer away,** as README.md warns. The direction of the nearest
   stretch of shore told the side of 800 markers out of 800. It matters if a sheet is sent as a file.
6. **A tally that's left out is a strong hint** to a group that usually gets one, since one marker
   then settles the rest. That was 26 of seeds 0 to 199 at easy. It's the open question in NOTES.md.
7. **A ruler can cross fewer shores than "eight directions" suggests.** Four of those lines go to the
   map's corners, and not at 45 degrees. On `--seed 271671` a line at 45 degrees crosses 3 shores, where
   the eight cross at least 5, and on `--seed 761111 --level easy` one crosses 1.
8. **A refusal can advise what's impossible.** `--seed 938272 --level hard --size 16 --fog 60` says
   "try more --fog" first, though 60 is the most. It does go on to suggest fewer markers or a larger size.

## 2027-01-09, a second review, of 490ce79
**No bug found.**

What was tried, where the first review hadn't looked:
- 17,923 runs with seeds drawn from the first million: 15,271 at sizes 12 to 16, 1,435 on small, crowded
  and foggy maps, 826 at the levels' defaults, and 391 at sizes 45 to 199. None panicked, and none was
  refused at a level's defaults or above size 44. On every key, routes that part never share a corner
  again, and the coast is at least 70 from the ship's circle and 114 from the frame.
- The pixels that Chromium paints, for 40 pairs of sheets at every level and at sizes 12 to 200. Each
  route crosses as many lines on the puzzle as the key says, up to 211, and meets no fog. The color
  around each marker on the key agrees with its answer.
- Both sheets printed to PDF at twelve sizes from 12 to 97. Each is one page of the right size.
- 300 signals aimed at the moment of saving, and a limit on a file's size. No sheet was cut short, and
  no puzzle was left without its own key. A signal stops a poster at once.
- Ways to write an option, such as `--seed=7`, `007`, an option given twice and the largest seed.
- README.md's poster and its hard sheet of size 40, and hard at `--fog 40`, with 24 to 40 seeds each. All
  were made. `--seed 1 --level hard --size 200 --markers 26 --fog 60` took 142 seconds and 135 MB.

### For the owner to decide
These add to the first review's list. None is a bug, but each could hurt a user.

9. **A different size doesn't hide a seed's answers.** Item 1 says that the sheets have to share a size,
   but nearby sizes grow nearly the same island: compare `--seed 7` with `--seed 7 --size 37`. Over seeds
   0 to 49, the key at size 35, 37 or 40, scaled to fit, had the right color at all 400 of the default
   sheet's markers. At size 30 it had 396, and at size 20 it was no help, with 207.
10. **On the beginners' sheets, a marker far from the middle nearly gives its answer away.** Over seeds 0
    to 199 at easy, 130 of the 146 markers more than 60 mm from the map's middle were ashore, and all 28
    beyond 70 mm. With `--size 12 --markers 4`, all 118 beyond 65 mm were at sea. You let the outermost
    markers' lean stand, but NOTES.md's figures are by letter and much milder, and it has none for a level.
11. **A wrong folder is only reported once the puzzle is made.** With a plain file for the folder,
    `--seed 1 --size 100` works for 5 seconds and then exits with 3. A poster at a level can take minutes.
