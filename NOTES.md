# Notes

## Open questions about the spec
None.

## Rules that must always hold
1. The coast is one closed curve, and it never touches itself.
2. The gaps between its folds are wide enough to see.
3. Every marker can be decided without entering the fog.
4. The key's count is odd exactly when the two ends of its route are on opposite sides.
5. The key's answers agree with the land that it colors, and with what a reader finds on the puzzle.
6. The puzzle doesn't give its answers away, except that markers near the rim can be guessed, as
   README.md says.
7. The coast, the ship, the markers and the routes are inside the map's frame.
8. The dots along a route on the key add up to its count, and no two routes cross.
9. No sheet's words are smaller than those on the default sheet.
10. A run with no `--seed` never replaces or removes a sheet.
11. At a level, every count on the key is within the level's range.
12. No way to a marker crosses fewer shores than its level says. A way starts at the ship or anywhere
    on the frame, and may use any gap in the fog, however narrow.
13. At hard, every straight line from a marker to the frame or the ship runs into fog.
14. The number in a tally is the number of markers that the key says are ashore.
15. `--tally` changes nothing in the map, the key, the line of options, the page's size or the files'
    names. Without it, a run's files and messages have no trace of it, apart from the help and the
    hints for a mistyped option.
16. A puzzle is never left without its own key, and a run that reports a failure never loses an old
    sheet without saying so.
17. A key is no help with a puzzle of another level, size, number of markers or fog.
18. No message suggests an option outside its range.

They all hold at every level, and with `--tally`.

## Other rules
- The known spot is a ship, which is always in the open sea.
- A gap is wide enough to see if it's several times the width of the pen. So an island above size 36
  gets a larger page, and not narrower gaps.
- Markers stop at 26 because they're lettered, fog at 60% because routes need the rest, and the size
  at 200, which is a poster over a meter wide.
- Readers get paper and not files. So the puzzle prints its seed, which makes the key again, and its
  file lists every shore with the land on the same hand, which gives away every answer.
- A coin decides each marker's side, so now and then they're all on the same one. A toss is only kept
  if its opposite would have left room for the markers, the fog and the routes too, so neither side
  is favored. On a crowded map, that keeps the split close to half and half, and options that only
  fit with most markers on one side are refused.
- Land and sea are equally likely over all the markers, but the outermost spots that are deep enough
  tend to be on one side. So with no level, the first and last letters are ashore about 60% of the
  time on the usual map, about 70% with 26 markers, and under a third of the time at size 12.
- At a level, the coins are tossed letter by letter, so no letter leans to either side. Each letter
  keeps to its own band of the map, so a few fewer markers fit than with no level.
- Markers are lettered from the top of the map down. Each has several shores between it and the map's
  edge in each of eight directions: at least 2 on the smallest map, and 5 on the usual one.
- `--fog` is the least that's hidden. The last cloud may hide a little more.
- Fog never covers the ship or a marker, so with many markers most of it lies around the rim.
- The key's routes branch from each other, so one may not be the shortest way to its marker.
- If an island has no room for the markers, the fog or the routes, up to seven more are grown before
  giving up.
- At a level, each island gets up to eight sets of markers, each nearer to the middle than the last,
  since those take less fog to hide. If none meets the level, the run is refused, even if some puzzle
  could have. It never hides more than `--fog` asks for to meet one. Medium and hard with no fog are
  refused at once.
- A line to the ship is one to any part of its picture, and a line that only grazes the fog counts as
  clear.
- At a level's defaults, every seed from 0 to 199 makes a puzzle within five seconds.
- At every level the fog comes in ragged banks over the coast, and not as a fence in the open sea.
- The puzzle leaves out a step of the coast that has both ends under the fog. At a level, no such step
  lies across a gap between two puffs, where a way could cross it unseen.
- Both sheets print the seed and the options. A level is beside the title, and ends the options.
- A tally is centered between the answer boxes and the line of options, in words at least as large as
  the boxes', and overlaps nothing. With 13 markers or more, the boxes move up 2 mm on the usual page
  to make room for it.
- A run only looks at and touches its own two names, so one seed can have sheets at every level.
- A run writes both sheets in full under hidden names, so the disk needs room for the old pair and the
  new. Only then does one with `--seed` remove the old puzzle. The key gets its name next, and the
  puzzle last. A kill can leave a key alone, or a hidden file. Runs that share a folder take turns.
- Advice leaves out a change that the option's range doesn't allow, and the usual size when it's already
  that. The rest keeps its order. If nothing remains, it suggests another seed.
- A wrong option is reported first, then a file in the folder's way, then a refusal, and then any other
  trouble with the folder. A refused run creates nothing, not even the folder.
- A link with the key's name stops a save. A link or an empty folder with the puzzle's name is replaced.
- A run with `--seed` that can't print its paths says that the sheets were replaced, unless its reader
  has just gone, as with `| true`. Then it ends quietly with 141.
- A drawn seed is below a million at first, and the range grows by one with each seed that's taken, so
  no folder is too full. Anything with a sheet's name takes its seed, even a folder or a broken link.
  If another run takes the seed while the puzzle is being made, a new puzzle is made.
