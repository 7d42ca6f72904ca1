# Notes

## Open questions about the spec
None.

## Rules that must always hold
1. The coast is one closed curve that never touches itself, and the gaps between its folds are wide
   enough to see, which is several times the width of the pen.
2. Every marker can be decided without entering the fog.
3. The key's count is odd exactly when the two ends of its route are on opposite sides. The dots along
   a route add up to its count, and no two routes cross.
4. The key's answers agree with the land that it colors, with what a reader finds on the puzzle, and
   with the number in a tally.
5. The puzzle doesn't give its answers away, except that markers near the rim can be guessed, as
   README.md says. A key is no help with a puzzle of another level, size, number of markers or fog.
6. The coast, the ship, the markers and the routes are inside the map's frame.
7. No sheet's words are smaller than those on the default sheet.
8. A puzzle meets its level. Every count on the key is within the level's range, and no way to a marker
   crosses fewer shores than the level says. A way starts at the ship or anywhere on the frame, and may
   use any gap in the fog, however narrow. At hard, every straight line from a marker to the frame or
   the ship runs into fog.
9. `--tally` only adds its line to the puzzle, and makes room for it. It has no effect on the map, the
   key, the line of options, the page's size or the files' names.
10. A puzzle is never left without its own key. A run with no `--seed` never replaces or removes a
    sheet, and a run that reports a failure never loses an old one without saying so.
11. No message suggests an option outside its range.

## Other rules
### Markers
- Markers are lettered from the top of the map down. Each has several shores between it and the map's
  edge along eight straight lines: up, down, left, right, and to each of the map's corners.
- A coin decides each marker's side, so now and then they're all on the same one. A toss is only kept
  if its opposite would have left room for the markers, the fog and the routes too, so neither side
  is favored. On a crowded map, that keeps the split close to half and half, and options that only
  fit with most markers on one side are refused.
- With no level, the first and last letters lean to the side that the rim does. They're ashore about
  60% of the time on the usual map, about 70% with 26 markers, and under a third of the time at size
  12. At a level, the coins are tossed letter by letter, so no letter leans. Each then keeps to its own
  band of the map, so a few fewer markers fit.
- At a level, each island gets up to eight sets of markers, each nearer to the middle than the last,
  since those take less fog to hide. If none meets the level, the run is refused, even if some puzzle
  could have.

### Fog and routes
- The fog stops with the cloud that hides as much as `--fog` asks for, even if more would meet a level.
  That last cloud may hide a little more.
- The fog comes in ragged banks over the coast, and not as a fence in the open sea. It never covers the
  ship, which is in the open sea, or a marker, so with many markers most of it lies around the rim.
- At hard, a line to the ship is one to any part of its picture, and a line that only grazes the fog
  counts as clear.
- The key's routes branch from each other, so one may not be the shortest way to its marker.

### The sheets
- A level is printed beside the title, and at the end of the line of options.
- A tally is centered between the answer boxes and the line of options, in words at least as large as
  the boxes', and overlaps nothing. With 13 markers or more, the boxes move up 2 mm on the usual page
  to make room for it.

### Saving
- A run writes both sheets in full under hidden names, so the disk needs room for the old pair and the
  new. Only then does one with `--seed` remove the old puzzle, or a link with its name. An empty folder
  with that name is replaced too. The key gets its name next, and the puzzle last. A kill can leave a
  key alone, or a hidden file. Runs that share a folder take turns.
- A drawn seed is below a million at first, and the range grows by one with each seed that's taken, so
  no folder is too full. Anything with a sheet's name takes its seed, even a folder or a broken link.
  If another run takes the seed while the puzzle is being made, a new puzzle is made.

### Messages
- A wrong option is reported first, then a file in the folder's way, then a refusal, and then any other
  trouble with the folder. Medium and hard with no fog are refused at once. A refused run creates
  nothing, not even the folder.
- Advice leaves out a change that the option's range doesn't allow, and the usual size when it's already
  that. The rest keeps its order. If nothing remains, it suggests another seed.
- A run with `--seed` that can't print its paths says that the sheets were replaced, unless its reader
  has just gone, as with `| true`. Then it ends quietly with 141.
