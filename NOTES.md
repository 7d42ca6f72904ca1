# Notes

## Open questions about the spec
- The spec doesn't say what the known spot is. Here it's a ship, which is always in the open sea.
- It doesn't say how wide a gap has to be to be seen. Here it's several times the width of the pen,
  and a more winding coast gets a larger picture rather than narrower gaps.
- It gives no limits. Markers stop at 26 because they're lettered, fog at 60% because routes need the
  rest, and the size at 200, which is a poster over a meter wide.
- It doesn't say how little a guess should pay. Land and sea are equally likely over all the markers,
  but the outermost spots that are deep enough tend to be on one side. So the first and last letters
  are ashore about 60% of the time on the usual map, nearly 75% with 26 markers, and under a third of
  the time at size 12. Evening that out would take another way to place markers, and would change
  every seed's puzzle.
- It doesn't say whether readers get the puzzle's file, or only paper. Here it's paper. In the file,
  every shore is listed with the land on the same hand, which gives away every answer, and the printed
  seed makes the key again. To hand out files, the shores could be listed in a neutral order and the
  seed left off the puzzle.
- It doesn't say how small the print may be. The words shrink with the page, so the instructions are
  about 6 points at size 20 and 4 at size 12. Small maps could be enlarged to fill an A4 page instead,
  and their channels would then be wider than 5 mm.
- It doesn't say whether a run may replace an earlier puzzle. Here even one with no `--seed` does, if
  it draws a seed that's already in the folder, which is one chance in a million for each puzzle
  there. It could draw again instead.

## Rules that must always hold
1. The coast is one closed curve, and it never touches itself.
2. The gaps between its folds are wide enough to see.
3. Every marker can be decided without entering the fog.
4. The key's count is odd exactly when the two ends of its route are on opposite sides.
5. The key's answers agree with the land that it colors, and with what a reader finds on the puzzle.
6. The puzzle doesn't give its answers away.
7. The coast, the ship, the markers and the routes are inside the map's frame.
8. The dots along a route on the key add up to its count, and no two routes cross.

## Other rules
- A coin decides each marker's side, so now and then they're all on the same one. A toss is only kept
  if its opposite would have left room for the markers, the fog and the routes too, so neither side
  is favored. On a crowded map, that keeps the split close to half and half, and options that only
  fit with most markers on one side are refused.
- Markers are lettered from the top of the map down. Each has several shores between it and the map's
  edge in each of eight directions: at least 2 on the smallest map, and 5 on the usual one.
- `--fog` is the least that's hidden. The last cloud may hide a little more.
- Fog never covers the ship or a marker, so with many markers most of it lies around the rim.
- The key's routes branch from each other, so one may not be the shortest way to its marker.
- If an island has no room for the markers, the fog or the routes, up to seven more are grown before
  giving up.
- Both sheets print the seed and the options. A run replaces any files for the same seed in its
  folder. It removes the old puzzle and then saves the key first, so that a failure never leaves a
  puzzle without its own key. Runs that share a folder take turns to save.
