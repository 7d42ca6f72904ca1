# Notes

## Open questions about the spec
- The spec doesn't say what the known spot is. Here it's a ship, which is always in the open sea.
- It doesn't say how wide a gap has to be to be seen. Here it's several times the width of the pen,
  and a more winding coast gets a larger picture rather than narrower gaps.

## Rules that must always hold
1. The coast is one closed curve, and it never touches itself.
2. The gaps between its folds are wide enough to see.
3. Every marker can be decided without entering the fog.
4. The key's count is odd exactly when the two ends of its route are on opposite sides.
5. The key's answers agree with the land that it colors, and with what a reader finds on the puzzle.
6. The puzzle doesn't give its answers away.
