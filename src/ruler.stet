// Finds the straight lines from a marker that a ruler could follow without running into the fog.
import ./fog { Puff }
import ./geometry { Distance, Point, Segment }

// Lines are tried to points this far apart, and each has to go `bite` deep into a puff. That's more
// than half the stride, so the lines between them run into the fog as well.
const stride = 16
const bite = 10

// A square that a line may end on: the map's frame, or the one around the ship's picture.
pub data Square { left: Int, top: Int, width: Int }

pub fn Square.sides(self) -> [Segment; 4] {
  (right, bottom) = (@left + @width, @top + @width)
  [
    Segment { from: Point { x: @left, y: @top }, to: Point { x: right, y: @top } },
    Segment { from: Point { x: @left, y: bottom }, to: Point { x: right, y: bottom } },
    Segment { from: Point { x: @left, y: @top }, to: Point { x: @left, y: bottom } },
    Segment { from: Point { x: right, y: @top }, to: Point { x: right, y: bottom } },
  ]
}

// The frame's sides, and those of a square around the ship, which any line to its picture crosses.
pub fn goals(width: Int, ship: Point, ship_radius: Int) -> List<Segment> {
  frame = Square { left: 0, top: 0, width }
  berth = Square { left: ship.x - ship_radius, top: ship.y - ship_radius, width: 2 * ship_radius }
  frame.sides()[..] + berth.sides()[..]
}

// Returns lines from the spot to the goals that miss the fog, or only graze it. If there are none,
// every line to any point of a goal runs into it.
pub fn clear_lines(spot: Point, goals: [Segment], puffs: [Puff]) -> List<Segment> {
  goals.flat_map(goal => {
    length = goal.to.x - goal.from.x + goal.to.y - goal.from.y
    List
      .filled_by(length.ceil_div(stride) + 1, i => Segment { from: spot, to: stop(goal, i) })
      .filter(line => puffs.all(puff => line.keeps_away(puff.center, max(puff.radius - bite, 0))))
  })
}

// The point that's this many strides along a goal, which runs to the right or down.
fn stop(goal: Segment, strides: Int) -> Point {
  Point {
    x: min(goal.from.x + strides * stride, goal.to.x),
    y: min(goal.from.y + strides * stride, goal.to.y),
  }
}
