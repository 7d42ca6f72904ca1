// Files the items of a list by where they are, so that a search only has to look at those nearby.
import ./geometry { Point }

const cell_width = 64

// Cells go row by row, and the items of cell n are at `starts[n]..starts[n + 1]` in `indexes`.
pub type Grid { columns: Int, starts: List<Int>, indexes: List<Int> }

pub fn Grid.of(points: [Point]) -> Grid {
  var columns = 1
  for point in points {
    columns = max(columns, max(point.x, point.y) / cell_width + 1)
  }

  cells = points.map(point => point.y / cell_width * columns + point.x / cell_width)
  var starts = List.filled(columns * columns + 1, 0)
  for cell in cells { starts[cell] += 1 }
  for cell in 1..starts.size { starts[cell] += starts[cell - 1] }

  var indexes = List.filled(points.size, 0)
  for index, cell in reverse cells {
    starts[cell] -= 1
    indexes[starts[cell]] = index
  }

  Grid { columns, starts, indexes }
}

// Visits the index of every point within `reach` of the box that has corners at a and b, and
// perhaps of a few that are further away.
pub inline fn Grid.each_near(self, a: Point, b: Point, reach: Int, visit: fn(Int)) {
  (left, right) = @span(a.x, b.x, reach)
  (top, bottom) = @span(a.y, b.y, reach)
  for row in top..bottom {
    first = row * @columns
    for index in @indexes[@starts[first + left]..@starts[first + right]] { visit(index) }
  }
}

// The rows or columns that the search overlaps. There's nothing to find beyond the grid's edges.
fn Grid.span(self, a: Int, b: Int, reach: Int) -> (Int, Int) {
  first = max(min(a, b) - reach, 0) / cell_width
  last = (max(a, b) + reach) / cell_width
  (min(first, @columns), min(last + 1, @columns))
}

type Small = Int where 0 <= it <= 400

test "finds each point that's in reach, once" (
  spots: [(Small, Small)],
  x: Small,
  y: Small,
  reach: Small,
) {
  points = spots.map(spot => Point { x: spot.0, y: spot.1 })
  center = Point { x, y }
  var visits = List.filled(points.size, 0)
  Grid.of(points).each_near(center, center, reach, index => { visits[index] += 1 })
  for index, point in points {
    expect visits[index] <= 1
    if point.is_within(reach + 1, center) { expect visits[index] == 1 }
  }
}
