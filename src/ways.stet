// Finds the shortcuts that a reader could take: ways from the frame or the ship that stay out of
// the fog, and cross few shores. It cuts the map into tiles, and gives the reader the benefit of
// every doubt. So it may see a shortcut where there's none, but it never misses one.
import ./coast { Coast }
import ./fog { Puff }
import ./geometry { Point }
import ./sides

// This is small enough that the two shores of a channel are never in neighboring tiles.
const tile_width = 16

// A way may stray this far into the fog, so that no gap is too narrow for it.
const leeway = 2

// A tile that the coast may touch is `mixed`. A way moves through those for free, and pays when it
// comes out on the other side.
type Ground = sea | land | mixed

// The tiles go row by row. Each includes its edges.
type Tiles { columns: Int, grounds: List<Ground> }

fn Tiles.of(shore: Coast, width: Int) -> Tiles {
  columns = width / tile_width + 1
  var is_touched = List.filled(columns * columns, false)
  for i in 0..shore.points.size {
    step = shore.step(i)
    (left, right) = span(step.from.x, step.to.x, columns)
    (top, bottom) = span(step.from.y, step.to.y, columns)
    for row in top..bottom {
      for column in left..right { is_touched[row * columns + column] = true }
    }
  }

  // Asking for a point's side is slow, so each answer is spread as far as the coast allows.
  var grounds = List.filled(columns * columns, Ground.mixed)
  for first in 0..grounds.size {
    if is_touched[first] or grounds[first] != :mixed { continue }
    ground: Ground = if sides.is_land(shore, corner(first, columns)) { :land } else { :sea }
    var waiting: List<Int> = [first]
    while waiting.pop() is some(tile) {
      if is_touched[tile] or grounds[tile] != :mixed { continue }
      grounds[tile] = ground
      waiting.extend(neighbors(tile, columns))
    }
  }

  Tiles { columns, grounds }
}

// The rows or columns of the map that have some point from a to b.
fn span(a: Int, b: Int, columns: Int) -> (Int, Int) {
  (max(min(a, b) - 1, 0) / tile_width, min(max(a, b) / tile_width + 1, columns))
}

fn tile_at(point: Point, columns: Int) -> Int {
  point.y / tile_width * columns + point.x / tile_width
}

fn corner(tile: Int, columns: Int) -> Point {
  Point { x: tile % columns * tile_width, y: tile / columns * tile_width }
}

// At the map's edge, a tile stands in for the neighbor that it lacks.
fn neighbors(tile: Int, columns: Int) -> [Int; 4] {
  (row, column) = (tile / columns, tile % columns)
  [
    if column > 0 { tile - 1 } else { tile },
    if column + 1 < columns { tile + 1 } else { tile },
    if row > 0 { tile - columns } else { tile },
    if row + 1 < columns { tile + columns } else { tile },
  ]
}

// A tile only stops a way if all of it is inside one puff.
fn fogged_tiles(puffs: [Puff], columns: Int) -> List<Bool> {
  var is_fogged = List.filled(columns * columns, false)
  for puff in puffs {
    (left, right) = span(puff.center.x - puff.radius, puff.center.x + puff.radius, columns)
    (top, bottom) = span(puff.center.y - puff.radius, puff.center.y + puff.radius, columns)
    reach = max(puff.radius - leeway, 0)
    for row in top..bottom {
      for column in left..right {
        (x, y) = (furthest(column, puff.center.x), furthest(row, puff.center.y))
        if x * x + y * y < reach * reach { is_fogged[row * columns + column] = true }
      }
    }
  }

  is_fogged
}

// How far it is from a coordinate to the far edge of a row or a column.
fn furthest(index: Int, from: Int) -> Int {
  max(from - index * tile_width, (index + 1) * tile_width - from)
}

// The least that a way's count can be once it's on this ground. An odd count is on land.
fn count_on(ground: Ground, count: Int) -> Int {
  if ground == :mixed or (ground == :land) == (count % 2 == 1) { count } else { count + 1 }
}

fn Tiles.starts(self, ship: Point) -> List<Int> {
  var starts: List<Int> = [tile_at(ship, @columns)]
  for i in 0..@columns {
    starts.extend([i, (@columns - 1) * @columns + i, i * @columns, i * @columns + @columns - 1])
  }

  starts
}

// No way to a tile crosses fewer shores than its count, and `came_from` leads back along the best.
type Reach { counts: List<Int>, came_from: List<Int> }

// Counts go no higher than `enough`.
fn Tiles.reach(self, ship: Point, is_fogged: [Bool], enough: Int) -> Reach {
  var counts = List.filled(@grounds.size, enough)
  var came_from = List.filled_by(@grounds.size, tile => tile)
  var waiting = Deque<Int>()
  for start in @starts(ship) {
    counts[start] = 0
    waiting.push_back(start)
  }

  for count in 0..enough {
    var later = Deque<Int>()
    while waiting.pop_front() is some(tile) {
      for next in neighbors(tile, @columns) {
        next_count = count_on(@grounds[next], count)
        if is_fogged[next] or next_count >= counts[next] { continue }
        counts[next] = next_count
        came_from[next] = tile
        if next_count == count { waiting.push_back(next) } else { later.push_back(next) }
      }
    }

    waiting = later
  }

  Reach { counts, came_from }
}

// Returns points all along a way to each of the spots that may have one with fewer than `fewest`
// shores.
pub fn shortcuts(
  shore: Coast,
  width: Int,
  ship: Point,
  puffs: [Puff],
  spots: [Point],
  fewest: Int,
) -> List<List<Point>> {
  if fewest == 0 { return [] }

  tiles = Tiles.of(shore, width)
  reach = tiles.reach(ship, fogged_tiles(puffs, tiles.columns), fewest)
  spots.filter_map(spot => {
    var tile = tile_at(spot, tiles.columns), way: List<Point> = [spot]
    if reach.counts[tile] >= fewest { return none }
    while reach.came_from[tile] != tile {
      tile = reach.came_from[tile]
      way.push(corner(tile, tiles.columns))
    }

    way
  })
}
