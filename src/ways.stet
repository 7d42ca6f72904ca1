// Finds the shortcuts that a reader could take: ways from the frame or the ship that stay out of
// the fog, and cross few shores. It cuts the map into tiles, and gives the reader the benefit of
// every doubt. So it may see a shortcut where there's none, but it never misses one.
part proofs/ways

import ./coast { Coast }
import ./fog { Puff }
import ./geometry { Coordinate, Point, Segment, square }
import ./island { Island }
import ./sides { is_inside }

// This is small enough that the two shores of a channel are never in neighboring tiles.
const tile_width = 20

// A way may stray this far into the fog, so that no gap is too narrow for it.
const leeway = 2

// A way starts at the ship or on the frame, and moves one unit at a time, across or down the map.
// It never goes more than 2 into the fog.
pub spec fn is_way(island: Island, puffs: [Puff], way: [Point]) -> Bool {
  (width, ship) = (island.width, island.ship)
  way.size > 0
    and (way[0] == ship or way[0].x == 0 or way[0].y == 0 or way[0].x == width or way[0].y == width)
    and (every i in 0..way.size {
      way[i].x <= width and way[i].y <= width and not is_deep_in_fog(way[i], puffs)
    })
    and every i in 1..way.size {
      (way[i].x - way[i - 1].x).abs() + (way[i].y - way[i - 1].y).abs() <= 1
    }
}

spec fn is_deep_in_fog(point: Point, puffs: [Puff]) -> Bool {
  any puff in puffs { is_deep_in(point, puff) }
}

spec fn is_deep_in(point: Point, puff: Puff) -> Bool {
  puff.radius > 2
    and square(point.x - puff.center.x) + square(point.y - puff.center.y) < square(puff.radius - 2)
}

// How many times a way goes between land and sea before it reaches its point `i`.
pub spec fn changes_of_side(shore: Coast, way: [Point], i: Int) -> Int {
  claim result >= 0

  if not (0 < i < way.size) { return 0 }
  changes_of_side(shore, way, i - 1)
    + if is_inside(shore, way[i - 1]) != is_inside(shore, way[i]) { 1 } else { 0 }
}

pub spec fn has_no_shortcut(island: Island, puffs: [Puff], spot: Point, fewest: Int) -> Bool {
  every way: List<Point> {
    if is_way(island, puffs, way) and way[way.size - 1] == spot {
      changes_of_side(island.shore, way, way.size - 1) >= fewest
    }
  }
}

// A tile includes its edges. What's known about the tiles is kept in square lists, by row and
// column.
data Tile { row: Index, column: Index }
type Index = Int where 0 <= it <= 30_000 / tile_width

fn tile_at(point: Point) -> Tile {
  Tile { row: point.y / tile_width, column: point.x / tile_width }
}

fn Tile.corner(self) -> Point { Point { x: @column * tile_width, y: @row * tile_width } }

// At the map's edge, a tile stands in for the neighbor that it lacks.
fn Tile.neighbors(self, size: Int) -> [Tile; 4] {
  [
    Tile { row: @row, column: max(@column - 1, 0) },
    Tile { row: @row, column: min(@column + 1, size - 1) },
    Tile { row: max(@row - 1, 0), column: @column },
    Tile { row: min(@row + 1, size - 1), column: @column },
  ]
}

// The rows or columns of the map that have some point from a to b.
fn span(a: Int, b: Int, size: Int) -> (Int, Int) {
  (max(min(a, b) - 1, 0) / tile_width, min(max(a, b) / tile_width + 1, size))
}

// A tile that the coast may touch is `mixed`. A way moves through those for free, and pays when it
// comes out on the other side.
type Ground = sea | land | mixed

fn touched_tiles(shore: Coast, size: Size) -> List<List<Bool>> {
  claim is_square(result, size) and are_clear_unless(result, shore, shore.points.size)

  var is_touched = List.filled(size, List.filled(size, false))
  for i in 0..shore.points.size {
    step = shore.step(i)
    mark(edit is_touched, span(step.from.y, step.to.y, size), span(step.from.x, step.to.x, size))
  }

  is_touched
}

fn mark(edit marks: List<List<Bool>>, rows: (Int, Int), columns: (Int, Int)) {
  proved require is_square(marks, marks.size)
  claim is_marked(old marks, marks, rows, columns)

  for row in rows.0..rows.1 {
    spec before = marks
    for column in columns.0..columns.1 {
      invariant is_marked(before, marks, (row, row + 1), (columns.0, column))

      marks[row][column] = true
    }
  }
}

fn grounds_of(shore: Coast, size: Size) -> List<List<Ground>> {
  claim is_square(result, size) and are_true_to(result, shore)

  is_touched = touched_tiles(shore, size)
  var grounds = List.filled(size, List.filled(size, Ground.mixed))
  for row in 0..size {
    for column in 0..size {
      if not is_touched[row][column] and grounds[row][column] == :mixed {
        flood(edit grounds, Tile { row, column }, is_touched, shore)
      }
    }
  }

  grounds
}

// Asking for a point's side is slow, so each answer is spread as far as the coast allows.
fn flood(edit grounds: List<List<Ground>>, first: Tile, is_touched: [List<Bool>], shore: Coast) {
  proved require is_square(grounds, grounds.size), is_square(is_touched, grounds.size)
  proved require are_true_to(grounds, shore), are_clear_unless(is_touched, shore, shore.points.size)
  claim is_square(grounds, (old grounds).size) and are_true_to(grounds, shore)

  is_land = sides.is_land(shore, first.corner())
  var waiting: List<Tile> = [first]
  while waiting.pop() is some(tile) {
    invariant is_square(grounds, (old grounds).size) and are_true_to(grounds, shore)
    invariant every each in waiting {
      if is_clear(each, shore, shore.points.size) { is_inside(shore, each.corner()) == is_land }
    }

    if is_touched[tile.row][tile.column] or grounds[tile.row][tile.column] != :mixed { continue }
    grounds[tile.row][tile.column] = if is_land { :land } else { :sea }
    for next in tile.neighbors(grounds.size) {
      proof neighbors_share_a_side(tile, next, shore)
      waiting.push(next)
    }
  }
}

// A tile only stops a way if all of it is inside one puff.
fn fogged_tiles(puffs: [Puff], size: Size) -> List<List<Bool>> {
  claim is_square(result, size) and are_deep_in_fog(result, puffs)

  var is_fogged = List.filled(size, List.filled(size, false))
  for puff in puffs {
    (left, right) = span(puff.center.x - puff.radius, puff.center.x + puff.radius, size)
    (top, bottom) = span(puff.center.y - puff.radius, puff.center.y + puff.radius, size)
    for row in top..bottom {
      for column in left..right {
        if is_inside_puff(Tile { row, column }, puff) { is_fogged[row][column] = true }
      }
    }
  }

  is_fogged
}

fn is_inside_puff(tile: Tile, puff: Puff) -> Bool {
  (x, y) = (furthest(tile.column, puff.center.x), furthest(tile.row, puff.center.y))
  reach = puff.radius - leeway
  reach > 0 and x * x + y * y < reach * reach
}

// How far it is from a coordinate to the far edge of a row or a column.
fn furthest(index: Index, from: Coordinate) -> Int {
  max(from - index * tile_width, (index + 1) * tile_width - from)
}

// The least that a way's count can be once it's on this ground. An odd count is on land.
fn count_on(ground: Ground, count: Int) -> Int {
  if ground == :mixed or (ground == :land) == (count % 2 == 1) { count } else { count + 1 }
}

// No way to a tile crosses fewer shores than its count, and `came_from` leads back along the best.
type Survey {
  grounds: List<List<Ground>>,
  is_fogged: List<List<Bool>>,
  counts: List<List<Int>>,
  came_from: List<List<Tile?>>,
}

// Counts go no higher than `enough`.
fn Survey.of(island: Island, puffs: [Puff], enough: Int) -> Survey {
  claim is_square(result.grounds, island.width / tile_width + 1)
    and are_true_to(result.grounds, island.shore)
  claim is_square(result.is_fogged, island.width / tile_width + 1)
    and are_deep_in_fog(result.is_fogged, puffs)

  size = island.width / tile_width + 1
  (grounds, is_fogged) = (grounds_of(island.shore, size), fogged_tiles(puffs, size))
  var counts = List.filled(size, List.filled(size, enough))
  var came_from = List.filled(size, List<Tile?>.filled(size, none))
  var waiting = Deque<Tile>()
  for start in starts(island.ship, size) {
    counts[start.row][start.column] = 0
    waiting.push_back(start)
  }

  for count in 0..enough {
    var later = Deque<Tile>()
    while waiting.pop_front() is some(tile) {
      for next in tile.neighbors(size) {
        Tile { row, column } = next
        next_count = count_on(grounds[row][column], count)
        if is_fogged[row][column] or next_count >= counts[row][column] { continue }
        counts[row][column] = next_count
        came_from[row][column] = tile
        if next_count == count { waiting.push_back(next) } else { later.push_back(next) }
      }
    }

    waiting = later
  }

  Survey { grounds, is_fogged, counts, came_from }
}

fn starts(ship: Point, size: Int) -> List<Tile> {
  var tiles: List<Tile> = [tile_at(ship)]
  for i in 0..size {
    for edge in [0, size - 1] {
      tiles.extend([Tile { row: edge, column: i }, Tile { row: i, column: edge }])
    }
  }

  tiles
}

fn Survey.count_at(self, tile: Tile) -> Int { @counts[tile.row][tile.column] }

// Returns points all along a way to each of the spots that may have one with fewer than `fewest`
// shores.
pub fn shortcuts(island: Island, puffs: [Puff], spots: [Point], fewest: Int) -> List<List<Point>> {
  if fewest == 0 { return [] }

  survey = Survey.of(island, puffs, fewest)
  spots.filter_map(spot => {
    var tile = tile_at(spot), way: List<Point> = [spot]
    if survey.count_at(tile) >= fewest { return none }
    while survey.came_from[tile.row][tile.column] is some(earlier) {
      tile = earlier
      way.push(tile.corner())
    }

    way
  })
}

// The search only proposes the counts. They're right if each way starts at sea with none, and they
// never rise faster than a way's would.
fn Survey.is_sound(self, ship: Point) -> Bool {
  size = @grounds.size
  @counts.size == size and @counts.all(row => row.size == size) and every row in 0..size {
    every column in 0..size { @is_sound_at(Tile { row, column }, ship) }
  }
}

fn Survey.is_sound_at(self, tile: Tile, ship: Point) -> Bool {
  (Tile { row, column }, size) = (tile, @grounds.size)
  is_start = tile == tile_at(ship) or min(row, column) == 0 or max(row, column) == size - 1
  (not is_start or (@grounds[row][column] == :sea and @count_at(tile) == 0))
    and (@is_fogged[row][column]
      or tile.neighbors(size)
        .all(from => @count_at(tile) <= count_on(@grounds[row][column], @count_at(from))))
}

// Returns true only if no way to any of the spots crosses fewer than `fewest` shores.
pub fn are_guarded(island: Island, puffs: [Puff], spots: [Point], fewest: Int) -> Bool {
  claim if result {
    every spot in spots { has_no_shortcut(island, puffs, spot, fewest) }
  }

  if fewest == 0 { return true }

  survey = Survey.of(island, puffs, fewest)
  if not survey.is_sound(island.ship) { return false }

  prove every way: List<Point> {
    if is_way(island, puffs, way) {
      changes_of_side(island.shore, way, way.size - 1)
        >= survey.count_at(tile_at(way[way.size - 1]))
    }
  } by {
    counts_never_overshoot(survey, island, puffs, way, way.size - 1)
  }

  spots.all(spot => survey.count_at(tile_at(spot)) >= fewest)
}
