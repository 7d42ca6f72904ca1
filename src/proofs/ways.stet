// Why no way has crossed fewer shores than the count of the tile that it's in.
part of ways

spec fn is_square<T: Exact>(rows: [List<T>], size: Int) -> Bool {
  rows.size == size and every row in 0..size { rows[row].size == size }
}

spec fn is_marked(
  before: [List<Bool>],
  after: [List<Bool>],
  rows: (Int, Int),
  columns: (Int, Int),
) -> Bool {
  is_square(before, before.size) and is_square(after, before.size) and every row in 0..after.size {
    every column in 0..after.size {
      after[row][column]
        == (before[row][column] or (rows.0 <= row < rows.1 and columns.0 <= column < columns.1))
    }
  }
}

spec fn holds(tile: Tile, point: Point) -> Bool {
  tile.column * tile_width <= point.x <= (tile.column + 1) * tile_width
    and tile.row * tile_width <= point.y <= (tile.row + 1) * tile_width
}

spec fn is_apart(row: Int, column: Int, step: Segment) -> Bool {
  max(step.from.x, step.to.x) < column * tile_width
    or (column + 1) * tile_width < min(step.from.x, step.to.x)
    or max(step.from.y, step.to.y) < row * tile_width
    or (row + 1) * tile_width < min(step.from.y, step.to.y)
}

// None of the coast's first steps touches the tile.
spec fn is_clear(tile: Tile, shore: Coast, steps: Int) -> Bool {
  steps <= shore.points.size
    and every i in 0..steps { is_apart(tile.row, tile.column, shore.step(i)) }
}

spec fn has_tile<T: Exact>(rows: [List<T>], tile: Tile) -> Bool {
  tile.row < rows.size and tile.column < rows[tile.row].size
}

spec fn are_clear_unless(is_touched: [List<Bool>], shore: Coast, steps: Int) -> Bool {
  every tile: Tile {
    if has_tile(is_touched, tile) and not is_touched[tile.row][tile.column] {
      is_clear(tile, shore, steps)
    }
  }
}

spec fn are_true_to(grounds: [List<Ground>], shore: Coast) -> Bool {
  every tile: Tile {
    if has_tile(grounds, tile) and grounds[tile.row][tile.column] != :mixed {
      is_clear(tile, shore, shore.points.size)
        and is_inside(shore, tile.corner()) == (grounds[tile.row][tile.column] == :land)
    }
  }
}

spec fn are_deep_in_fog(is_fogged: [List<Bool>], puffs: [Puff]) -> Bool {
  every tile: Tile {
    if has_tile(is_fogged, tile) and is_fogged[tile.row][tile.column] {
      any puff in puffs { is_inside_puff(tile, puff) }
    }
  }
}

proof fn clear_tile_has_one_side(tile: Tile, point: Point, shore: Coast) {
  claim if is_clear(tile, shore, shore.points.size) and holds(tile, point) {
    is_inside(shore, point) == is_inside(shore, tile.corner())
  }

  if is_clear(tile, shore, shore.points.size) and holds(tile, point) {
    sides.stays_on_its_side(shore, Segment { from: point, to: tile.corner() })
  }
}

proof fn neighbors_share_a_side(tile: Tile, next: Tile, shore: Coast) {
  claim if (tile.row - next.row).abs() + (tile.column - next.column).abs() <= 1
      and is_clear(tile, shore, shore.points.size)
      and is_clear(next, shore, shore.points.size) {
    is_inside(shore, next.corner()) == is_inside(shore, tile.corner())
  }

  // One of the two tiles has the other's corner on its edge.
  clear_tile_has_one_side(tile, next.corner(), shore)
  clear_tile_has_one_side(next, tile.corner(), shore)
}

proof fn fogged_tile_is_deep(point: Point, puff: Puff) {
  claim if is_inside_puff(tile_at(point), puff) { is_deep_in(point, puff) }

  squares_keep_order(point.x - puff.center.x, furthest(tile_at(point).column, puff.center.x))
  squares_keep_order(point.y - puff.center.y, furthest(tile_at(point).row, puff.center.y))
}

proof fn squares_keep_order(near: Int, far: Int) {
  require near.abs() <= far
  claim square(near) <= far * far
}

proof fn counts_never_overshoot(
  survey: Survey,
  island: Island,
  puffs: [Puff],
  way: [Point],
  i: Int,
) {
  require is_square(survey.grounds, island.width / tile_width + 1),
    are_true_to(survey.grounds, island.shore)
  require is_square(survey.is_fogged, island.width / tile_width + 1),
    are_deep_in_fog(survey.is_fogged, puffs)
  require survey.is_sound(island.ship), is_way(island, puffs, way), 0 <= i < way.size
  claim changes_of_side(island.shore, way, i) >= survey.count_at(tile_at(way[i]))
  claim (changes_of_side(island.shore, way, i) % 2 == 1) == is_inside(island.shore, way[i])
  decreases i

  prove survey.is_sound_at(tile_at(way[i]), island.ship)

  clear_tile_has_one_side(tile_at(way[i]), way[i], island.shore)
  if i > 0 {
    counts_never_overshoot(survey, island, puffs, way, i - 1)
    prove every puff in puffs { not is_inside_puff(tile_at(way[i]), puff) } by {
      fogged_tile_is_deep(way[i], puff)
    }
  }
}
