fn segment(x1: Coordinate, y1: Coordinate, x2: Coordinate, y2: Coordinate) -> Segment {
  Segment { from: Point { x: x1, y: y1 }, to: Point { x: x2, y: y2 } }
}

test "segments cross, miss, or only touch" {
  base = segment(0, 5, 10, 5)
  expect base.crosses(segment(4, 0, 6, 9)) and not base.misses(segment(4, 0, 6, 9))

  beside = each(segment(0, 6, 10, 6), segment(11, 5, 20, 5), segment(9, 0, 14, 9))
  expect base.misses(beside) and not base.crosses(beside)

  touching = each(segment(4, 5, 4, 9), segment(10, 5, 12, 9), segment(8, 5, 20, 5), base)
  expect not base.misses(touching) and not base.crosses(touching)
}

test "distance is measured to the middle of a segment, or else to its nearer end" {
  base = segment(10, 10, 20, 10)
  center = each(Point { x: 15, y: 15 }, Point { x: 7, y: 6 }, Point { x: 24, y: 13 })
  expect base.keeps_away(center, 5) and not base.keeps_away(center, 6)
}

test "a segment with no length is a point" {
  dot = segment(3, 3, 3, 3)
  expect dot.keeps_away(Point { x: 3, y: 8 }, 5) and not dot.keeps_away(Point { x: 3, y: 8 }, 6)
}

test "the largest coordinates don't overflow" {
  expect segment(0, 0, 30_000, 30_000).keeps_away(Point { x: 30_000, y: 0 }, 21_213)
  expect not segment(0, 0, 30_000, 30_000).keeps_away(Point { x: 30_000, y: 0 }, 30_000)
}
