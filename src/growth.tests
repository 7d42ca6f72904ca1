import ./sides

fn grown(size: MapSize, seed: Int) -> Coast {
  var rng = random.new(seed)
  grow(size, edit rng) else panic("the coast was refused")
}

test "the coast fills the map with channels, about half of them land" {
  size = each(12, 20)
  shore = grown(size, each(1..=3))

  // A square that's ruled with lines a channel apart has this much line in it.
  full_length = F64(size * size * channel_width)
  expect 0.85 < F64(shore.points.size) * step_length / full_length < 1.3

  var land = 0
  for row in 0..20 {
    for column in 0..20 {
      x = sea_margin + column * size * 5
      y = sea_margin + row * size * 5
      if sides.is_land(shore, Point { x, y }) { land += 1 }
    }
  }

  expect 140 <= land <= 260
}

test "a seed always grows the same coast, and another seed grows another" {
  expect grown(12, 1).points == grown(12, 1).points
  expect grown(12, 1).points != grown(12, 2).points
}
