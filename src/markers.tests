import ./shapes { circle, grown, on_map }

test "markers are spread out, clear of the shore and well inside the island" {
  var rng = random.new(each(1, 2))
  (island, chart) = grown(20, edit rng)
  count = each(1, 12)
  numbers = place(island, chart, count, edit rng)?.tossed else panic("no room")
  spots = chart.spots_of(numbers)

  expect spots.size == count
  for i, spot in spots {
    expect spots[..i].all(other => other.y <= spot.y and not spot.is_within(min_spacing, other))
    expect every at in 0..island.shore.points.size {
      island.shore.step(at).keeps_away(spot, marker_room)
    }

    expect 300 < min(spot.x, spot.y) and max(spot.x, spot.y) < island.width - 300
  }
}

test "a coast with no folds has nowhere to put a marker" {
  var rng = random.new(1)
  island = on_map(circle(600.0))
  expect place(island, Chart.new(island), 1, edit rng) is none
}

test "always guessing one side doesn't pay" {
  set_time_limit(120s)
  size = each(16, 20)  // The least depth is even for one of these, and odd for the other.
  var rng = random.new(1), ashore = 0
  (island, chart) = grown(size, edit rng)
  for _ in 0..80 {
    numbers = place(island, chart, 5, edit rng)?.tossed else panic("no room")
    ashore += numbers.count(number => sides.is_land(island.shore, chart.waypoints[number].spot))
  }

  expect 160 <= ashore <= 240  // There were 400 markers.
}

test "the opposite placement has each marker on the other side" {
  var rng = random.new(1)
  (island, chart) = grown(12, edit rng)
  for count in 1..=8 {
    placement = place(island, chart, count, edit rng) else panic("no room")
    tossed = by_side(island.shore, chart, placement.tossed)
    opposite = by_side(island.shore, chart, placement.opposite)
    expect tossed.ashore.size == opposite.at_sea.size and tossed.at_sea.size == opposite.ashore.size
  }
}

test "tossed by letter, the opposite placement has each letter on the other side" {
  set_time_limit(120s)
  var rng = random.new(1)
  (island, chart) = grown(12, edit rng)

  var patterns = Set<List<Bool>>()
  for _ in 0..40 {
    placement = place(island, chart, 3, edit rng, by_letter: true) else panic("no room")
    tossed = chart.spots_of(placement.tossed).map(spot => sides.is_land(island.shore, spot))
    expect chart.spots_of(placement.opposite).map(spot => sides.is_land(island.shore, spot))
      == tossed.map(is_ashore => not is_ashore)
    patterns.add(tossed)
  }

  expect patterns.size == 8
}

test "with a reach, the markers are near the map's middle" {
  var rng = random.new(1)
  (island, chart) = grown(20, edit rng)
  placement = place(island, chart, 3, edit rng, reach: 400) else panic("no room")
  for number in placement.tossed + placement.opposite {
    expect chart.waypoints[number].spot.is_within(400, Point { x: 1220, y: 1220 })
  }
}
