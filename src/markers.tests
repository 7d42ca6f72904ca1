import ./growth
import ./shapes { circle, valid }

const ship = Point { x: 100, y: 100 }

test "markers are spread out, clear of the shore and well inside the island" {
  var rng = random.new(each(1, 2))
  shore = growth.grow(20, edit rng) else panic("no coast")
  width = growth.map_width(20)
  chart = Chart.new(shore, width, ship)
  count = each(1, 12)
  numbers = place(shore, chart, width, count, edit rng)?.tossed else panic("no room")
  spots = numbers.map(number => chart.waypoints[number].spot)

  expect spots.size == count
  for i, spot in spots {
    expect spots[..i].all(other => other.y <= spot.y and not spot.is_within(min_spacing, other))
    expect every at in 0..shore.points.size { shore.step(at).keeps_away(spot, marker_room) }
    expect 300 < min(spot.x, spot.y) and max(spot.x, spot.y) < width - 300
  }
}

test "a coast with no folds has nowhere to put a marker" {
  var rng = random.new(1)
  shore = valid(circle(600.0))
  expect place(shore, Chart.new(shore, 2000, ship), 2000, 1, edit rng) is none
}

test "always guessing one side doesn't pay" {
  set_time_limit(120s)
  size = each(16, 20)  // The least depth is even for one of these, and odd for the other.
  width = growth.map_width(size)
  var rng = random.new(1), ashore = 0
  shore = growth.grow(size, edit rng) else panic("no coast")
  chart = Chart.new(shore, width, ship)
  for _ in 0..80 {
    numbers = place(shore, chart, width, 5, edit rng)?.tossed else panic("no room")
    ashore += numbers.count(number => sides.is_land(shore, chart.waypoints[number].spot))
  }

  expect 160 <= ashore <= 240  // There were 400 markers.
}

test "the opposite placement has each marker on the other side" {
  var rng = random.new(1)
  shore = growth.grow(12, edit rng) else panic("no coast")
  width = growth.map_width(12)
  chart = Chart.new(shore, width, ship)
  for count in 1..=8 {
    placement = place(shore, chart, width, count, edit rng) else panic("no room")
    tossed = by_side(shore, chart, placement.tossed)
    opposite = by_side(shore, chart, placement.opposite)
    expect tossed.ashore.size == opposite.at_sea.size and tossed.at_sea.size == opposite.ashore.size
  }
}

test "tossed by letter, the opposite placement has each letter on the other side" {
  set_time_limit(120s)
  var rng = random.new(1)
  shore = growth.grow(12, edit rng) else panic("no coast")
  width = growth.map_width(12)
  chart = Chart.new(shore, width, ship)

  var patterns = Set<List<Bool>>()
  for _ in 0..40 {
    placement = place(shore, chart, width, 3, edit rng, by_letter: true) else panic("no room")
    tossed = placement.tossed.map(number => sides.is_land(shore, chart.waypoints[number].spot))
    expect placement.opposite.map(number => sides.is_land(shore, chart.waypoints[number].spot))
      == tossed.map(is_ashore => not is_ashore)
    patterns.add(tossed)
  }

  expect patterns.size == 8
}

test "with a reach, the markers are near the map's middle" {
  var rng = random.new(1)
  shore = growth.grow(20, edit rng) else panic("no coast")
  chart = Chart.new(shore, 2440, ship)
  placement = place(shore, chart, 2440, 3, edit rng, reach: 400) else panic("no room")
  for number in placement.tossed + placement.opposite {
    expect chart.waypoints[number].spot.is_within(400, Point { x: 1220, y: 1220 })
  }
}
