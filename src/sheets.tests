// These tests judge the finished sheets by their text alone.
import colors
import ./reader { Spot }
import ./viewer

const recipes = [
  Recipe { seed: 1, size: 12, markers: 1, fog: 60 },
  Recipe { seed: 2, size: 14, markers: 5, fog: 0 },
  Recipe { seed: 3, size: 18, markers: 8, fog: 45 },
  Recipe { seed: 4, size: 24, markers: 26, fog: 30 },
]

fn both_sheets(recipe: Recipe) -> (Text, Text) {
  made = puzzle.make(recipe) catch _ { panic("no puzzle was made") }
  (puzzle_sheet(recipe, made), key_sheet(recipe, made))
}

fn closed_coast(key: Str) -> List<Spot> {
  outline = reader.lines(key, "coast")[0]
  outline + [outline[0]]
}

test "a reader who stays out of the fog decides every marker, and agrees with the key" {
  set_time_limit(120s)
  recipe = each(recipes)
  (question, key) = both_sheets(recipe)
  answers = reader.answers(key)
  expect answers.map(answer => answer.letter).join("")
    == "ABCDEFGHIJKLMNOPQRSTUVWXYZ"[..recipe.markers]
  expect reader.solve(question) == answers.map(answer => some(answer.is_ashore))
}

test "the key's counts and dots are its routes' crossings, and are odd for the land that it colors" {
  set_time_limit(120s)
  (question, key) = both_sheets(each(recipes))
  shore = closed_coast(key)
  dots = reader.discs(key, "crossings")
  routes = reader.lines(key, "routes")
  pins = reader.discs(question, "markers")
  var is_dot_used = List.filled(dots.size, false)

  for i, answer in reader.answers(key) {
    route = routes[i]
    expect route.first() == reader.ship(question) and route.last() == pins[i].center
    expect reader.discs(key, "markers")[i].center == pins[i].center

    var count = 0
    for at in 1..route.size {
      for spot in reader.meetings(route[at - 1], route[at], shore)
          .sorted_by(spot => spot.distance(route[at - 1])) {
        count += 1
        dot = dots.find_where(dot => dot.center.distance(spot) < 1.0) else panic("a dot is missing")
        expect (dots[dot].fill == "white") == (count % 2 == 0)
        is_dot_used[dot] = true
      }
    }

    off_the_map = Spot { x: -10.37, y: -20.91 }
    is_colored = reader.meetings(off_the_map, pins[i].center, shore).size % 2 == 1
    expect answer.count == count
      and (count % 2 == 1) == is_colored
      and answer.is_ashore == is_colored
  }

  expect not is_dot_used.has(false)
}

test "the drawn coast keeps its gaps" {
  shore = closed_coast(both_sheets(recipes[each(0, 1)]).1)
  var along: List<F64> = [0.0]
  for i in 1..shore.size { along.push(along[i - 1] + shore[i].distance(shore[i - 1])) }

  for i in 0..shore.size {
    for j in 0..i {
      by_shore = min(along[i] - along[j], along[shore.size - 1] - (along[i] - along[j]))
      expect shore[i].distance(shore[j]) >= min(by_shore / 2.0, 60.0)
    }
  }
}

test "the puzzle has no answers in it, and nothing that's under the fog" {
  (question, key) = both_sheets(recipes[2])
  pins = reader.discs(question, "markers")
  expect pins.all(each => each.fill == pins[0].fill and each.radius == pins[0].radius)
  for giveaway in ["<polygon", "crossing", "routes", land_color, sea_color] {
    expect not question.contains(giveaway)
  }

  puffs = reader.discs(question, "fog")
  expect puffs == reader.discs(key, "fog")
  for line in reader.lines(question, "coast") {
    for i in 1..line.size {
      expect line[i - 1..=i].any(
        spot => puffs.all(puff => spot.distance(puff.center) >= puff.radius)
      )
    }
  }
}

test "the key paints the land like sand and the sea blue, even through the fog" {
  set_time_limit(120s)
  key = both_sheets(each(recipes)).1
  picture = viewer.map_of(key)
  (shore, ship) = (closed_coast(key), reader.ship(key))
  var seen = 0
  for i in 0..144 {
    pitch = picture.width / 12.0
    spot = Spot { x: (F64(i % 12) + 0.5137) * pitch, y: (F64(i / 12) + 0.4719) * pitch }
    paint = picture.paint_at(spot)
    if paint.shows_line or paint.part == "markers" or paint.part == "crossings" { continue }

    seen += 1
    if reader.meetings(ship, spot, shore).size % 2 == 1 {
      expect min(paint.red, paint.green) > paint.blue + 10.0
    } else {
      expect paint.blue > paint.red + 10.0
    }
  }

  expect seen >= 100
}

test "a letter names the same marker on both maps and in both lists" {
  set_time_limit(120s)
  recipe = each(recipes)
  (question, key) = both_sheets(recipe)
  (asked, answered) = (viewer.map_of(question).pins(), viewer.map_of(key).pins())
  answers = reader.answers(key)
  letters = "ABCDEFGHIJKLMNOPQRSTUVWXYZ"[..recipe.markers]
  expect asked.map(pin => pin.letter).join("") == letters
  expect asked.map(pin => pin.center.y).is_sorted()
  expect reader.entries(question).map(entry => entry.join(", "))
    == asked.map(pin => "{pin.letter}, ☐ ashore, ☐ at sea")

  expect answered.map(pin => (pin.letter, pin.center)) == asked.map(pin => (pin.letter, pin.center))
  expect answered.map(pin => (pin.letter, pin.fill))
    == answers.map(answer => (answer.letter, answer.fill))
  for answer in answers {
    color = colors.parse(answer.fill) else panic("not a color")
    expect answer.is_ashore == (color.red() > color.blue())
  }
}

test "the pen is wide enough to see, and a gap of 60 is four pens wide at least" {
  (question, key) = both_sheets(recipes[0])
  for sheet in [question, key] {
    shores = viewer.map_of(sheet).part("coast")
    expect not shores.is_empty()
    for shore in shores { expect 6.0 <= shore.number("stroke-width") <= 15.0 }
  }
}

test "what a reader has to count shows plainly, and the puzzle's fog hides the rest" {
  set_time_limit(120s)
  (question, key) = both_sheets(each(recipes))
  (asked, answered) = (viewer.map_of(question), viewer.map_of(key))
  for dot in reader.discs(key, "crossings") {
    shore = asked.paint_at(dot.center)
    expect shore.part == "coast" and shore.brightness() < 80.0
    expect answered.paint_at(dot.center).part == "crossings"
  }

  // Land and sea look alike on the puzzle.
  paper = asked.paint_at(reader.ship(question))
  expect paper.brightness() > 240.0
  for route in reader.lines(key, "routes") {
    expect route[1..route.size - 1].all(corner => asked.paint_at(corner) == paper)
    expect answered.paint_at(route[1]).part == "routes"
  }

  for pin in asked.pins() {
    expect [asked, answered].all(picture => picture.paint_at(pin.center).part == "markers")
  }

  for line in reader.lines(question, "coast") {
    for end in [line[0], line[line.size - 1]] {
      if end == closed_coast(key)[0] { continue }
      expect 160.0 < asked.paint_at(end).brightness() < paper.brightness() - 10.0
    }
  }
}
