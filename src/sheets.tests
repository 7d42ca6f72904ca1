// These tests judge the finished sheets by their text alone.
import ./reader { Spot }

const recipes = [
  Recipe { seed: 1, size: 12, markers: 1, fog: 60 },
  Recipe { seed: 2, size: 14, markers: 5, fog: 0 },
  Recipe { seed: 3, size: 18, markers: 8, fog: 45 },
  Recipe { seed: 4, size: 24, markers: 26, fog: 30 },
]

fn both_sheets(recipe: Recipe) -> (Text, Text) {
  made = puzzle.make(recipe) catch _ { panic("no puzzle was made") }
  (puzzle_sheet(recipe, made), key_sheet(recipe, made))
}

fn closed_coast(key: Str) -> List<Spot> {
  outline = reader.lines(key, "coast")[0]
  outline + [outline[0]]
}

test "a reader who stays out of the fog decides every marker, and agrees with the key" {
  set_time_limit(120s)
  recipe = each(recipes)
  (question, key) = both_sheets(recipe)
  answers = reader.answers(key)
  expect answers.map(answer => answer.letter).join("")
    == "ABCDEFGHIJKLMNOPQRSTUVWXYZ"[..recipe.markers]
  expect reader.solve(question) == answers.map(answer => some(answer.is_ashore))
}

test "the key's counts and dots are its routes' crossings, and are odd for the land that it colors" {
  set_time_limit(120s)
  (question, key) = both_sheets(each(recipes))
  shore = closed_coast(key)
  dots = reader.discs(key, "crossings")
  routes = reader.lines(key, "routes")
  pins = reader.discs(question, "markers")
  var is_dot_used = List.filled(dots.size, false)

  for i, answer in reader.answers(key) {
    route = routes[i]
    expect route.first() == reader.ship(question) and route.last() == pins[i].center
    expect reader.discs(key, "markers")[i].center == pins[i].center

    var count = 0
    for at in 1..route.size {
      for spot in reader.meetings(route[at - 1], route[at], shore)
          .sorted_by(spot => spot.distance(route[at - 1])) {
        count += 1
        dot = dots.find_where(dot => dot.center.distance(spot) < 1.0) else panic("a dot is missing")
        expect (dots[dot].fill == "white") == (count % 2 == 0)
        is_dot_used[dot] = true
      }
    }

    off_the_map = Spot { x: -10.37, y: -20.91 }
    is_colored = reader.meetings(off_the_map, pins[i].center, shore).size % 2 == 1
    expect answer.count == count
      and (count % 2 == 1) == is_colored
      and answer.is_ashore == is_colored
  }

  expect not is_dot_used.has(false)
}

test "the drawn coast keeps its gaps" {
  shore = closed_coast(both_sheets(recipes[each(0, 1)]).1)
  var along: List<F64> = [0.0]
  for i in 1..shore.size { along.push(along[i - 1] + shore[i].distance(shore[i - 1])) }

  for i in 0..shore.size {
    for j in 0..i {
      by_shore = min(along[i] - along[j], along[shore.size - 1] - (along[i] - along[j]))
      expect shore[i].distance(shore[j]) >= min(by_shore / 2.0, 60.0)
    }
  }
}

test "the puzzle has no answers in it, and nothing that's under the fog" {
  (question, key) = both_sheets(recipes[2])
  pins = reader.discs(question, "markers")
  expect pins.all(each => each.fill == pins[0].fill and each.radius == pins[0].radius)
  for giveaway in ["<polygon", "crossing", "routes", land_color, sea_color] {
    expect not question.contains(giveaway)
  }

  puffs = reader.discs(question, "fog")
  expect puffs == reader.discs(key, "fog")
  for line in reader.lines(question, "coast") {
    for i in 1..line.size {
      expect line[i - 1..=i].any(
        spot => puffs.all(puff => spot.distance(puff.center) >= puff.radius)
      )
    }
  }
}
