// These tests judge the finished sheets by their text alone.
import codec
import colors
import sha256
import ./cheat
import ./reader { Spot }
import ./search
import ./viewer

const usual = Recipe { seed: 7, size: 36, markers: 8, fog: 30 }

const poster = Recipe { seed: 5, size: 80, markers: 20, fog: 50 }

const easy = Recipe { seed: 1, size: 20, markers: 4, fog: 15, level: :easy }
const medium = Recipe { seed: 1, size: 20, markers: 5, fog: 35, level: :medium }
const hard = Recipe { seed: 1, size: 22, markers: 3, fog: 50, level: :hard }

const smallest = Recipe { seed: 1, size: 12, markers: 1, fog: 60 }
const fogless = Recipe { seed: 2, size: 14, markers: 5, fog: 0 }
const foggy = Recipe { seed: 3, size: 18, markers: 8, fog: 45 }
const crowded = Recipe { seed: 4, size: 24, markers: 26, fog: 30 }

const recipes = [smallest, fogless, foggy, crowded, usual, easy, medium, hard]

fn both_sheets(recipe: Recipe) -> (Text, Text) {
  made = search.make(recipe) catch _ { panic("no puzzle was made") }
  (puzzle_sheet(made), key_sheet(made))
}

fn closed_coast(key: Str) -> List<Spot> {
  outline = reader.lines(key, "coast")[0]
  outline + [outline[0]]
}

test "a reader who stays out of the fog decides every marker, and agrees with the key" {
  set_time_limit(120s)
  recipe = each(recipes[..] + [poster])
  (puzzle, key) = both_sheets(recipe)
  answers = reader.answers(key)
  expect answers.map(answer => answer.letter).join("")
    == "ABCDEFGHIJKLMNOPQRSTUVWXYZ"[..recipe.markers]
  expect reader.solve(puzzle) == answers.map(answer => some(answer.is_ashore))
}

test "the key's counts and dots are its routes' crossings, and are odd for the land that it colors" {
  set_time_limit(120s)
  (puzzle, key) = both_sheets(each(recipes))
  shore = closed_coast(key)
  dots = reader.discs(key, "crossings")
  routes = reader.lines(key, "routes")
  pins = reader.discs(puzzle, "markers")
  var is_dot_used = List.filled(dots.size, false)

  for i, answer in reader.answers(key) {
    route = routes[i]
    expect route.first() == reader.ship(puzzle) and route.last() == pins[i].center
    expect reader.discs(key, "markers")[i].center == pins[i].center

    var count = 0
    for at in 1..route.size {
      for spot in reader.meetings(route[at - 1], route[at], shore)
          .sorted_by(spot => spot.distance(route[at - 1])) {
        count += 1
        dot = dots.find_where(dot => dot.center.distance(spot) < 1.0) else panic("a dot is missing")
        expect (dots[dot].fill == "white") == (count % 2 == 0)
        is_dot_used[dot] = true
      }
    }

    off_the_map = Spot { x: -10.37, y: -20.91 }
    is_colored = reader.meetings(off_the_map, pins[i].center, shore).size % 2 == 1
    expect answer.count == count
      and (count % 2 == 1) == is_colored
      and answer.is_ashore == is_colored
  }

  expect not is_dot_used.has(false)
}

// The fog or the markers leave little room for these keys' routes, and few seeds are as hard. They
// were found when every recipe used the usual options' streams. The program now grows other islands
// for the last two, so the test makes them on those streams.
const cramped = [
  Recipe { ..usual, seed: 176 },
  Recipe { ..usual, seed: 64, size: 12 },
  Recipe { seed: 247339, size: 14, markers: 8, fog: 60 },
]

test "the dots that a route touches add up to its count, and none covers another" {
  set_time_limit(120s)
  recipe = each(cramped[..] + recipes[..])
  key = key_sheet(
    if cramped.has(recipe) { search.on_usual_streams(recipe) } else { search.make(recipe) }
  )
  picture = viewer.map_of(key)
  dots = picture.part("crossings")
  pen = dots[0].number("stroke-width") / 2.0
  (inner, outer) = (dots[0].number("r") - pen, dots[0].number("r") + pen)

  answers = reader.answers(key)
  for i, route in picture.part("routes") {
    reach = outer + route.number("stroke-width") / 2.0
    expect dots.count(dot => reader.is_near(dot.center(), route.line, reach)) == answers[i].count
  }

  for i, dot in dots {
    expect dots[..i].all(other => other.center().distance(dot.center()) >= inner + outer)
  }
}

test "the drawn coast keeps its gaps" {
  set_time_limit(120s)
  shore = closed_coast(both_sheets(each(smallest, fogless, usual)).1)
  var along: List<F64> = [0.0]
  for i in 1..shore.size { along.push(along[i - 1] + shore[i].distance(shore[i - 1])) }

  for i in 0..shore.size {
    for j in 0..i {
      by_shore = min(along[i] - along[j], along[shore.size - 1] - (along[i] - along[j]))
      expect shore[i].distance(shore[j]) >= min(by_shore / 2.0, 60.0)
    }
  }
}

test "the puzzle has no answers in it, and nothing that's under the fog" {
  set_time_limit(120s)
  (puzzle, key) = both_sheets(each(foggy, usual))
  pins = reader.discs(puzzle, "markers")
  expect pins.all(each => each.fill == pins[0].fill and each.radius == pins[0].radius)
  for giveaway in ["<polygon", "crossing", "routes", land_color, sea_color] {
    expect not puzzle.contains(giveaway)
  }

  puffs = reader.discs(puzzle, "fog")
  expect puffs == reader.discs(key, "fog")
  for line in reader.lines(puzzle, "coast") {
    for i in 1..line.size {
      expect line[i - 1..=i].any(
        spot => puffs.all(puff => spot.distance(puff.center) >= puff.radius)
      )
    }
  }
}

test "the key paints the land like sand and the sea blue, even through the fog" {
  set_time_limit(120s)
  key = both_sheets(each(recipes)).1
  picture = viewer.map_of(key)
  (shore, ship) = (closed_coast(key), reader.ship(key))
  var seen = 0
  for i in 0..144 {
    pitch = picture.width / 12.0
    spot = Spot { x: (F64(i % 12) + 0.5137) * pitch, y: (F64(i / 12) + 0.4719) * pitch }
    paint = picture.paint_at(spot)
    if paint.shows_line or paint.part == "markers" or paint.part == "crossings" { continue }

    seen += 1
    if reader.meetings(ship, spot, shore).size % 2 == 1 {
      expect min(paint.red, paint.green) > paint.blue + 10.0
    } else {
      expect paint.blue > paint.red + 10.0
    }
  }

  expect seen >= 100
}

test "a letter names the same marker on both maps and in both lists" {
  set_time_limit(120s)
  recipe = each(recipes)
  (puzzle, key) = both_sheets(recipe)
  (asked, answered) = (viewer.map_of(puzzle).pins(), viewer.map_of(key).pins())
  answers = reader.answers(key)
  letters = "ABCDEFGHIJKLMNOPQRSTUVWXYZ"[..recipe.markers]
  expect asked.map(pin => pin.letter).join("") == letters
  expect asked.map(pin => pin.center.y).is_sorted()
  expect reader.entries(puzzle).map(entry => entry.join(", "))
    == asked.map(pin => "{pin.letter}, ☐ ashore, ☐ at sea")

  expect answered.map(pin => (pin.letter, pin.center)) == asked.map(pin => (pin.letter, pin.center))
  expect answered.map(pin => (pin.letter, pin.fill))
    == answers.map(answer => (answer.letter, answer.fill))
  for answer in answers {
    color = colors.parse(answer.fill) else panic("not a color")
    expect answer.is_ashore == (color.red() > color.blue())
  }
}

test "the pen is wide enough to see, and a gap of 60 is four pens wide at least" {
  (puzzle, key) = both_sheets(smallest)
  for sheet in [puzzle, key] {
    shores = viewer.map_of(sheet).part("coast")
    expect not shores.is_empty()
    for shore in shores { expect 6.0 <= shore.number("stroke-width") <= 15.0 }
  }
}

test "what a reader has to count shows plainly, and the puzzle's fog hides the rest" {
  set_time_limit(120s)
  (puzzle, key) = both_sheets(each(recipes))
  (asked, answered) = (viewer.map_of(puzzle), viewer.map_of(key))
  for dot in reader.discs(key, "crossings") {
    shore = asked.paint_at(dot.center)
    expect shore.part == "coast" and shore.brightness() < 80.0
    expect answered.paint_at(dot.center).part == "crossings"
  }

  // Land and sea look alike on the puzzle.
  paper = asked.paint_at(reader.ship(puzzle))
  expect paper.brightness() > 240.0
  for route in reader.lines(key, "routes") {
    expect route[1..route.size - 1].all(corner => asked.paint_at(corner) == paper)
    expect answered.paint_at(route[1]).part == "routes"
  }

  for pin in asked.pins() {
    expect [asked, answered].all(picture => picture.paint_at(pin.center).part == "markers")
  }

  for line in reader.lines(puzzle, "coast") {
    for end in [line[0], line[line.size - 1]] {
      if end == closed_coast(key)[0] { continue }
      expect 160.0 < asked.paint_at(end).brightness() < paper.brightness() - 10.0
    }
  }
}

test "the puzzle draws just the steps that aren't under the fog, which hides what was asked for" {
  set_time_limit(120s)
  recipe = each(recipes)
  (puzzle, key) = both_sheets(recipe)
  (shore, puffs) = (closed_coast(key), reader.discs(puzzle, "fog"))
  is_hidden = shore.map(spot => puffs.any(puff => spot.distance(puff.center) < puff.radius))

  var in_sight = List<(Spot, Spot)>(), drawn = List<(Spot, Spot)>()
  for i in 1..shore.size {
    if not (is_hidden[i - 1] and is_hidden[i]) { in_sight.push((shore[i - 1], shore[i])) }
  }

  for line in reader.lines(puzzle, "coast") {
    for i in 1..line.size { drawn.push((line[i - 1], line[i])) }
  }

  expect drawn == in_sight

  percent = 100 * is_hidden[1..].count(each => each) / (shore.size - 1)
  expect recipe.fog <= percent < recipe.fog + 5
}

test "markers lie behind 2 shores on the smallest map, and 5 on the usual one" {
  set_time_limit(120s)
  (recipe, depth) = each((Recipe { ..usual, size: 12 }, 2), (usual, 5))
  key = both_sheets(recipe).1
  (shore, width) = (closed_coast(key), viewer.map_of(key).width)
  for pin in reader.discs(key, "markers") {
    (x, y) = (pin.center.x + 1.0, pin.center.y + 1.0)
    corners = [(0.0, 0.0), (width, 0.0), (0.0, width), (width, width)]
    for edge in corners[..] + [(x, 0.0), (x, width), (0.0, y), (width, y)] {
      expect reader.meetings(pin.center, Spot { x: edge.0, y: edge.1 }, shore).size >= depth
    }
  }
}

test "the key's routes cross the shore squarely, and run under no other marker" {
  set_time_limit(120s)
  key = both_sheets(each(recipes)).1
  (shore, pins) = (closed_coast(key), reader.discs(key, "markers"))
  for i, route in reader.lines(key, "routes") {
    for other, pin in pins {
      expect reader.is_near(pin.center, route, pin.radius + 15.0) == (other == i)
      expect other == i or pin.center.distance(pins[i].center) >= 200.0
    }

    for at in 1..route.size {
      (from, to) = (route[at - 1], route[at])
      for step in 1..shore.size {
        (p, q) = (shore[step - 1], shore[step])
        if p.distance(from) > from.distance(to) + 20.0
            or reader.meetings(from, to, [p, q]).is_empty() {
          continue
        }

        along = (to.x - from.x) * (q.x - p.x) + (to.y - from.y) * (q.y - p.y)
        expect along.abs() <= (54.0).to_radians().cos() * from.distance(to) * p.distance(q)
      }
    }
  }
}

test "the usual page fits A4 and Letter, and the smallest map is enlarged to fill it" {
  set_time_limit(120s)
  (recipe, channel) = each((smallest, 12.0), (usual, 5.0))
  (puzzle, key) = both_sheets(recipe)
  for sheet in [puzzle, key] {
    (width, height, frame) = reader.millimeters(sheet)
    expect (100.0 * frame / viewer.map_of(sheet).width - channel).abs() < 0.25
    expect width <= 210.0 and height <= 279.4
  }
}

// A page's width is rounded to 0.1 mm, which can take up to 0.001 mm off a marker's letter.
fn is_as_readable(sheet: Str, usual_sheet: Str) -> Bool {
  (sizes, usual_sizes) = (viewer.print_sizes(sheet), viewer.print_sizes(usual_sheet))
  expect sizes.size == usual_sizes.size and usual_sizes.min() is some(least) and least > 2.5
  every i in 0..sizes.size { sizes[i] >= usual_sizes[i] - 0.001 }
}

// A puzzle's sheet with all of its words and no island, which is quick to make at any size.
fn bare_sheet(size: growth.MapSize, markers: Size = 1, tally: Int? = none) -> Text {
  spot = Point { x: 500, y: 500 }
  draw_visible_parts(Recipe { ..usual, size }, [], spot, [], List.filled(markers, spot), tally)
}

test "at any size, no word or letter is smaller than on the usual sheet" {
  expect is_as_readable(bare_sheet(each(12..=200)), bare_sheet(usual.size))
}

test "below size 36 the channels are widened, and from there up the page is" {
  size = each(12..=200)
  sheet = bare_sheet(size)
  (width, height, frame) = reader.millimeters(sheet)
  channel = 100.0 * frame / viewer.map_of(sheet).width
  if size < 36 {
    expect (width, height) == (210.0, 273.0) and channel > 5.0
  } else {
    expect 4.88 < channel < 4.89
  }
}

test "the smallest puzzle and its key are as readable as the usual ones" {
  set_time_limit(120s)
  (puzzle, key) = both_sheets(Recipe { ..usual, size: 12 })
  (usual_puzzle, usual_key) = both_sheets(usual)
  expect is_as_readable(puzzle, usual_puzzle) and is_as_readable(key, usual_key)
}

fn prints_whole(sheet: Str) -> Bool {
  (width, height, _) = reader.millimeters(sheet)
  reader.paper(sheet) == (width, height)
}

test "a poster and its key print whole from a browser" {
  set_time_limit(120s)
  (puzzle, key) = both_sheets(Recipe { seed: 1, size: 60, markers: 1, fog: 0 })
  expect prints_whole(puzzle) and prints_whole(key)
}

test "a page of any size asks for paper that holds all of it" {
  expect prints_whole(page(Recipe { ..usual, size: each(12..=200) }, "", ["", ""], "", []))
}

test "the frame, the ship and the markers are drawn at the sizes that were checked" {
  set_time_limit(120s)
  recipe = each(smallest, usual)
  (puzzle, key) = both_sheets(recipe)
  for picture in [viewer.map_of(puzzle), viewer.map_of(key)] {
    expect picture.width == F64(growth.map_width(recipe.size))
    expect 0.9 < picture.ship_reach() / F64(ship_radius_for(recipe.size)) <= 1.0
    expect picture.pins().all(pin => 30.0 <= pin.radius <= 40.0)
  }
}

// A club makes a lost key again from the printed seed. The page's size is left out of the digest.
test "a seed and its options go on making the same map, routes and answers" {
  set_time_limit(120s)
  (recipe, digest) = each(
    (Recipe { seed: 2, size: 12, markers: 4, fog: 30 }, "6756cba39d5dc6df"),
    (usual, "a7083dbc6cbf0d89"),
    (easy, "3742f92a2acba0d0"),
    (medium, "ae8431b504c33413"),
    (hard, "d21f72fa780e341d"),
  )

  (puzzle, key) = both_sheets(recipe)
  drawn = [puzzle, key].map(sheet => sheet.cut_text("</style>").1 else panic("no style")).join("")
  expect codec.hex(sha256.sha256(drawn)[..8]) == digest
}

test "every count on the key is in its level's range" {
  set_time_limit(120s)
  (recipe, least, most) = each(
    (easy, 2, 7),
    (Recipe { ..easy, seed: 2, markers: 3, fog: 0 }, 2, 7),
    (Recipe { ..easy, size: 12 }, 2, 7),
    (medium, 2, 11),
    (hard, 4, 15),
  )

  expect reader.answers(both_sheets(recipe).1).all(answer => least <= answer.count <= most)
}

test "no way to a marker crosses fewer shores than its level says" {
  set_time_limit(120s)
  (recipe, fewest) = each(
    (medium, 2),
    (Recipe { ..medium, seed: 2, markers: 2, fog: 20 }, 2),
    (Recipe { ..medium, size: 36, markers: 8 }, 2),
    (hard, 4),
    (Recipe { ..hard, size: 36, markers: 6 }, 4),
  )

  expect cheat.fewest_shores(both_sheets(recipe).1).all(count => count >= fewest)
}

test "a lazy reader does find the shortcuts on a sheet with no level" {
  key = both_sheets(fogless).1
  expect cheat.fewest_shores(key) == reader.answers(key).map(answer => answer.count % 2)
}

test "at hard no straight line from a marker is clear of the fog, though at easy they are" {
  set_time_limit(120s)
  recipe = each(easy, hard, Recipe { ..hard, seed: 2, size: 36, markers: 6 })
  puzzle = both_sheets(recipe).0
  for pin in reader.discs(puzzle, "markers") {
    expect cheat.has_clear_line(puzzle, pin.center) == (recipe == easy)
  }
}

test "at a level, the fog lies over the coast and leaves most of the open sea clear" {
  set_time_limit(120s)
  key = both_sheets(Recipe { ..hard, seed: 3, size: 36, markers: 6 }).1
  (shore, puffs) = (closed_coast(key), reader.discs(key, "fog"))
  offshore = puffs.count(puff => not reader.is_near(puff.center, shore, puff.radius))
  expect 5 * offshore < puffs.size
}

// A reader who slipped through such a slit would cross a shore without seeing it.
test "at a level, no step that the puzzle leaves out lies across a slit in the fog" {
  set_time_limit(120s)
  key = both_sheets(each(easy, medium, hard, Recipe { ..hard, size: 36, markers: 6 })).1
  (shore, puffs) = (closed_coast(key), reader.discs(key, "fog"))
  covers = shore.map(spot => puffs.filter(puff => spot.distance(puff.center) < puff.radius))
  for i in 1..shore.size {
    if covers[i - 1].is_empty() or covers[i].is_empty() { continue }
    expect covers[i - 1].any(
      a => covers[i].any(b => a.center.distance(b.center) < a.radius + b.radius)
    )
  }
}

test "a tally is the key's total, and is left out if that would give every answer away" {
  set_time_limit(120s)
  count = each(1, 2, 3)
  var totals = Set<Int>()
  for seed in 0..=25 {
    made = search.make(Recipe { seed, size: 12, markers: count, fog: 0 })
    (plain, tallied) = (puzzle_sheet(made), puzzle_sheet(made, wants_tally: true))
    ashore = reader.answers(key_sheet(made)).count(answer => answer.is_ashore)
    totals.add(ashore)

    expect reader.tally(plain) is none
    if ashore == 0 or ashore == count {
      expect tallied == plain
    } else {
      expect reader.tally(tallied)?.starts_with("Check your answers: {ashore} of the {count} ")
        == true
    }
  }

  // These seeds have every total, from none to all.
  expect totals.size == count + 1
}

test "a tally says \"is\" of one marker, and \"are\" of more" {
  expect reader.tally(bare_sheet(36, 4, 1)) == "Check your answers: 1 of the 4 markers is ashore."
  expect reader.tally(bare_sheet(36, 8, 4)) == "Check your answers: 4 of the 8 markers are ashore."
  expect reader.tally(bare_sheet(36, 26, 21))
    == "Check your answers: 21 of the 26 markers are ashore."
}

test "a tally is centered, as large as the boxes' words, and clear of them and of the options" {
  count = each(2..=26)
  labels = viewer.labels_under_map(bare_sheet(each(12, 36, 200), count, 1))
  [line, options] = labels[2 * count..] else panic("expected two lines after the boxes")
  expect line.text.starts_with("Check your answers") and options.text.starts_with("seed")
  expect line.x == 500.0 and line.anchor == "middle" and line.bottom() < options.top()

  frame_bottom = 1096.0
  for box in labels[..2 * count] {
    expect box.font_size <= line.font_size
    expect frame_bottom < box.top() and box.bottom() < line.top()
  }
}

test "a tally changes nothing else, except that four rows of boxes move up together" {
  count = each(2..=26)
  (plain, tallied) = (bare_sheet(36, count), bare_sheet(36, count, 1))
  expect tallied.cut_text("id=\"answers\"").0 == plain.cut_text("id=\"answers\"").0
  expect reader.entries(tallied) == reader.entries(plain)

  (before, after) = (viewer.labels_under_map(plain), viewer.labels_under_map(tallied))
  lift = if count <= 12 { 0.0 } else { 9.0 }
  expect after[..2 * count]
    == before[..2 * count].map(box => viewer.Label { ..box, y: box.y - lift })
  expect after.size == before.size + 1 and after.last() == before.last()
}
