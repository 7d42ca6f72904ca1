// Draws the two sheets as SVG. The map is drawn in the very coordinates that were checked.
import markup
import ./coast { Coast }
import ./fog { Puff }
import ./geometry { Point }
import ./growth
import ./island { ship_radius_for }
import ./markers { marker_radius }
import ./puzzle { Puzzle }
import ./recipe { Recipe }
import ./sides

const ink = "#1f2d3d"
const paper_color = "#fffdf6"
const land_color = "#f0d9a0"
const sea_color = "#b5dcee"
const marker_color = "#c4281c"
const route_color = "#b0204a"
const ashore_color = "#6b4410"
const at_sea_color = "#14569c"

// A map of this width makes a page 210 mm wide, which fits both A4 and Letter paper. Larger maps
// are drawn at the same scale, so that their gaps are as easy to see. Smaller ones are enlarged to
// fill the same page, since the words would shrink with it.
const a4_map_width = 4040

// Draws the puzzle's sheet. This is given only what a reader may see, so it can't let an answer
// slip.
fn draw_visible_parts(
  recipe: Recipe,
  shores: [List<Point>],
  ship: Point,
  puffs: [Puff],
  spots: [Point],
  tally: Int? = none,
) -> Text {
  var lines = List<Html>(), pins = List<Html>(), blanks = List<Html>()
  for stretch in shores { lines.push("<polyline points=\"{listed(stretch)}\"/>\n") }
  for i, spot in spots {
    pins.push(pin(i, spot, marker_color))
    blanks.push(
      answer_entry(i, spots.size, marker_color, "☐ ashore", "☐ at sea", tally is not none)
    )
  }

  map: Html = """
    <rect width="100%" height="100%" fill="{paper_color}"/>
    <g id="coast" fill="none" stroke="{ink}" stroke-width="13">{lines}</g>
    {clouds(puffs, 1.0)}
    {ship_picture(ship, recipe)}
    <g id="markers">{pins}</g>
    """
  page(
    recipe,
    "Ashore or at Sea?",
    [
      "This is one island, with one unbroken shoreline. The ship is at sea. Which markers are on land?",
      "Find a way from the ship that stays out of the fog, and count the times that you cross the shore.",
    ],
    map,
    blanks,
    if tally is some(ashore) { tally_line(ashore, spots.size) } else { "" },
  )
}

pub fn puzzle_sheet(made: Puzzle, wants_tally: Bool = false) -> Text {
  // A tally has the key's total, which is the number of markers on land.
  claim before tally_line(ashore, count) {
    count == made.markers.size
      and ashore == made.markers.count(marker => marker.is_ashore)
      and ashore == made.markers.count(marker => sides.is_inside(made.island.shore, marker.spot))
  }

  // It never settles an answer: any marker could be one of those ashore, or one of the rest.
  claim before tally_line(ashore, count) { ashore >= 1 and count - ashore >= 1 }

  claim (tally_line called) == (wants_tally and has_both_answers(made))

  spots = marker_spots(made)
  draw_visible_parts(
    made.recipe,
    stretches_in_sight(made.island.shore, made.puffs),
    made.island.ship,
    made.puffs,
    spots,
    if wants_tally { tally_of(made) } else { none },
  )
}

spec fn has_both_answers(made: Puzzle) -> Bool {
  made.markers.any(marker => marker.is_ashore) and made.markers.any(marker => not marker.is_ashore)
}

// How many markers are ashore. Returns none if that's all or none of them, since a reader who was
// told so would have every answer.
pub fn tally_of(made: Puzzle) -> Int? {
  claim (result is not none) == has_both_answers(made)

  ashore = made.markers.count(marker => marker.is_ashore)
  if 0 < ashore < made.markers.size { ashore } else { none }
}

fn marker_spots(made: Puzzle) -> List<Point> { made.markers.map(marker => marker.spot) }

// Two puzzles that look alike outside the fog have the very same sheet, whatever their answers,
// their routes and the coast under the fog may be. A tally adds only its total, and one that's left
// out doesn't tell all ashore from all at sea.
pub proof fn keeps_its_answers_hidden(a: Puzzle, b: Puzzle, wants_tally: Bool) {
  require a.recipe == b.recipe, a.island.ship == b.island.ship, a.puffs == b.puffs
  require marker_spots(a) == marker_spots(b)
  require stretches_in_sight(a.island.shore, a.puffs) == stretches_in_sight(b.island.shore, b.puffs)
  require not wants_tally or tally_of(a) == tally_of(b)
  claim if puzzle_sheet(a, wants_tally) returns first {
    if puzzle_sheet(b, wants_tally) returns second { first == second }
  }
}

// What's under the fog is left out of the file, so that nobody can lift the fog in an editor.
fn stretches_in_sight(shore: Coast, puffs: [Puff]) -> List<List<Point>> {
  is_hidden = shore.points.map(point => puffs.any(puff => puff.covers(point)))
  var stretches = List<List<Point>>(), is_drawing = false
  for i in 0..shore.points.size {
    is_seen = not is_hidden[i] or not is_hidden[coast.next_index(shore.points, i)]
    if is_seen and not is_drawing { stretches.push([shore.step(i).from]) }
    if is_seen { stretches[stretches.size - 1].push(shore.step(i).to) }
    is_drawing = is_seen
  }

  stretches
}

pub fn key_sheet(made: Puzzle) -> Text {
  var lines = List<Html>(), dots = List<Html>(), pins = List<Html>(), answers = List<Html>()
  var dotted = Set<Point>()
  for i, marker in made.markers {
    lines.push("<polyline points=\"{listed(marker.route)}\"/>\n")
    for before, spot in marker.crossings {
      if dotted.has(spot) { continue }
      dotted.add(spot)
      fill = if before % 2 == 0 { route_color } else { "white" }
      dots.push("<circle cx=\"{spot.x}\" cy=\"{spot.y}\" r=\"17\" fill=\"{fill}\"/>\n")
    }

    (color, side) = if marker.is_ashore {
      (ashore_color, "ashore")
    } else {
      (at_sea_color, "at sea")
    }

    pins.push(pin(i, marker.spot, color))
    count = marker.crossings.size.with_noun("crossing", "crossings")
    answers.push(answer_entry(i, made.markers.size, color, side, count))
  }

  map: Html = """
    <rect width="100%" height="100%" fill="{sea_color}"/>
    <polygon id="coast" points="{listed(made.island.shore.points)}" fill="{land_color}" fill-rule="evenodd" stroke="{ink}" stroke-width="8"/>
    {clouds(made.puffs, 0.62)}
    <g id="routes" fill="none" stroke="{route_color}" stroke-width="14">{lines}</g>
    <g id="crossings" stroke="{route_color}" stroke-width="8">{dots}</g>
    {ship_picture(made.island.ship, made.recipe)}
    <g id="markers">{pins}</g>
    """
  page(
    made.recipe,
    "Ashore or at Sea: the Key",
    [
      "Each crossing changes sides: a solid dot steps ashore, and a hollow one puts back to sea.",
      "So an odd count from the ship ends on land. Other routes may differ, but only by an even number.",
    ],
    map,
    answers,
  )
}

fn page(
  recipe: Recipe,
  name: Str,
  instructions: [Str; 2],
  map: Html,
  entries: [Html],
  footnote: Html = "",
) -> Text {
  var title = "{name}"
  var options =
    "seed {recipe.seed} · size {recipe.size} · markers {recipe.markers} · fog {recipe.fog}"
  if recipe.level is some(level) {
    title.add(" ({level.name})")
    options.add(" · level {level.name}")
  }

  width = growth.map_width(recipe.size)
  millimeters = 210.0 * F64(max(width, a4_map_width)) / F64(a4_map_width)
  (across, down) = (millimeters.to_fixed(1), (millimeters * 1.3).to_fixed(1))
  sheet: Html = """
    <svg xmlns="http://www.w3.org/2000/svg" width="{across}mm" height="{down}mm" viewBox="0 0 1000 1300" font-family="Georgia, 'DejaVu Serif', serif" text-anchor="middle" fill="{ink}">
    <title>{title}</title>
    <rect width="1000" height="1300" fill="white"/>
    <text x="500" y="72" font-size="42">{title}</text>
    <text x="500" y="110" font-size="17">{instructions[0]}</text>
    <text x="500" y="135" font-size="17">{instructions[1]}</text>
    <svg x="30" y="155" width="940" height="940" viewBox="0 0 {width} {width}" stroke-linejoin="round" stroke-linecap="round">
    {map}
    </svg>
    <rect x="30" y="155" width="940" height="940" fill="none" stroke="{ink}" stroke-width="1.5"/>
    <g id="answers">{entries}</g>{footnote}
    <text x="500" y="1278" font-size="12" fill="#66717d">{options}</text>
    </svg>

    """

  // Without this, a browser cuts a poster off at the edge of its usual paper. It's added as text,
  // since an Html can't have a style inside an svg, though an SVG file can.
  paper = "<style>@page \{ size: {across}mm {down}mm; margin: 0 }</style>"
  sheet.xml().replace("</title>", "</title>\n{paper}")
}

// The outlines are drawn first, so that the discs cover all but the outer edge of each bank.
fn clouds(puffs: [Puff], opacity: F64) -> Html {
  var discs = List<Html>(), highlights = List<Html>()
  for puff in puffs {
    (x, y, radius) = (puff.center.x, puff.center.y, puff.radius)
    discs.push("<circle cx=\"{x}\" cy=\"{y}\" r=\"{radius}\"/>\n")
    highlights.push(
      "<circle cx=\"{x - radius / 12}\" cy=\"{y - radius / 7}\" r=\"{radius * 3 / 4}\"/>\n"
    )
  }

  """
    <g opacity="{opacity}">
    <g stroke="#a3adbd" stroke-width="12">{discs}</g>
    <g id="fog" fill="#d3d9e3">{discs}</g>
    <g fill="#e6eaf0">{highlights}</g>
    </g>
    """
}

fn ship_picture(ship: Point, recipe: Recipe) -> Html {
  scale = F64(ship_radius_for(recipe.size)) / 100.0
  """
    <g id="ship" transform="translate({ship.x} {ship.y}) scale({scale})" stroke="{ink}" stroke-width="4">
    <path d="M0 30V-92l26 8l-26 9" fill="{marker_color}"/>
    <path d="M0-70Q56-36 60 20H0zM0-60Q-30-24-54 20H0z" fill="white"/>
    <path d="M-72 30H76L50 62H-52z" fill="{ashore_color}"/>
    <path d="M-70 66q12 12 23 0q12 12 24 0q12 12 23 0q12 12 24 0q12 12 23 0q12 12 23 0" fill="none" stroke="{at_sea_color}" stroke-width="6"/>
    </g>
    """
}

// The marker with this index, as a disc with its letter on it.
fn pin(index: Int, spot: Point, color: Str) -> Html {
  """
    <circle cx="{spot.x}" cy="{spot.y}" r="{marker_radius}" fill="{color}"/><text x="{spot.x}" y="{spot.y + 20}" font-family="Helvetica, Arial, sans-serif" font-size="57" font-weight="bold" fill="white">{Char(u8(65 + index))}</text>

    """
}

// The entries under the map have four columns, or more if they'd take over four rows.
const usual_columns = 4
const max_rows = 4

// These are down the page. With all four rows in use, they're closer, and move up for a tally.
const first_row = 1126
const row_spacing = 48
const close_row_spacing = 37
const lift_for_tally = 9
const tally_baseline = 1260

// One of `count` entries under the map.
fn answer_entry(
  index: Int,
  count: Int,
  color: Str,
  first: Str,
  second: Str,
  is_above_tally: Bool = false,
) -> Html {
  columns = max(min(count, usual_columns), count.ceil_div(max_rows))
  column_width = 940 / columns
  x = 30 + index % columns * column_width + column_width / 2 - 40
  uses_all_rows = count.ceil_div(columns) == max_rows
  top = if uses_all_rows and is_above_tally { first_row - lift_for_tally } else { first_row }
  y = top + index / columns * if uses_all_rows { close_row_spacing } else { row_spacing }
  """
    <g transform="translate({x} {y})"><g transform="scale(0.3)">{pin(index, Point { x: 0, y: 0 }, color)}</g><g font-size="14" text-anchor="start"><text x="19" y="-3">{first}</text><text x="19" y="13">{second}</text></g></g>

    """
}

fn tally_line(ashore: Int, count: Int) -> Html {
  verb = if ashore == 1 { "is" } else { "are" }
  """

    <text id="tally" x="500" y="{tally_baseline}" font-size="14">Check your answers: {ashore} of the {count} markers {verb} ashore.</text>
    """
}

fn listed(points: [Point]) -> Text { points.map(point => "{point.x},{point.y}").join(" ") }
