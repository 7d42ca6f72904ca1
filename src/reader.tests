// A reader who has only the SVG text. This calls none of the program's code, and works in floats.

pub data Spot { x: F64, y: F64 }
pub data Disc { center: Spot, radius: F64, fill: Text }

pub fn Spot.distance(self, other: Spot) -> F64 { (@x - other.x).hypot(@y - other.y) }

fn between(text: Str, start: Str, end: Str) -> Text? {
  (try text.cut_text(start).1).cut_text(end).0
}

pub fn number(text: Str?) -> F64 { text?.to_float() else panic("expected a number") }

// The text from the element with this id to the end of the group.
fn group(sheet: Str, id: Str) -> Text {
  between(sheet, "id=\"{id}\"", "</g>") else panic("the sheet has no such part")
}

pub fn discs(sheet: Str, id: Str) -> List<Disc> {
  group(sheet, id).split_text("<circle").list()[1..].map(element => {
    tag = element.cut('>').0
    Disc {
      center: Spot {
        x: number(between(tag, "cx=\"", "\"")),
        y: number(between(tag, "cy=\"", "\"")),
      },
      radius: number(between(tag, " r=\"", "\"")),
      fill: between(tag, "fill=\"", "\"") else "",
    }
  })
}

pub fn spots(pairs: Str) -> List<Spot> {
  pairs.words().map(pair => Spot { x: number(pair.cut(',').0), y: number(pair.cut(',').1) })
}

pub fn lines(sheet: Str, id: Str) -> List<List<Spot>> {
  group(sheet, id).split_text("points=\"").list()[1..].map(rest => spots(rest.cut('"').0))
}

pub fn ship(sheet: Str) -> Spot {
  (x, y) = (between(group(sheet, "ship"), "translate(", ")") else panic("no ship")).cut(' ')
  Spot { x: number(x), y: number(y) }
}

// The words of each entry in the list under the map, beginning with its letter.
pub fn entries(sheet: Str) -> List<List<Str>> { entry_markup(sheet).map(entry => words_of(entry)) }

fn words_of(entry: Str) -> List<Str> {
  entry.split_text("</text>").list()[..3].map(text => text.cut_last('>').1 else "")
}

fn entry_markup(sheet: Str) -> List<Str> {
  listing = sheet.cut_text("id=\"answers\"").1 else panic("no answers")
  copy listing.split_text("<circle").list()[1..]
}

// The line that a reader checks their answers by.
pub fn tally(sheet: Str) -> Text? { between(try sheet.cut_text("id=\"tally\"").1, ">", "<") }

// The page's width and height, and the width of the map's frame on it, in millimeters.
pub fn millimeters(sheet: Str) -> (F64, F64, F64) {
  [_, page, map] = sheet.split_text("<svg ").list() else panic("expected one map on the page")
  width = number(between(page, " width=\"", "mm"))
  share = number(between(map, " width=\"", "\"")) / number(between(page, "viewBox=\"0 0 ", " "))
  (width, number(between(page, " height=\"", "mm")), width * share)
}

// The paper that a sheet asks a browser to print it on, with no margin, in millimeters. If it asks
// for none, a browser uses its usual paper, and cuts off a sheet that's much larger.
pub fn paper(sheet: Str) -> (F64, F64)? {
  (width, height) =
    (try between(sheet, "<style>@page \{ size: ", "mm; margin: 0 }</style>")).cut_text("mm ")
  (number(width), number(height))
}

pub data Answer { letter: Text, fill: Text, is_ashore: Bool, count: Int }

pub fn answers(key: Str) -> List<Answer> {
  entry_markup(key).map(entry => {
    words = words_of(entry)
    expect words[1] == "ashore" or words[1] == "at sea"
    count = words[2].cut(' ').0.to_int() else panic("no count")
    fill = between(entry, "fill=\"", "\"") else panic("no color")
    Answer { letter: words[0], fill, is_ashore: words[1] == "ashore", count }
  })
}

// Returns where a straight walk from `from` to `to` crosses a line, in no particular order.
pub fn meetings(from: Spot, to: Spot, line: [Spot]) -> List<Spot> {
  var found = List<Spot>()
  for i in 1..line.size {
    (p, q) = (line[i - 1], line[i])
    determinant = (to.x - from.x) * (q.y - p.y) - (to.y - from.y) * (q.x - p.x)
    if determinant == 0.0 { continue }
    s = ((p.x - from.x) * (q.y - p.y) - (p.y - from.y) * (q.x - p.x)) / determinant
    t = ((p.x - from.x) * (to.y - from.y) - (p.y - from.y) * (to.x - from.x)) / determinant
    if 0.0 <= s <= 1.0 and 0.0 <= t < 1.0 {
      found.push(Spot { x: p.x + t * (q.x - p.x), y: p.y + t * (q.y - p.y) })
    }
  }

  found
}

// Returns true if some part of the line is less than `reach` from the spot.
pub fn is_near(spot: Spot, line: [Spot], reach: F64) -> Bool {
  for i in 1..line.size {
    (dx, dy) = (line[i].x - line[i - 1].x, line[i].y - line[i - 1].y)
    (x, y) = (spot.x - line[i - 1].x, spot.y - line[i - 1].y)
    t = ((x * dx + y * dy) / (dx * dx + dy * dy)).clamp(0.0, 1.0)
    if (x - t * dx) * (x - t * dx) + (y - t * dy) * (y - t * dy) < reach * reach { return true }
  }

  false
}

// The reader walks a lattice, which is set askew of whole numbers so that it never lands on a
// shore.
const pitch = 20.0

type Node = (Int, Int)

fn spot_of(node: Node) -> Spot {
  Spot { x: F64(node.0) * pitch + 0.1237, y: F64(node.1) * pitch + 0.3171 }
}

fn node_near(spot: Spot) -> Node {
  (
    (spot.x / pitch).round().to_int() else panic("no x"),
    (spot.y / pitch).round().to_int() else panic("no y"),
  )
}

fn nodes_around(spot: Spot, reach: Int) -> List<Node> {
  (x, y) = node_near(spot)
  side = 2 * reach + 1
  List.filled_by(side * side, i => (x - reach + i % side, y - reach + i / side))
}

// Walks from the ship to everywhere that's clear of the fog, changing sides at each shore. Returns
// whether each marker is ashore, or none for one that it can't reach. Any two walks have to agree.
pub fn solve(puzzle: Str) -> List<Bool?> {
  var shores = Map<(Node, Node), Int>()
  for line in lines(puzzle, "coast") {
    for i in 1..line.size {
      for node in nodes_around(line[i], 2) {
        for next in [(node.0 + 1, node.1), (node.0, node.1 + 1)] {
          if not meetings(spot_of(node), spot_of(next), line[i - 1..=i]).is_empty() {
            shores.increment((node, next))
          }
        }
      }
    }
  }

  var fogged = Set<Node>()
  for puff in discs(puzzle, "fog") {
    reach = (puff.radius / pitch).to_int() else panic("no radius")
    fogged.extend(
      nodes_around(puff.center, reach + 3)
        .filter(node => spot_of(node).distance(puff.center) < puff.radius + 30.0)
    )
  }

  width = number(between(puzzle, "height=\"940\" viewBox=\"0 0 ", " "))
  start = node_near(ship(puzzle))
  var is_ashore = Map.of_pairs([(start, false)]), waiting: List<Node> = [start]
  while waiting.pop() is some(node) {
    for (dx, dy) in [(1, 0), (-1, 0), (0, 1), (0, -1)] {
      next = (node.0 + dx, node.1 + dy)
      spot = spot_of(next)
      if fogged.has(next) or min(spot.x, spot.y) < 0.0 or max(spot.x, spot.y) > width { continue }

      crossed = shores.get(if node < next { (node, next) } else { (next, node) }) else 0
      side = (is_ashore.get(node) == true) != (crossed % 2 == 1)
      if not is_ashore.has(next) {
        is_ashore[next] = side
        waiting.push(next)
      }

      expect is_ashore.get(next) == side
    }
  }

  discs(puzzle, "markers").map(marker => is_ashore.get(node_near(marker.center)))
}
