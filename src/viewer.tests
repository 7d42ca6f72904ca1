// Works out what a sheet's map looks like, as an SVG viewer would paint it. Like the reader, this
// calls none of the program's code. It refuses any markup that it doesn't know, which might hide or
// move what it sees.
import colors
import html
import ./reader { Spot }

const known_tags = ["g", "rect", "circle", "polyline", "polygon", "path", "text"]

const known_attributes = [
  "id", "fill", "fill-rule", "stroke", "stroke-width", "opacity", "x", "y", "width", "height", "cx",
  "cy", "r", "points", "d", "font-family", "font-size", "font-weight",
]

// `attributes` include the ones that it inherits, and a polygon's `line` ends where it began.
pub data Shape { tag: Text, attributes: Map<Text, Text>, line: List<Spot>, text: Text = "" }

pub fn Shape.get(self, name: Str) -> Text { @attributes.get(name) else "none" }

pub fn Shape.number(self, name: Str) -> F64 {
  @get(name).to_float() else panic("expected a number")
}

// The shapes inside the map's frame, from the bottom layer up.
pub data Picture { width: F64, shapes: List<Shape> }

pub fn map_of(sheet: Str) -> Picture {
  [_, _, inner] = sheet.split_text("<svg ").list() else panic("expected one map on the page")
  var groups: List<Map<Text, Text>> = [Map()], shapes = List<Shape>(), width = 0.0
  for token in html.tokens("<svg {inner}") {
    match token {
      :start(tag) if tag.name == "svg" => {
        ["0", "0", across, down] =
          (tag.get("viewBox") else "").words().list() else panic("no frame")
        expect across == down
        width = across.to_float() else panic("no width")
      }
      :start(tag) => {
        shape = shape_of(tag, groups[groups.size - 1])
        if not tag.is_self_closing { groups.push(shape.attributes) }
        if tag.name != "g" { shapes.push(shape) }
      }
      :text(text) => if not text.is_blank() { shapes[shapes.size - 1].text.add(text) }
      :end(name) => {
        if name == "svg" { break }
        _ = groups.pop()
      }
      :comment(_) => panic("a map has no comments")
    }
  }

  Picture { width, shapes }
}

fn shape_of(tag: html.Tag, take attributes: Map<Text, Text>) -> Shape {
  expect known_tags.has(tag.name)
  for (name, value) in tag.attributes {
    expect known_attributes.has(name) or (name == "transform" and tag.get("id") == "ship")
    attributes[name] = value
  }

  var line = reader.spots(tag.get("points") else "")
  if tag.name == "polygon" { line.push(line[0]) }
  Shape { tag: tag.name, attributes, line }
}

// The shapes in the part of the map that has this id.
pub fn Picture.part(self, id: Str) -> List<Shape> { @shapes.filter(shape => shape.get("id") == id) }

pub fn Shape.center(self) -> Spot { Spot { x: @number("cx"), y: @number("cy") } }

// Returns "stroke" or "fill" if the shape paints the spot. Letters and the ship aren't painted.
fn Shape.paint_at(self, spot: Spot) -> Text? {
  pen = if @get("stroke") == "none" { 0.0 } else { @number("stroke-width") / 2.0 }
  is_filled = @get("fill") != "none"
  match @tag {
    "rect" => {
      expect @get("width") == "100%" and @get("height") == "100%"
      if is_filled { return "fill" }
    }
    "circle" => {
      beyond_rim = spot.distance(@center()) - @number("r")
      if beyond_rim.abs() < pen { return "stroke" }
      if beyond_rim < 0.0 and is_filled { return "fill" }
    }
    "polyline" | "polygon" => {
      if reader.is_near(spot, @line, pen) { return "stroke" }
      if is_filled {
        expect @tag == "polygon" and @get("fill-rule") == "evenodd"
        far_away = Spot { x: -1000.37, y: -2000.91 }
        if reader.meetings(far_away, spot, @line).size % 2 == 1 { return "fill" }
      }
    }
    else => {}
  }

  none
}

// What shows at a spot. Each color is from 0 to 255, and `part` is the id of what's on top.
pub data Paint { red: F64, green: F64, blue: F64, part: Text = "none", shows_line: Bool = false }

pub fn Paint.brightness(self) -> F64 { 0.3 * @red + 0.6 * @green + 0.1 * @blue }

// A translucent group is painted as a whole, so only its top shape tints what's under the group.
pub fn Picture.paint_at(self, spot: Spot) -> Paint {
  var under = Paint { red: 255.0, green: 255.0, blue: 255.0 }, shown = copy under
  for shape in @shapes {
    way = shape.paint_at(spot) else continue
    color = colors.parse(shape.get(way).replace("white", "#ffffff")) else panic("not a color")
    opacity = if shape.get("opacity") == "none" { 1.0 } else { shape.number("opacity") }
    shown = Paint {
      red: under.red + opacity * (F64(color.red()) - under.red),
      green: under.green + opacity * (F64(color.green()) - under.green),
      blue: under.blue + opacity * (F64(color.blue()) - under.blue),
      part: shape.get("id"),
      shows_line: way == "stroke" or (opacity < 1.0 and under.shows_line),
    }

    if opacity == 1.0 { under = shown }
  }

  shown
}

// Each marker's disc, with the letter that's written on it.
pub data Pin { letter: Text, center: Spot, radius: F64, fill: Text }

pub fn Picture.pins(self) -> List<Pin> {
  shapes = @part("markers")
  shapes.filter(shape => shape.tag == "circle").map(disc => {
    labels = shapes.filter(shape => {
      shape.tag == "text"
        and disc.center().distance(Spot { x: shape.number("x"), y: shape.number("y") })
          < disc.number("r")
    })

    expect labels.size == 1 and labels[0].get("fill") != disc.get("fill")
    Pin {
      letter: labels[0].text,
      center: disc.center(),
      radius: disc.number("r"),
      fill: disc.get("fill"),
    }
  })
}

// How far the ship's picture reaches from its spot, counting the width of the pen.
pub fn Picture.ship_reach(self) -> F64 {
  var reach = 0.0
  for shape in @part("ship") {
    digits = (shape.get("transform").cut_text("scale(").1 else "").trim_suffix(")")
    scale = digits.to_float() else panic("no scale")
    for spot in path_spots(shape.get("d")) {
      reach = max(reach, scale * (spot.x.hypot(spot.y) + shape.number("stroke-width") / 2.0))
    }
  }

  reach
}

// A path's corners, and points all along its curves.
fn path_spots(path: Str) -> List<Spot> {
  var spaced = path.replace("-", " -")
  for command in ["M", "L", "l", "H", "V", "Q", "q", "z"] {
    spaced = spaced.replace(command, ";{command} ")
  }

  var spots = List<Spot>(), at = Spot { x: 0.0, y: 0.0 }
  for piece in spaced.split(';').list()[1..] {
    (command, rest) = piece.cut(' ')
    numbers = (rest else "").words().map(word => word.to_float() else panic("an unknown command"))
    (x, y) = if command == command.lower_ascii() { (at.x, at.y) } else { (0.0, 0.0) }
    match (command, numbers[..]) {
      ("M" | "L" | "l", [a, b]) => spots.push(Spot { x: x + a, y: y + b })
      ("H", [a]) => spots.push(Spot { x: a, y: at.y })
      ("V", [b]) => spots.push(Spot { x: at.x, y: b })
      ("Q" | "q", [a, b, c, d]) => for step in 1..=10 {
        (t, u) = (F64(step) / 10.0, 1.0 - F64(step) / 10.0)
        spots.push(Spot {
          x: u * u * at.x + 2.0 * u * t * (x + a) + t * t * (x + c),
          y: u * u * at.y + 2.0 * u * t * (y + b) + t * t * (y + d),
        })
      }
      ("z", []) => {}
      else => panic("an unknown command")
    }

    at = spots[spots.size - 1]
  }

  spots
}

// The font size of each piece of text on the sheet, as it's printed, in millimeters.
pub fn print_sizes(sheet: Str) -> List<F64> {
  var open: List<Lettering> = [Lettering { font_size: 0.0, scale: 1.0 }], sizes = List<F64>()
  for token in html.tokens(sheet) {
    match token {
      :start(tag) => {
        lettering = open[open.size - 1].inside(tag)
        if tag.name == "text" { sizes.push(lettering.font_size * lettering.scale) }
        if not tag.is_self_closing { open.push(lettering) }
      }
      :end(_) => _ = open.pop()
      else => {}
    }
  }

  sizes
}

// `scale` is the length of one unit, in millimeters.
data Lettering { font_size: F64, scale: F64 }

fn Lettering.inside(self, tag: html.Tag) -> Lettering {
  var inner = copy self
  if tag.get("font-size") is some(size) { inner.font_size = reader.number(size) }
  if tag.get("transform")?.cut_text("scale(").1 is some(rest) {
    inner.scale *= reader.number(rest.cut(')').0)
  }

  if tag.get("viewBox") is some(box) {
    inner.scale *= reader.number(tag.get("width")?.trim_suffix("mm"))
      / reader.number(box.words().get(2))
  }

  inner
}

// A piece of text outside the map, in the page's units. `y` is its baseline.
pub data Label { text: Text = "", x: F64, y: F64, font_size: F64, anchor: Text }

// These leave room for the tallest and the deepest letters of DejaVu Serif, and so of Georgia.
pub fn Label.top(self) -> F64 { @y - 0.93 * @font_size }
pub fn Label.bottom(self) -> F64 { @y + 0.24 * @font_size }

// The text that follows the map's frame, apart from the letters in the markers' discs.
pub fn labels_under_map(sheet: Str) -> List<Label> {
  [_, under, _] = sheet.split_text("</svg>").list() else panic("expected one map on the page")
  anchor = (sheet.cut_text("text-anchor=\"").1 else panic("no anchor")).cut('"').0
  var open: List<Label?> = [Label { x: 0.0, y: 0.0, font_size: 0.0, anchor }]
  var labels = List<Label>()
  for token in html.tokens(under) {
    match token {
      :start(tag) if not tag.is_self_closing => {
        open.push(if open[open.size - 1] is some(outer) { outer.inside(tag) } else { none })
      }
      :text(text) if not text.is_blank() => if open[open.size - 1] is some(label) {
        labels.push(Label { ..label, text })
      }
      :end(_) => _ = open.pop()
      else => {}
    }
  }

  labels
}

// Returns none inside a marker's disc, which is all that's scaled.
fn Label.inside(self, tag: html.Tag) -> Label? {
  var inner = copy self
  if tag.get("transform") is some(transform) {
    (x, y) = (try transform.strip_prefix("translate(")).trim_suffix(")").cut(' ')
    inner.x += reader.number(x)
    inner.y += reader.number(y)
  }

  if tag.get("x") is some(x) { inner.x += reader.number(x) }
  if tag.get("y") is some(y) { inner.y += reader.number(y) }
  if tag.get("font-size") is some(size) { inner.font_size = reader.number(size) }
  if tag.get("text-anchor") is some(anchor) { inner.anchor = anchor }
  inner
}
