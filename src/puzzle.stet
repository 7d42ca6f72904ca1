// What a valid puzzle is. The search only proposes one, and `Puzzle.checked` decides.
import ./coast { Coast }
import ./fog { Puff }
import ./geometry { Point, Segment, scaled_squared_distance, square }
import ./growth
import ./island { Island, ship_radius_for }
import ./levels { Level }
import ./markers
import ./recipe { Recipe }
import ./routes
import ./ruler
import ./sides { is_inside, leg_to }
import ./ways

// The coast and the routes stay this far inside the frame, which is enough for a marker's disc.
const frame_margin = 40

// `route` runs from the ship to `spot`, and `crossings` are where it meets the coast.
pub data Marker { spot: Point, is_ashore: Bool, route: List<Point>, crossings: List<Point> }

// The sheets take the size of the frame and of the ship from `recipe`.
pub type Puzzle {
  pub readonly recipe: Recipe,
  pub readonly island: Island,
  pub readonly puffs: List<Puff>,
  pub readonly markers: List<Marker>,
}
  claim @island.has_size(@recipe.size)
  claim not is_inside(@island.shore, @island.ship)
  claim is_framed(@island.shore.points, @island.width)
  claim is_ship_in_sight(@island, @puffs)
  claim every marker in @markers { is_framed(marker.route, @island.width) }
  claim every marker in @markers { can_be_decided(@island, @puffs, marker) }
  claim every marker in @markers { is_answered(@island, marker) }
  claim are_easy_to_follow(@markers)
  claim if @recipe.level is some(level) {
    every marker in @markers { is_at_level(@island, @puffs, marker, level) }
  }

// The marker is clearly off the shoreline, and a route leads to it from the ship without going near
// the fog or grazing the coast.
spec fn can_be_decided(island: Island, puffs: [Puff], marker: Marker) -> Bool {
  marker.route.first() == island.ship
    and marker.route.last() == marker.spot
    and marker.route.size >= 2
    and is_off_shoreline(marker.spot, island.shore)
    and avoids_fog(marker.route, puffs)
    and every i in 1..marker.route.size {
      sides.never_grazes(island.shore, leg_to(marker.route, i), island.shore.points.size)
    }
}

// The count is the route's true one, and it's odd exactly when the ends are on opposite sides.
spec fn is_answered(island: Island, marker: Marker) -> Bool {
  marker.crossings.size == sides.route_count(island.shore, marker.route, marker.route.size - 1)
    and (marker.crossings.size % 2 == 1)
      == (is_inside(island.shore, island.ship) != is_inside(island.shore, marker.spot))
    and marker.is_ashore == is_inside(island.shore, marker.spot)
}

fn is_in_frame(point: Point, margin: Int, width: Int) -> Bool {
  margin <= min(point.x, point.y) and max(point.x, point.y) <= width - margin
}

fn is_framed(points: [Point], width: Int) -> Bool {
  points.all(point => is_in_frame(point, frame_margin, width))
}

// The ship's whole picture is on the map. It hides none of the coast, and the fog stays off it.
fn is_ship_in_sight(island: Island, puffs: [Puff]) -> Bool {
  Island { shore, width, ship, ship_radius: radius } = island
  is_in_frame(ship, radius, width)
    and puffs.all(
      puff => not ship.is_within(puff.radius + radius + fog.route_clearance, puff.center)
    )
    and every i in 0..shore.points.size { shore.step(i).keeps_away(ship, radius) }
}

fn is_off_shoreline(spot: Point, shore: Coast) -> Bool {
  every i in 0..shore.points.size { shore.step(i).keeps_away(spot, markers.marker_room) }
}

fn avoids_fog(route: [Point], puffs: [Puff]) -> Bool {
  every i in 1..route.size {
    puffs.all(puff => leg_to(route, i).keeps_away(puff.center, puff.radius + fog.route_clearance))
  }
}

// A reader who follows one of the key's routes meets no crossroads, and sees just its own dots.
fn are_easy_to_follow(all: [Marker]) -> Bool {
  all.all(a => all.all(b => never_cross(a.route, b.route) and leaves_dots_clear(a, b.crossings)))
}

fn never_cross(a: [Point], b: [Point]) -> Bool {
  every i in 1..a.size {
    every j in 1..b.size { not leg_to(a, i).crosses(leg_to(b, j)) }
  }
}

// Each dot is either the marker's own, with the same number, or clear of its route and its dots.
fn leaves_dots_clear(marker: Marker, dots: [Point]) -> Bool {
  every i in 0..dots.size {
    (marker.crossings.get(i) == dots[i] or every j in 1..marker.route.size {
      leg_to(marker.route, j).keeps_away(dots[i], routes.dot_clearance)
    })
      and every j in 0..marker.crossings.size {
        (j == i and marker.crossings[j] == dots[i])
          or not marker.crossings[j].is_within(routes.dot_spacing, dots[i])
      }
  }
}

spec fn is_at_level(island: Island, puffs: [Puff], marker: Marker, level: Level) -> Bool {
  level.least <= marker.crossings.size <= level.most
    and ways.has_no_shortcut(island, puffs, marker.spot, level.fewest)
    and if level.bars_ruler {
      every goal in ruler.goals(island) { ruler.is_screened(marker.spot, goal, puffs) }
    }
}

fn meets(island: Island, puffs: [Puff], all: [Marker], level: Level) -> Bool {
  claim if result {
    every marker in all { is_at_level(island, puffs, marker, level) }
  }

  (spots, goals) = (all.map(marker => marker.spot), ruler.goals(island))
  all.all(marker => level.counts().has(marker.crossings.size))
    and ways.are_guarded(island, puffs, spots, level.fewest)
    and (not level.bars_ruler
      or spots.all(spot => ruler.clear_lines(spot, goals, puffs).is_empty()))
}

// Returns none unless everything is in the frame, the ship is at sea and in plain sight, every
// route is one that a reader could count along, and the level is met.
pub fn Puzzle.checked(
  recipe: Recipe,
  take island: Island,
  take puffs: List<Puff>,
  planned: [List<Point>],
) -> Puzzle? {
  require island.has_size(recipe.size)
  claim if result is some(puzzle) {
    puzzle.recipe == recipe
      and puzzle.island == old island
      and puzzle.puffs == old puffs
      and puzzle.markers.size == planned.size
      and every i in 0..planned.size { planned[i].last() == puzzle.markers[i].spot }
  }

  Island { shore, width, ship, .. } = island
  if sides.is_land(shore, ship) or not is_framed(shore.points, width) { return none }
  if not is_ship_in_sight(island, puffs) { return none }

  var answered = List<Marker>()
  for route in planned {
    if route.size < 2 or route[0] != ship or not is_framed(route, width) { return none }
    spot = route[route.size - 1]
    if not is_off_shoreline(spot, shore) or not avoids_fog(route, puffs) { return none }
    crossings = try sides.crossings(shore, route)
    answered.push(Marker { spot, is_ashore: sides.is_land(shore, spot), route, crossings })
  }

  if not are_easy_to_follow(answered) { return none }
  if recipe.level is some(level) and not meets(island, puffs, answered, level) { return none }

  Puzzle { recipe, island, puffs, markers: answered }
}

// Wherever a reader stops along a route, they're outside every puff of fog, with room to spare.
pub proof fn no_route_enters_fog(
  made: Puzzle,
  marker: Marker,
  puff: Puff,
  corner: Int,
  part: Int,
  whole: Int,
) {
  require made.markers.has(marker), made.puffs.has(puff)
  require 0 < corner < marker.route.size, whole > 0, 0 <= part <= whole

  spec leg = Segment { from: marker.route[corner - 1], to: marker.route[corner] }
  claim scaled_squared_distance(leg, part, whole, puff.center)
    >= square(puff.radius + 55) * square(whole)

  prove avoids_fog(marker.route, made.puffs)
  geometry.no_point_comes_closer(leg, puff.center, puff.radius + 55, part, whole)
}

// No part of the shore comes within 48 of a marker, so a marker's disc never hides any.
pub proof fn no_shore_runs_under_a_marker(
  made: Puzzle,
  marker: Marker,
  i: Int,
  part: Int,
  whole: Int,
) {
  require made.markers.has(marker),
    0 <= i < made.island.shore.points.size,
    whole > 0,
    0 <= part <= whole
  claim scaled_squared_distance(made.island.shore.step(i), part, whole, marker.spot)
    >= square(48) * square(whole)

  prove is_off_shoreline(marker.spot, made.island.shore)

  geometry.no_point_comes_closer(made.island.shore.step(i), marker.spot, 48, part, whole)
}

// Nothing that a reader needs is cut off by the frame, which runs from 0 to the map's width.
pub proof fn nothing_leaves_the_frame(made: Puzzle, marker: Marker, point: Point) {
  require made.markers.has(marker)
  require made.island.shore.points.has(point) or marker.route.has(point) or point == marker.spot

  spec width = growth.map_width(made.recipe.size)
  claim 40 <= point.x <= width - 40 and 40 <= point.y <= width - 40
}

// There's clear water between the ship's picture and every puff of fog.
pub proof fn no_fog_touches_the_ship(made: Puzzle, puff: Puff) {
  require made.puffs.has(puff)
  claim square(made.island.ship.x - puff.center.x) + square(made.island.ship.y - puff.center.y)
    >= square(ship_radius_for(made.recipe.size) + puff.radius + 55)
}

// The numbers here and below are written apart from the table, so that one slip can't change both.
pub proof fn counts_are_in_range(made: Puzzle, marker: Marker) {
  require made.markers.has(marker)

  spec count = sides.route_count(made.island.shore, marker.route, marker.route.size - 1)
  claim marker.crossings.size == count
  claim if made.recipe.level == :easy { 2 <= count <= 7 }
  claim if made.recipe.level == :medium { 2 <= count <= 11 }
  claim if made.recipe.level == :hard { 4 <= count <= 15 }
}

// However a reader goes from the ship or the frame to a marker, they cross the level's shores.
pub proof fn no_way_is_too_easy(made: Puzzle, marker: Marker, way: List<Point>) {
  require made.markers.has(marker), way.last() == marker.spot
  require ways.is_way(made.island, made.puffs, way)

  spec crossed = ways.changes_of_side(made.island.shore, way, way.size - 1)
  claim if made.recipe.level == :medium { crossed >= 2 }
  claim if made.recipe.level == :hard { crossed >= 4 }
}

// The point (x / scale, y / scale) is on the edge of a square.
spec fn is_on_square(x: Int, y: Int, scale: Int, left: Int, top: Int, width: Int) -> Bool {
  left * scale <= x <= (left + width) * scale
    and top * scale <= y <= (top + width) * scale
    and (x == left * scale
      or x == (left + width) * scale
      or y == top * scale
      or y == (top + width) * scale)
}

// At hard, the line from a marker to any point of the frame runs into the fog. So does the line to
// any point of the square around the ship's picture.
pub proof fn no_ruler_gets_through(made: Puzzle, marker: Marker, x: Int, y: Int, scale: Int) {
  spec width = growth.map_width(made.recipe.size)
  spec radius = ship_radius_for(made.recipe.size)
  spec ship = made.island.ship

  require made.recipe.level == :hard, made.markers.has(marker), scale > 0
  require is_on_square(x, y, scale, 0, 0, width)
    or is_on_square(x, y, scale, ship.x - radius, ship.y - radius, 2 * radius)

  claim any puff in made.puffs { ruler.runs_into(marker.spot, x, y, scale, puff) }

  spec goals = ruler.goals(made.island)
  prove any goal in goals { ruler.is_on(goal, x, y, scale) }
  prove every goal in goals {
    if ruler.is_on(goal, x, y, scale) {
      any puff in made.puffs { ruler.runs_into(marker.spot, x, y, scale, puff) }
    }
  } by {
    if ruler.is_on(goal, x, y, scale) {
      ruler.every_angle_is_blocked(marker.spot, goal, made.puffs, x, y, scale)
    }
  }
}

// A reader who trusts the key's count never gets a different answer from the one that it prints.
pub proof fn odd_means_ashore(made: Puzzle) {
  claim every marker in made.markers { marker.is_ashore == (marker.crossings.size % 2 == 1) }
}
