// Looks for a puzzle that follows a recipe. It tries several islands, sets of markers on each, and
// rolls of the fog around each set.
import random
import ./chart { Chart }
import ./fog { Puff }
import ./geometry { Distance, Point }
import ./island { Island }
import ./levels { Reach }
import ./markers
import ./puzzle { Puzzle }
import ./recipe { Recipe, max_attempts }
import ./routes
import ./shortcuts { Shortcuts }

const max_fog_rolls = 3

// Only a marker's own route comes this near to its middle.
const marker_berth = markers.marker_radius + 20

// These are in the order that they can arise.
pub type Problem = no_fog | no_coast | crowded | too_much_fog | too_easy | tangled | miscounted

pub data Refusal { problem: Problem, recipe: Recipe }

fn further(a: Problem, b: Problem) -> Problem {
  if Int(a) > Int(b) { a } else { b }
}

// The puzzle has the size, the number of markers and at least the fog that were asked for.
spec fn follows(made: Puzzle, recipe: Recipe) -> Bool {
  made.recipe == recipe
    and made.markers.size == recipe.markers
    and fog.hides(made.puffs, recipe.fog, made.island.shore)
}

spec fn has_deep_markers(made: Puzzle) -> Bool {
  every marker in made.markers { markers.lies_deep(made.island, marker.spot) }
}

pub fn make(recipe: Recipe) -> Puzzle {
  claim if succeeds { follows(result, recipe) and has_deep_markers(result) }
  claim if fails { attempt.calls.size == 8 or lacks_fog(recipe) }
  claim before random.stream(seed, index) {
    seed == recipe.seed and 0 < index - recipe.first_stream() <= max_attempts
  }

  if lacks_fog(recipe) { fail Refusal { problem: :no_fog, recipe } }
  make_on_streams(recipe, recipe.first_stream())
}

// If one island has no room for the markers, the fog and the routes, this grows another. If none
// has, it fails with whatever stopped the one that got furthest.
fn make_on_streams(recipe: Recipe, first_stream: Int) -> Puzzle {
  claim if succeeds { follows(result, recipe) and has_deep_markers(result) }
  claim if fails { attempt.calls.size == 8 }
  claim before random.stream(seed, index) {
    seed == recipe.seed and 0 < index - first_stream <= max_attempts
  }

  var furthest = Problem.no_coast
  for number in 1..=max_attempts {
    var rng = random.stream(recipe.seed, first_stream + number)
    return attempt(recipe, edit rng) catch problem {
      furthest = further(furthest, problem)
      continue
    }
  }

  fail Refusal { problem: furthest, recipe }
}

// The island is all one piece and so is the sea, so only fog can force a second crossing. This is
// part of a claim, so it goes by what the level promises, and not by its tactics.
fn lacks_fog(recipe: Recipe) -> Bool {
  recipe.fog == 0 and recipe.level is some(level) and level.fewest >= 2
}

fn attempt(recipe: Recipe, edit rng: random.Rng) -> Puzzle {
  claim if succeeds { follows(result, recipe) and has_deep_markers(result) }
  claim if succeeds {
    any mark_out returned made { made == result }
  }

  island = Island.grow(recipe.size, edit rng) else fail Problem.no_coast
  chart = Chart.new(island)

  var furthest = Problem.crowded
  for reach in recipe.tactics().reaches {
    return mark_out(recipe, island, chart, reach, edit rng) catch problem {
      furthest = further(furthest, problem)
      continue
    }
  }

  fail furthest
}

fn distance_of(reach: Reach, width: Int) -> Distance? {
  if reach is :within(steps) { width * steps / levels.steps_across } else { none }
}

// Adds the markers, the fog and the routes to an island.
fn mark_out(
  recipe: Recipe,
  island: Island,
  chart: Chart,
  reach: Reach,
  edit rng: random.Rng,
) -> Puzzle {
  claim if succeeds { follows(result, recipe) and has_deep_markers(result) }

  // No puzzle is kept unless there were fog and routes for the opposite toss as well.
  claim if succeeds {
    any markers.place returned placed {
      placed is some(placement) and lay_out(numbers: placement.opposite) returned _
    }
  }

  (by_letter, distance) = (recipe.tactics().tosses_by_letter, distance_of(reach, island.width))
  placement = markers.place(island, chart, recipe.markers, edit rng, by_letter, distance)
    else fail Problem.crowded

  layout = lay_out(placement.tossed, recipe, island, chart, edit rng)

  // Fog and routes fit more easily around one side's markers. So an island is only kept if the
  // opposite toss would have made a puzzle too, and then keeping it doesn't favor either answer.
  _ = lay_out(placement.opposite, recipe, island, chart, edit rng)

  Puzzle.checked(recipe, island, layout.puffs, layout.planned)
    else panic("the plan broke one of the puzzle's rules")
}

type Layout { puffs: List<Puff>, planned: List<List<Point>> }

// Rolls the fog in around markers at these waypoints, and plans the routes through it. Starts over
// if either gets stuck.
fn lay_out(
  numbers: [Int],
  recipe: Recipe,
  island: Island,
  clear: Chart,
  edit rng: random.Rng,
) -> Layout {
  claim if succeeds {
    fog.hides(result.puffs, recipe.fog, island.shore)
      and routes.lead_to(result.planned, numbers, clear.waypoints)
  }

  var furthest = Problem.too_much_fog
  for _ in 0..max_fog_rolls {
    return lay_out_once(numbers, recipe, island, clear, edit rng) catch problem {
      furthest = further(furthest, problem)
      continue
    }
  }

  fail furthest
}

fn lay_out_once(
  numbers: [Int],
  recipe: Recipe,
  island: Island,
  clear: Chart,
  edit rng: random.Rng,
) -> Layout {
  claim if succeeds {
    fog.hides(result.puffs, recipe.fog, island.shore)
      and routes.lead_to(result.planned, numbers, clear.waypoints)
  }

  (tactics, spots) = (recipe.tactics(), clear.spots_of(numbers))
  var chart = copy clear
  for i, spot in spots {
    _ = chart.close_around(spot, marker_berth, spared: numbers[i])
  }

  puffs = fog.roll_in(island, edit chart, numbers, recipe.fog, tactics, edit rng)
    else fail Problem.too_much_fog
  if not Shortcuts.new(island, puffs, spots, tactics).are_blocked() { fail Problem.too_easy }

  planned = routes.untangled(island.shore, edit chart, numbers, tactics.counts)
    else fail tactics.without_routes
  Layout { puffs, planned }
}
