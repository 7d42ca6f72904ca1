// Words the messages that say what went wrong and what to try next. They leave out any advice that
// the options' ranges don't allow.
import system
import ./fog { FogPercent }
import ./growth { MapSize }
import ./levels
import ./markers { MarkerCount }
import ./recipe { Recipe }
import ./search { Problem, Refusal }

pub fn for_refusal(refusal: Refusal) -> LogLine {
  message = system.unquoted_line(explain(refusal.problem, refusal.recipe))
  wanted = refusal.recipe.level else return "ashore: {message}"
  "ashore: level {wanted.name} can't be met: {message}"
}

fn explain(problem: Problem, recipe: Recipe) -> Text {
  more_fog = FogPercent.of(recipe.fog + 1) is not none
  less_fog = FogPercent.of(recipe.fog - 1) is not none
  fewer = MarkerCount.of(recipe.markers - 1) is not none
  larger = MapSize.of(recipe.size + 1) is not none
  is_unusual = recipe.size != levels.defaults(recipe.level).size

  // "Less or fewer markers" would read as if both were about the markers.
  less = if fewer and not larger { "less fog" } else { "less" }

  match problem {
    :no_fog =>
      advise("with no fog, any marker can be reached along a channel", [(more_fog, "more --fog")])
    :no_coast => advise("no coast grew with wide enough gaps", [])
    :crowded => advise("the folds have no room for that many markers", [
      (fewer, "fewer"),
      (larger, "a larger --size"),
    ])
    :too_much_fog => advise("that much fog would cut a marker off", [
      (less_fog, less),
      (fewer, "fewer markers"),
      (larger, "a larger --size"),
    ])
    :too_easy => advise("the fog left a shortcut to a marker", [
      (more_fog, "more --fog"),
      (fewer, "fewer markers"),
      (larger, "a larger --size"),
    ])
    :tangled => advise("the key's routes would overlap", [
      (fewer, "fewer markers"),
      (less_fog, "less fog"),
      (larger, "a larger --size"),
    ])
    :miscounted => advise("no tidy routes had counts in range", [
      (fewer, "fewer markers"),
      (less_fog, "less --fog"),
      (is_unusual, "its usual --size"),
    ])
  }
}

// With one marker, no seed has a tally.
pub fn for_tally(recipe: Recipe) -> Text {
  more = MarkerCount.of(recipe.markers + 1) is not none
  advise("ashore: the tally is left out, since it would give every answer away", [
    (recipe.markers > 1, "another --seed"),
    (more, "more --markers"),
  ])
}

// Each change comes with whether it's possible.
fn advise(cause: Str, changes: [(Bool, Str)]) -> Text { "{cause}, so try {listed(changes)}" }

// Lists the changes that are possible, as in "a, b or c". If none is, there's always another seed.
fn listed(changes: [(Bool, Str)]) -> Text {
  var possible = changes.filter(change => change.0).map(change => change.1)
  last = possible.pop() else return "another --seed"
  if possible.is_empty() { last } else { "{possible.join(", ")} or {last}" }
}
