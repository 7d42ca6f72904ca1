// Says what to try next, and leaves out whatever the options' ranges don't allow.
import ./fog { FogPercent }
import ./growth { MapSize }
import ./markers { MarkerCount }
import ./puzzle { Problem, Recipe }

pub fn for_refusal(problem: Problem, recipe: Recipe) -> Text {
  more_fog = FogPercent.of(recipe.fog + 1) is not none
  less_fog = FogPercent.of(recipe.fog - 1) is not none
  fewer = MarkerCount.of(recipe.markers - 1) is not none
  larger = MapSize.of(recipe.size + 1) is not none
  is_unusual = recipe.size != Recipe.usual(recipe.seed, recipe.level).size

  // "Less or fewer markers" would read as if both were about the markers.
  less = if fewer and not larger { "less fog" } else { "less" }

  match problem {
    :no_fog => listed([(more_fog, "more --fog")])
    :no_coast => listed([])
    :crowded => listed([(fewer, "fewer"), (larger, "a larger --size")])
    :too_much_fog =>
      listed([(less_fog, less), (fewer, "fewer markers"), (larger, "a larger --size")])
    :too_easy =>
      listed([(more_fog, "more --fog"), (fewer, "fewer markers"), (larger, "a larger --size")])
    :tangled =>
      listed([(fewer, "fewer markers"), (less_fog, "less fog"), (larger, "a larger --size")])
    :miscounted =>
      listed([(fewer, "fewer markers"), (less_fog, "less --fog"), (is_unusual, "its usual --size")])
  }
}

// With one marker, no seed has a tally.
pub fn for_tally(recipe: Recipe) -> Text {
  more = MarkerCount.of(recipe.markers + 1) is not none
  listed([(recipe.markers > 1, "another --seed"), (more, "more --markers")])
}

// Lists the changes that are possible, as in "a, b or c". If none is, there's always another seed.
fn listed(changes: [(Bool, Str)]) -> Text {
  var possible = changes.filter(change => change.0).map(change => change.1)
  last = possible.pop() else return "another --seed"
  if possible.is_empty() { last } else { "{possible.join(", ")} or {last}" }
}
