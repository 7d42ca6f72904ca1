import ./levels { Level }

fn refusal_text(problem: Problem, recipe: Recipe) -> Text {
  "{for_refusal(Refusal { problem, recipe })}"
}

// What a message says to try, which has to be a list such as "a", "a or b" or "a, b or c".
fn suggestions(message: Str) -> List<Text> {
  to_try = message.cut_text(", so try ").1 else panic("there's no advice")
  (others, last) = to_try.cut_text(" or ")
  expect last is not none or not others.contains(",")
  others.split_text(", ").map(words => "{words}")
    + if last is some(words) { ["{words}"] } else { [] }
}

fn can_follow(words: Str, recipe: Recipe) -> Bool {
  match words {
    "more --fog" => recipe.fog < 60
    "less" | "less fog" | "less --fog" => recipe.fog > 0
    "more --markers" => recipe.markers < 26
    "fewer" | "fewer markers" => recipe.markers > 1
    "a larger --size" => recipe.size < 200
    "its usual --size" => recipe.size != if recipe.level == :easy { 20 } else { 36 }
    "another --seed" => true
    else => panic("that isn't advice")
  }
}

fn recipe_near_limits() -> Recipe {
  Recipe {
    seed: 0,
    size: each(12, 20, 36, 199, 200),
    markers: each(1, 2, 25, 26),
    fog: each(0, 1, 59, 60),
    level: each(none, some(Level.easy), some(Level.hard)),
  }
}

test "a refusal gives just the advice that can be followed, in order, or else another seed" {
  recipe = recipe_near_limits()
  for problem in Problem.all {
    full = suggestions(refusal_text(problem, Recipe { ..recipe, size: 50, markers: 8, fog: 30 }))
    possible = full.filter(words => can_follow(words, recipe))
    given = suggestions(refusal_text(problem, recipe))

    // "Less or fewer markers" would read as if both were about the markers.
    is_ambiguous = possible == ["less", "fewer markers"]
    expect given
      == if possible.is_empty() {
        ["another --seed"]
      } else if is_ambiguous {
        ["less fog", "fewer markers"]
      } else {
        possible
      }
  }
}

test "the note on a tally gives just the advice that could lead to one" {
  recipe = recipe_near_limits()
  given = suggestions(for_tally(recipe))
  expect given.all(words => can_follow(words, recipe))
  expect given.has("another --seed") == (recipe.markers > 1)
  expect given.has("more --markers") == (recipe.markers < 26)
}

test "away from the limits, each message gives all of its advice" {
  recipe = Recipe { seed: 0, size: 50, markers: 8, fog: 30 }
  expect Problem.all.map(problem => refusal_text(problem, recipe)) == [
    "ashore: with no fog, any marker can be reached along a channel, so try more --fog",
    "ashore: no coast grew with wide enough gaps, so try another --seed",
    "ashore: the folds have no room for that many markers, so try fewer or a larger --size",
    "ashore: that much fog would cut a marker off, so try less, fewer markers or a larger --size",
    "ashore: the fog left a shortcut to a marker, so try more --fog, fewer markers or a larger --size",
    "ashore: the key's routes would overlap, so try fewer markers, less fog or a larger --size",
    "ashore: no tidy routes had counts in range, so try fewer markers, less --fog or its usual --size",
  ]

  expect for_tally(recipe).ends_with(", so try another --seed or more --markers")
}
