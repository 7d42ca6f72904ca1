import ./sides

test "the smallest map has room for the usual markers and fog" {
  puzzle = make(Recipe { seed: each(0, 1, 2, Int.max_value()), size: 12, markers: 8, fog: 30 })
  expect puzzle.markers.size == 8
}

test "a puzzle that can't be made says why" {
  set_time_limit(120s)
  expect make(Recipe { seed: 1, size: 12, markers: 26, fog: 0 }) fails Refusal {
    problem: :crowded,
    ..,
  }

  expect make(Recipe { seed: 1, size: 12, markers: 12, fog: 60 }) fails Refusal {
    problem: :too_much_fog,
    ..,
  }

  expect make(Recipe { seed: 36, size: 12, markers: 8, fog: 60 }) fails Refusal {
    problem: :tangled,
    ..,
  }
}

test "a crowded map at a level still has room for its letters" {
  set_time_limit(120s)
  made = make(Recipe { seed: 0, size: 20, markers: 20, fog: 15, level: :easy })
  expect made.markers.map(marker => marker.spot.y).is_sorted()
}

// The number of a puzzle's markers that another's key gives the right color, if it's scaled to fit.
fn spoiled(asked: Puzzle, key: Puzzle) -> Int {
  (from, to) = (asked.island.width, key.island.width)
  asked.markers.count(marker => {
    spot = Point { x: marker.spot.x * to / from, y: marker.spot.y * to / from }
    sides.is_land(key.island.shore, spot) == marker.is_ashore
  })
}

test "a key gets about half of the answers to a puzzle that differs in any one option" {
  set_time_limit(300s)
  first = each(
    Recipe { seed: 0, size: 20, markers: 4, fog: 15, level: :easy },
    Recipe { seed: 0, size: 13, markers: 4, fog: 5 },
  )

  puzzles = List.filled_by(20, seed => make(Recipe { ..first, seed }))
  for other in [
    Recipe { ..first, size: first.size + 1 },
    Recipe { ..first, markers: first.markers - 1 },
    Recipe { ..first, fog: first.fog - 1 },
    Recipe { ..first, level: if first.level is none { :easy } else { none } },
  ] {
    right = puzzles.sum(asked => spoiled(asked, make(Recipe { ..other, seed: asked.recipe.seed })))
    expect 24 <= right <= 56  // of 80
  }
}

// Makes a puzzle from the random numbers that the seed has with the usual options, as every recipe
// did before each had streams of its own.
pub fn on_usual_streams(recipe: Recipe) -> Puzzle {
  make_on_streams(recipe, Recipe.usual(recipe.seed, recipe.level).first_stream())
}
