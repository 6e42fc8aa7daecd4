// Hides some of a tower's windows, and sees that it can still be solved.
import random { Rng }
import ../rules/answers { allows, is_same_answer }
import ../rules/board { Board }
import ../rules/grid { Grid }
import ../rules/puzzle { Answer, Clues, obeys_rules }
import ./recipe { Recipe }
import ./shapes { covers }
import ./solver { can_solve }

// As much mist as the recipe asks for, as long as ordinary steps can still solve the tower.
pub fn roll_in_fair_mist(
  take clues: Clues,
  shapes: [List<Int>],
  recipe: Recipe,
  edit rng: Rng,
) -> Clues {
  proved require has_one_answer(clues, shapes)
  claim has_one_answer(result, shapes) and is_same_tower(result, old clues)

  roll_in_mist(clues, recipe, edit rng, it => is_fair(it, shapes, recipe))
}

// Hides short runs of windows at random, but skips any run that would make the clues unacceptable.
pub fn roll_in_mist(
  take clues: Clues,
  recipe: Recipe,
  edit rng: Rng,
  is_acceptable: fn(Clues) -> Bool,
) -> Clues {
  claim is_same_tower(result, old clues)

  enough = clues.grid.size() * recipe.mist_percent / 100
  for (hour, windows) in random_wisps(clues.grid, clues.views.size, edit rng) {
    if clues.views[hour].seen.count(it => it == :unknown) >= enough { continue }
    var mistier = clues
    for window in windows { mistier.views[hour].seen[window] = :unknown }
    if is_acceptable(mistier) { clues = mistier }
  }

  clues
}

// Cuts every floor of every view into runs of up to three windows, and shuffles them.
fn random_wisps(grid: Grid, hours: Int, edit rng: Rng) -> List<(Int, List<Int>)> {
  var wisps = List<(Int, List<Int>)>()
  for hour in 0..hours {
    for floor in 0..grid.floors {
      var windows = grid.windows_on(floor)
      if rng.below(2) == 0 { windows.reverse() }
      for run in windows.chunks(2 + rng.below(2)) { wisps.push((hour, run)) }
    }
  }

  rng.shuffle(edit wisps)
  wisps
}

// Ordinary steps solve it.
pub fn is_fair(clues: Clues, shapes: [List<Int>], recipe: Recipe) -> Bool {
  claim if result { has_one_answer(clues, shapes) }

  board = Board(clues)
  prove every answer: Answer {
    if obeys_rules(clues, answer) { allows(board, answer) }
  }

  can_solve(board, shapes, recipe.patience)
}

// At most one answer can be made of these shapes.
pub spec fn has_one_answer(clues: Clues, shapes: [List<Int>]) -> Bool {
  every one: Answer {
    every other: Answer {
      if obeys_rules(clues, one)
          and covers(shapes, one)
          and obeys_rules(clues, other)
          and covers(shapes, other) {
        is_same_answer(one, other)
      }
    }
  }
}

pub spec fn is_same_tower(one: Clues, other: Clues) -> Bool {
  one.grid == other.grid and one.sizes == other.sizes and one.views.size == other.views.size
}
