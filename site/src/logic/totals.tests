import random
import ../rules/board { Mark }
import ../rules/puzzle { Clues, Puzzle }
import ../rules/review { is_solved, listings, unknown_count }
import ../rules/samples { careless_marks, marked, random_progress, random_tower, tower, wall }
import ./brute_force { all_answers, is_true_of }

const between_floors: List<Mark> = [wall(0, 4), wall(1, 5), wall(2, 6), wall(3, 7)]

test "a green room that could be two apartments breaks no total, and doesn't meet this one" {
  lighting = Lighting(marked(tower("AABB CCCC", ["#Ldd ####"]), between_floors))
  expect shortfall(lighting.shown, 0, 0).tally() == :broken
  expect certain_lights(lighting) == lighting.linked
  expect tally_of(lighting, 0, 0) == :open and warning_for(lighting) is none
}

test "its lights can meet a total, though they aren't certain" {
  lighting = Lighting(marked(tower("AABB CCCC", ["#LLL ####"]), between_floors))
  expect tally_of(lighting, 0, 0) == :met and certain_lights(lighting) == lighting.linked
}

test "a green room that has to be one apartment can break a total" {
  lighting = Lighting(marked(tower("AABB AABB", ["#Ldd LLdd"]), between_floors))
  expect tally_of(lighting, 0, 0) == :broken and tally_of(lighting, 0, 1) == :open
  expect warning_for(lighting)
    == Breach { problem: :too_many_lit(0, 0), grounds: some(:as_many_rooms_as_sizes) }
}

test "a room that has to be one apartment has no certain light while a wrong mark takes its green" {
  puzzle = tower("AAAB", ["#LL.", "#LL#"])
  right = Lighting(marked(puzzle, [wall(2, 3)]))
  expect unknown_count(certain_lights(right)) == 0
  wrong = Lighting(marked(puzzle, [wall(2, 3), :light(0, 1, :dark)]))
  expect judge_rooms(wrong.linked).whole == [[0, 1, 2]] and certain_lights(wrong) == wrong.linked
}

test "while an answer is open, it has every certain light, and no rule is called broken" (
  seed: u32,
) {
  var rng = random.new(seed)
  puzzle = random_tower(edit rng)
  answers = all_answers(puzzle.clues)
  for _ in 0..8 {
    board = marked(
      puzzle,
      random_progress(puzzle, edit rng) + careless_marks(puzzle, 0.02, 0.5, edit rng),
    )
    lighting = Lighting(board)
    for answer in answers.filter(answer => board.marks().all(it => is_true_of(answer, it))) {
      expect certain_lights(lighting).marks().all(it => is_true_of(answer, it))
      expect warning_for(lighting) is none and not has_red_circle(lighting)
    }

    if has_red_circle(lighting) { expect warning_for(lighting) is not none }
  }
}

fn has_red_circle(lighting: Lighting) -> Bool {
  for hour in 0..lighting.shown.hours() {
    for floor in 0..lighting.shown.clues.grid.floors {
      if tally_of(lighting, hour, floor) == :broken { return true }
    }
  }

  false
}

// The walls of each plan that would fit the list if no light were known.
fn every_plan(puzzle: Puzzle) -> List<List<Mark>> {
  clues = puzzle.clues
  all_answers(Clues { grid: clues.grid, sizes: clues.sizes, views: [] }).map(plan => {
    walled = clues.grid.gaps().filter(it => not plan.are_together(it.first, it.second))
    walled.map(gap => Mark.seam(gap, :wall))
  })
}

test "a tower with every room green and no mist is solved, or else has a warning" (seed: u32) {
  var rng = random.new(seed)
  puzzle = random_tower(edit rng)
  plans = every_plan(puzzle)
  for _ in 0..8 {
    strays = careless_marks(puzzle, 0.2, 0.1, edit rng).filter(it => it is not :seam(_, :wall))
    lighting = Lighting(marked(puzzle, strays + plans[rng.below(plans.size)]))
    if listings(lighting.linked).any(it => it.room is none) { continue }
    expect certain_lights(lighting) == lighting.shown
    if unknown_count(lighting.shown) == 0 {
      expect is_solved(lighting.shown) == (warning_for(lighting) is none)
    }
  }
}
