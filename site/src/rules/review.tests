import random
import ./board { Mark }
import ./samples {
  link, marked, random_progress, random_tower, small_tower, tower, true_walls, wall,
}

const true_lights: List<Mark> = [
  :light(0, 1, :lit), :light(0, 5, :dark), :light(1, 3, :lit), :light(1, 4, :dark),
  :light(1, 7, :lit), :light(1, 8, :lit),
]

fn problem_after(marks: [Mark]) -> Problem? { first_problem(marked(small_tower(), marks)) }

test "solving takes every wall and every light" {
  marks = true_walls(small_tower()) + true_lights
  expect is_solved(marked(small_tower(), marks)) and problem_after(marks) is none
  for left_out in marks {
    expect not is_solved(marked(small_tower(), marks.filter(it => it != left_out)))
  }
}

test "a floor's tally follows its marks" {
  expect shortfall(marked(small_tower(), []), 1, 1) == Shortfall { lit: 1, dark: 1 }
  expect shortfall(marked(small_tower(), []), 0, 1).tally() == :open
  expect shortfall(marked(small_tower(), [:light(0, 5, :dark)]), 0, 1).tally() == :met
  expect shortfall(marked(small_tower(), [:light(0, 5, :lit)]), 0, 1).tally() == :broken
  expect unknown_count(marked(small_tower(), [:light(0, 5, :lit)])) == 5
}

test "a room ticks off one size, and only if its lights agree" {
  right = listings(marked(small_tower(), [wall(1, 2), wall(4, 5), wall(5, 8)]))
  expect right.map(it => it.room is not none) == [true, false, false, false]
  mixed = listings(marked(small_tower(), [wall(0, 1), wall(3, 4), wall(3, 6)]))
  expect mixed.all(it => it.room is none)
}

test "each broken rule is named" {
  expect problem_after([]) is none
  expect problem_after([:light(0, 5, :lit)]) == Problem.too_many_lit(0, 1)
  expect problem_after([:light(1, 7, :dark)]) == Problem.too_few_lit(1, 2)
  expect problem_after([link(0, 3)]) == Problem.mixed(0, [0, 3])

  all_lit = tower("AA BB CC", ["## ## ##"])
  expect first_problem(marked(all_lit, [link(0, 2), link(2, 4)])) == Problem.too_tall([0, 2, 4])
  expect first_problem(marked(all_lit, [link(0, 1), link(0, 2)])) == Problem.unlisted([0, 1, 2])
  expect first_problem(marked(all_lit, [wall(0, 1), wall(0, 2)])) is none
  expect first_problem(marked(all_lit, [wall(0, 1), wall(0, 2), wall(1, 3)]))
    == Problem.unlisted([0])
}

test "right marks are never said to break a rule, and an apartment that's walled in is ticked off" (
  seed: u32,
) {
  var rng = random.new(seed)
  puzzle = random_tower(edit rng)
  marks = random_progress(puzzle, edit rng)
  expect first_problem(marked(puzzle, marks)) is none

  walled = marked(puzzle, marks + true_walls(puzzle))
  expect first_problem(walled) is none
  expect listings(walled).map(it => it.room?.size) == puzzle.clues.sizes.map(it => some(it))
}
