import random
import ../rules/samples {
  link, marked, random_progress, random_tower, small_tower, tower, true_walls,
}
import ./brute_force { all_answers, is_true_of }
import ./shapes { catalog }

fn solved_as_far_as_possible(board: Board) -> Board {
  exhaust(board, catalog(board.clues.grid, board.clues.sizes.max() else 1), most_shapes)
}

test "the solver finds the small tower's walls" {
  end = solved_as_far_as_possible(marked(small_tower(), []))
  expect is_solved(end)
  expect end.marks().filter(it => it is :seam(_, :wall)) == true_walls(small_tower())
}

test "windows that match all evening aren't linked while the sizes allow a wall between them" {
  board = marked(tower("AA BB", ["## ##", ".. ..", "## ##"]), [])
  expect all_answers(board.clues).size == 2
  expect solved_as_far_as_possible(board).marks().is_empty()
  expect not can_solve(board, catalog(board.clues.grid, 2), most_shapes)
}

test "the sizes can separate neighbors who keep the same hours" {
  end = solved_as_far_as_possible(marked(tower("AABB", ["####"]), []))
  expect is_solved(end)
    and end.marks().filter(it => it is :seam(_, :link)) == [link(0, 1), link(2, 3)]
}

test "whatever the solver marks is true of every answer" (seed: u32) {
  var rng = random.new(seed)
  board = marked(random_tower(edit rng), [])
  answers = all_answers(board.clues)
  expect answers.size >= 1
  for mark in solved_as_far_as_possible(board).marks() {
    expect answers.all(answer => is_true_of(answer, mark))
  }
}

test "from a board that's under way, the solver marks only what's true of every answer left" (
  seed: u32,
) {
  var rng = random.new(seed)
  puzzle = random_tower(edit rng)
  marks = random_progress(puzzle, edit rng)
  answers = all_answers(puzzle.clues).filter(answer => marks.all(it => is_true_of(answer, it)))
  end = solved_as_far_as_possible(marked(puzzle, marks))
  expect answers.size >= 1
  expect answers.all(answer => end.marks().all(it => is_true_of(answer, it)))
  if is_solved(end) { expect answers.size == 1 }
}
