import ../rules/address { Street }
import ../rules/board { Board }
import ../rules/lighting { Lighting }
import ../rules/review { is_solved }
import ./brute_force { all_answers, is_true_of }
import ./hints { hint_for }
import ./leads { run_trial }

fn expect_one_answer(puzzle: Puzzle) {
  answers = all_answers(puzzle.clues)
  expect answers.size == 1
  expect answers[0].apartments == puzzle.answer.apartments.map(it => it.sorted())
  expect answers[0].lights == puzzle.answer.lights
}

test "a tower has exactly one answer" {
  expect_one_answer(build(Address { street: each(Street.all), number: each(1..=6) }))
}

test "a tower at any address has exactly one answer, and neighbors who keep the same hours" (
  address: Address,
) {
  set_time_limit(120s)
  puzzle = build(address)
  expect_one_answer(puzzle)
  expect has_lookalike_neighbors(puzzle)
}

test "a tower has neighbors who keep the same hours" {
  expect has_lookalike_neighbors(build(Address { street: each(Street.all), number: each(7, 9999) }))
}

fn has_lookalike_neighbors(puzzle: Puzzle) -> Bool {
  walls = puzzle.clues.grid.gaps().filter(it => not puzzle.answer.are_together(it.first, it.second))
  walls.any(gap => puzzle.answer.lights.all(it => it[gap.first] == it[gap.second]))
}

test "an Owl Court tower has one answer, which hints alone reach by three or more short trials" {
  set_time_limit(120s)
  puzzle = build(Address { street: :owl, number: each(each(1..=40), 9999) })
  expect puzzle.clues.grid == Grid { floors: 5, columns: 5 } and puzzle.clues.views.size == 3
  expect_one_answer(puzzle)

  var board = Board(puzzle.clues), trials = 0
  while not is_solved(Lighting(copy board).shown) {
    if hint_for(puzzle, board) is some(hint) {
      board.mark_all(hint.marks())
      continue
    }

    outcome = run_trial(puzzle, board) else panic("the hints ran out")
    expect outcome.hints <= 8 and not is_true_of(puzzle.answer, outcome.ruled_out)
    board.mark(outcome.ruled_out.opposite())
    trials += 1
  }

  expect trials >= 3
}
