import ./brute_force { all_answers }

fn expect_one_answer(puzzle: Puzzle) {
  answers = all_answers(puzzle.clues)
  expect answers.size == 1
  expect answers[0].apartments == puzzle.answer.apartments.map(it => it.sorted())
  expect answers[0].lights == puzzle.answer.lights
}

test "a tower has exactly one answer" {
  expect_one_answer(build(Address { street: each(Street.all), number: each(1..=6) }))
}

test "a tower at any address has exactly one answer, and neighbors who keep the same hours" (
  address: Address,
) {
  set_time_limit(120s)
  puzzle = build(address)
  expect_one_answer(puzzle)
  expect has_lookalike_neighbors(puzzle)
}

test "a tower has neighbors who keep the same hours" {
  expect has_lookalike_neighbors(build(Address { street: each(Street.all), number: each(7, 9999) }))
}

fn has_lookalike_neighbors(puzzle: Puzzle) -> Bool {
  walls = puzzle.clues.grid.gaps().filter(it => not puzzle.answer.are_together(it.first, it.second))
  walls.any(gap => puzzle.answer.lights.all(it => it[gap.first] == it[gap.second]))
}
