import ./brute_force { all_answers }

test "a tower has exactly one answer" {
  puzzle = build(Address { street: each(Street.all), number: each(1..=6) })
  answers = all_answers(puzzle.clues)
  expect answers.size == 1
  expect answers[0].apartments == puzzle.answer.apartments.map(it => it.sorted())
  expect answers[0].lights == puzzle.answer.lights
}

test "a tower has neighbors who keep the same hours" {
  puzzle = build(Address { street: each(Street.all), number: each(7, 9999) })
  walls = puzzle.clues.grid.gaps().filter(it => not puzzle.answer.are_together(it.first, it.second))
  expect walls.any(gap => puzzle.answer.lights.all(it => it[gap.first] == it[gap.second]))
}
