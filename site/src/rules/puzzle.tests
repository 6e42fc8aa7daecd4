import ./samples { lights_of, sketch, small_tower }

fn is_legal(plan: Str, view: Str) -> Bool {
  (clues, answer) = sketch(plan, [view])
  is_solution(clues, answer)
}

test "an apartment is connected, and a corner doesn't count" {
  expect is_legal("ABA AAA", "#.# ###")
  expect not is_legal("ABA CCC", "#.# ###")
  expect not is_legal("AB BA", "#. .#")
}

test "an apartment spans at most two floors" {
  expect is_legal("AB AB CC", "#. #. ##")
  expect not is_legal("AB AB AC", "#. #. ##")
}

test "an apartment is all lit or all dark, even in the mist" {
  expect is_legal("AA BB", "#L ..")
  expect not is_legal("AA BB", "#d ..")
}

test "the sizes match the list exactly, in any order" {
  (clues, answer) = sketch("AAB CCC", ["##. ###"])
  expect is_solution(Clues { ..clues, sizes: [3, 1, 2] }, answer)
  expect not is_solution(Clues { ..clues, sizes: [2, 2, 2] }, answer)
  expect not is_solution(Clues { ..clues, sizes: [1, 2, 3, 3] }, answer)
}

test "every window is in just one apartment" {
  (clues, answer) = sketch("AA BB", ["## ##"])
  expect not is_solution(clues, Answer { ..answer, apartments: [[0, 1], [1, 3]] })
}

test "a view is complete, keeps what was seen and meets its totals" {
  (clues, answer) = sketch("AB CD", ["#. Ld"])
  for (lights, is_right) in [
    ("#. .#", true), ("#. #?", false), (".# #.", false), ("#. ##", false),
  ] {
    expect is_solution(clues, Answer { ..answer, lights: [lights_of(lights)] }) == is_right
  }
}

test "an answer covers every hour" {
  puzzle = small_tower()
  expect Puzzle.of(puzzle.clues, Answer { ..puzzle.answer, lights: [puzzle.answer.lights[0]] })
    is none
}
