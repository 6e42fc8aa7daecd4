import random
import ../rules/address { Address, Street }
import ../rules/review { is_solved }
import ../rules/samples { link, marked, small_tower, tower, true_walls, wall }
import ./generator

test "a wrong mark comes before any deduction" {
  for wrong in [wall(0, 1), link(6, 7), Mark.light(1, 3, :dark)] {
    expect hint_for(small_tower(), marked(small_tower(), [wall(1, 2), wrong]))
      == Hint.mistake(wrong)
  }
}

test "someone who has drawn every wall is never told to link" {
  set_time_limit(120s)
  puzzle =
    each(small_tower(), generator.build(Address { street: each(Street.all), number: each(1..=3) }))
  var board = marked(puzzle, true_walls(puzzle))
  while hint_for(puzzle, board) is some(hint) {
    expect hint.marks().all(it => it is :light(_, _, _))
    board.mark_all(hint.marks())
  }

  expect is_solved(board)
}

// Most of the marks are right, and a few are wrong.
fn half_done(puzzle: Puzzle, seed: Int) -> Board {
  var rng = random.new(seed), board = marked(puzzle, [])
  for gap in puzzle.clues.grid.gaps() {
    is_link = puzzle.answer.are_together(gap.first, gap.second) != rng.chance(0.1)
    if rng.below(6) < seed {
      board.mark(:seam(gap, if is_link { :link } else { :wall }))
    }
  }

  board
}

test "hints alone finish a tower, from wherever the player has got to" {
  set_time_limit(120s)
  puzzle = generator.build(Address { street: each(Street.all), number: each(1..=6) })
  var board = half_done(puzzle, each(0..4))
  while not is_solved(with_shared_lights(board)) {
    hint = hint_for(puzzle, board) else panic("the hints ran out")
    before = board.marks()
    board.mark_all(hint.marks())
    expect board.marks() != before
  }
}
