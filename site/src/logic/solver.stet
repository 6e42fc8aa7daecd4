// Solves a tower as a person would, by steps that can each be explained. It never guesses.
import ../rules/answers { agrees, allows, is_same_answer }
import ../rules/board { Board }
import ../rules/puzzle { Answer }
import ../rules/review { is_solved }
import ../rules/sharing { with_shared_lights }
import ./by_lights
import ./by_sizes
import ./shapes { covers, fits }
import ./step { Step, is_sound_given }

// No step asks anyone to compare more shapes than this.
pub const most_shapes = 4

pub type Patience = Int where 1 <= it <= most_shapes

// All the steps of the easiest kind that there are any of. Marks are only ever added, so a shape
// that has stopped fitting is dropped from `candidates` for good.
pub fn next_steps(
  board: Board,
  edit candidates: List<List<Int>>,
  patience: Patience,
) -> List<Step> {
  claim every step in result { is_sound_given(step, board, old candidates) }
  claim every answer: Answer {
    if allows(board, answer) and covers(old candidates, answer) { covers(candidates, answer) }
  }

  walls = by_lights.separations(board)
  if not walls.is_empty() { return walls }
  lights = by_lights.from_totals(board)
  if not lights.is_empty() { return lights }
  exits = by_sizes.forced_exits(board)
  if not exits.is_empty() { return exits }
  candidates.retain(shape => fits(board, shape))
  by_sizes.from_shapes(board, candidates, patience)
}

// The board once every step has been taken.
pub fn exhaust(take board: Board, take candidates: List<List<Int>>, patience: Patience) -> Board {
  claim identical(result.clues, old board.clues)

  // No answer is lost on the way.
  claim every answer: Answer {
    if allows(old board, answer) and covers(old candidates, answer) { allows(result, answer) }
  }

  loop {
    invariant every answer: Answer {
      if allows(old board, answer) and covers(old candidates, answer) {
        allows(board, answer) and covers(candidates, answer)
      }
    }

    steps = next_steps(board, edit candidates, patience)
    if steps.is_empty() { return board }
    for step in steps {
      invariant every answer: Answer {
        if allows(old board, answer) and covers(old candidates, answer) {
          allows(board, answer)
            and (every it in steps {
              every mark in it.marks { agrees(answer, mark) }
            })
        }
      }

      board.mark_all(step.marks)
    }

    board = with_shared_lights(board)
  }
}

// If the deduced walls already make as many rooms as the list has sizes, no room can hide another
// wall. So a tower that this solves has only one answer.
pub fn can_solve(board: Board, candidates: [List<Int>], patience: Patience) -> Bool {
  claim if result {
    every one: Answer {
      every other: Answer {
        if allows(board, one)
            and covers(candidates, one)
            and allows(board, other)
            and covers(candidates, other) {
          is_same_answer(one, other)
        }
      }
    }
  }

  is_solved(exhaust(board, candidates, patience))
}
