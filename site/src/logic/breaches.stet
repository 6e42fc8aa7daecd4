// Looks for a rule that a board breaks, however it's finished. Nothing here is given the answer.
import ../rules/answers { allows, is_among }
import ../rules/board { Board }
import ../rules/puzzle { Answer }
import ../rules/regions { are_all_apart, are_apart }
import ../rules/review { Problem, first_problem, shape_problem }
import ./by_sizes {
  finished, has_enough_places, has_the_rest, home_is_possible, unfound_is_possible,
}
import ./hints { with_rooms_joined }
import ./leftovers {
  finished_is_an_apartment, is_finished, lists_the_rest, nothing_is_found_at_first, strike_off,
  unfound,
}
import ./rooms { Grounds, can_add_up, indivisible_room_is_whole, judge_rooms }
import ./shapes { covers, fits, gaps_touching }

// The grounds and the doubtful rooms are as for a hint's step.
pub data Breach { problem: Problem, grounds: Grounds? = none, doubtful: List<List<Int>> = [] }

// The board has the lights that links share. A shape that has stopped fitting is dropped from
// `candidates`.
pub fn first_breach(board: Board, edit candidates: List<List<Int>>) -> Breach? {
  // A board that some answer could finish is never called broken.
  claim every answer: Answer {
    if allows(board, answer) and covers(old candidates, answer) {
      result is none and covers(candidates, answer)
    }
  }

  if first_problem(board) is some(problem) { return Breach { problem } }

  rooms = judge_rooms(board)
  joined = with_rooms_joined(board, rooms.whole)
  found = finished(joined)
  for home in found {
    prove every answer: Answer {
      if allows(board, answer) { is_among(home, answer.apartments) }
    } by {
      finished_is_an_apartment(joined, answer, home)
    }

    problem = apartment_problem(board, home) else continue
    unlinked = rooms.whole.filter(it => it.has(home[0]))
    return Breach { problem, grounds: rooms.grounds(board, unlinked) }
  }

  candidates.retain(shape => fits(joined, shape))
  problem = try list_problem(joined, found, candidates)
  Breach { problem, grounds: rooms.grounds(board, rooms.whole), doubtful: rooms.doubtful }
}

// What keeps these windows from being one apartment.
fn apartment_problem(board: Board, windows: [Int]) -> Problem? {
  claim every answer: Answer {
    if allows(board, answer) and is_among(windows, answer.apartments) { result is none }
  }

  if shape_problem(board, windows) is some(problem) { return problem }
  wall = try gaps_touching(board.clues.grid, windows)
    .first_where(gap => gap.is_inside(windows) and board.seam(gap) == :wall)
  Problem.divided(windows, wall)
}

// Whether the list has a size for each apartment that's been found, and places for the rest.
fn list_problem(board: Board, found: [List<Int>], fitting: [List<Int>]) -> Problem? {
  proved require are_all_apart(found) and (every group in found { is_finished(board, group) })
  claim every answer: Answer {
    if allows(board, answer) and covers(fitting, answer) { result is none }
  }

  var left = board.clues.sizes
  prove every answer: Answer {
    if allows(board, answer) { lists_the_rest(left, answer, []) }
  } by {
    nothing_is_found_at_first(board.clues, answer)
  }

  for done, group in found {
    invariant every answer: Answer {
      if allows(board, answer) { lists_the_rest(left, answer, found[..done]) }
    }

    prove every answer: Answer {
      if allows(board, answer) {
        left.find(group.size) is some(it)
          and lists_the_rest(left.without(it), answer, found[..done + 1])
      }
    } by {
      finished_is_an_apartment(board, answer, group)
      strike_off(board.clues, answer, left, found[..done], group)
    }

    at = left.find(group.size) else return Problem.unlisted(group)
    _ = left.remove(at)
  }

  housed = found.flat_map(it => it)
  possible = fitting.filter(shape => left.has(shape.size) and not shape.any(it => housed.has(it)))
  prove every answer: Answer {
    if allows(board, answer) and covers(fitting, answer) { has_the_rest(possible, answer, found) }
  } by {
    unfound_is_possible(board, answer, found, left, fitting, possible)
  }

  for window in 0..board.clues.grid.size() {
    if not housed.has(window) and not possible.any(it => it.has(window)) {
      prove every answer: Answer {
        not (allows(board, answer) and has_the_rest(possible, answer, found))
      } by {
        if allows(board, answer) and has_the_rest(possible, answer, found) {
          home_is_possible(board, answer, found, possible, window)
        }
      }

      return Problem.homeless(window)
    }
  }

  for size in left {
    prove every answer: Answer {
      if allows(board, answer) and has_the_rest(possible, answer, found) and size > 0 {
        left.count(it => it == size) <= possible.count(it => it.size == size)
      }
    } by {
      has_enough_places(board, answer, found, possible, size)
      prove left.count_of(size) == unfound(answer, found, size).size
    }

    (needed, places) = (left.count(it => it == size), possible.count(it => it.size == size))
    if size > 0 and places < needed { return Problem.crowded(size, needed, places) }
  }

  for room in regions.all(board, :room) {
    if housed.has(room[0]) or left.has(room.size) { continue }
    if not can_add_up(left.filter(it => it < room.size), room.size) {
      prove every group in found { are_apart(room, group) } by {
        regions.is_all_in_or_all_out(board, :room, room, group)
      }

      prove every answer: Answer { not allows(board, answer) } by {
        if allows(board, answer) {
          indivisible_room_is_whole(board, answer, room, left, found)
          strike_off(board.clues, answer, left, found, room)
        }
      }

      return Problem.unfillable(room)
    }
  }

  none
}
