// Looks for a rule that a board breaks, however it's finished. Nothing here is given the answer.
import ../rules/board { Board }
import ../rules/regions
import ../rules/review { Problem, first_problem, shape_problem }
import ./by_sizes { finished }
import ./hints { with_rooms_linked }
import ./rooms { Grounds, can_add_up, judge_rooms }
import ./shapes { fits, gaps_touching }

// The grounds and the doubtful rooms are as for a hint's step.
pub data Breach { problem: Problem, grounds: Grounds? = none, doubtful: List<List<Int>> = [] }

// A shape that has stopped fitting is dropped from `candidates`.
pub fn first_breach(board: Board, edit candidates: List<List<Int>>) -> Breach? {
  if first_problem(board) is some(problem) { return Breach { problem } }

  rooms = judge_rooms(board)
  linked = with_rooms_linked(board, rooms.whole)
  found = finished(linked)
  for home in found {
    problem = apartment_problem(board, home) else continue
    is_unlinked = rooms.whole.any(it => it.has(home[0]))
    return Breach {
      problem,
      grounds: if is_unlinked { rooms.grounds(board, home.size) } else { none },
    }
  }

  candidates.retain(shape => fits(linked, shape))
  problem = try list_problem(linked, found, candidates)
  largest = rooms.whole.map(it => it.size).max()
  Breach {
    problem,
    grounds: largest.map(size => rooms.grounds(board, size)),
    doubtful: rooms.doubtful,
  }
}

// What keeps these windows from being one apartment.
fn apartment_problem(board: Board, windows: [Int]) -> Problem? {
  if shape_problem(board, windows) is some(problem) { return problem }
  wall = try gaps_touching(board.clues.grid, windows)
    .first_where(gap => gap.is_inside(windows) and board.seam(gap) == :wall)
  Problem.divided(windows, wall)
}

// Whether the list has a size for each apartment that's been found, and places for the rest.
fn list_problem(board: Board, found: [List<Int>], fitting: [List<Int>]) -> Problem? {
  var left = board.clues.sizes
  for group in found {
    at = left.find(group.size) else return Problem.unlisted(group)
    _ = left.remove(at)
  }

  housed = found.flat_map(it => it)
  possible = fitting.filter(shape => left.has(shape.size) and not shape.any(it => housed.has(it)))
  for window in 0..board.clues.grid.size() {
    if not housed.has(window) and not possible.any(it => it.has(window)) {
      return Problem.homeless(window)
    }
  }

  for size in left {
    (needed, places) = (left.count(it => it == size), possible.count(it => it.size == size))
    if size > 0 and places < needed { return Problem.crowded(size, needed, places) }
  }

  for room in regions.all(board, :room) {
    if housed.has(room[0]) or left.has(room.size) { continue }
    if not can_add_up(left.filter(it => it < room.size), room.size) {
      return Problem.unfillable(room)
    }
  }

  none
}
