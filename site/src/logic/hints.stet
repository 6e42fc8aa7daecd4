// Picks the next thing to tell a player who's stuck.
import ../rules/answers { agrees, is_all_right }
import ../rules/board { Board, Mark }
import ../rules/puzzle { Answer, Light, Puzzle }
import ../rules/sharing { common_light, with_shared_lights }
import ./rooms { Grounds, Rooms, judge_rooms }
import ./shapes { catalog }
import ./solver { most_shapes, next_steps }
import ./step { Reason, Step }

pub type Hint =
  | mistake(Mark)
  // The list makes this room one apartment, and some of it shows its light at this hour.
  | unfilled(hour: Int, room: List<Int>, light: Light, grounds: Grounds)
  // There are grounds if the step takes an unlinked room for one apartment. It doesn't count the
  // doubtful rooms as found, though the player's list may.
  | step(step: Step, grounds: Grounds?, doubtful: List<List<Int>>)

// The answer is only used to find a wrong mark. Anything else is reasoned from the board.
pub fn hint_for(puzzle: Puzzle, board: Board) -> Hint? {
  // Nothing is ever deduced from a wrong mark, and a right one is never called a mistake.
  claim (result is some(:mistake(_))) != is_all_right(board, puzzle.answer)
  claim if result is some(:mistake(mark)) { board.shows(mark) and not agrees(puzzle.answer, mark) }

  if board.marks().first_where(it => is_wrong(puzzle.answer, it)) is some(mark) {
    return Hint.mistake(mark)
  }

  deduce(with_shared_lights(board))
}

// While no mark is wrong, a hint gives away nothing about the hidden answer.
pub proof fn hints_keep_the_secret(one: Puzzle, other: Puzzle, board: Board) {
  require is_all_right(board, one.answer) and is_all_right(board, other.answer)
  claim hint_for(one, board) == hint_for(other, board)
}

fn is_wrong(answer: Answer, mark: Mark) -> Bool {
  claim result != agrees(answer, mark)

  match mark {
    :seam(gap, :wall) => answer.are_together(gap.first, gap.second)
    :seam(gap, :link) => not answer.are_together(gap.first, gap.second)
    :seam(_, :blank) => false
    :light(hour, window, light) => answer.lights.get(hour)?.get(window) != light
  }
}

fn deduce(board: Board) -> Hint? {
  claim result is not some(:mistake(_))

  rooms = judge_rooms(board)
  if unfilled_room(board, rooms) is some(hint) { return hint }
  step = try easiest_step(with_rooms_linked(board, rooms.whole))
  largest = rooms.whole.filter(it => may_rest_on(step.reason, it)).map(it => it.size).max()
  Hint.step(step, largest.map(size => rooms.grounds(board, size)), rooms.doubtful)
}

fn unfilled_room(board: Board, rooms: Rooms) -> Hint? {
  for room in rooms.whole {
    for hour, lights in board.lights {
      light = common_light(room, lights) else continue
      if room.any(it => lights[it] != light) {
        return Hint.unfilled(hour, room, light, rooms.grounds(board, room.size))
      }
    }
  }

  none
}

// Whether a reason could depend on this room's being one apartment.
fn may_rest_on(reason: Reason, room: [Int]) -> Bool {
  match reason {
    :separated(_, _) | :counted(_, _, _) | :one_of_two(_, _) => false
    :outnumbered(_, windows, _) => room.has(windows[0])
    :one_way_out(group, _) => room.size == group.size
    :few_shapes(_, _) | :only_place(_, _) => true
  }
}

// Links are only notes, so nobody is asked to add them to a room that the list makes one apartment.
fn with_rooms_linked(take board: Board, rooms: [List<Int>]) -> Board {
  for gap in board.clues.grid.gaps() {
    if rooms.any(room => gap.is_inside(room)) { board.mark(:seam(gap, :link)) }
  }

  board
}

fn easiest_step(board: Board) -> Step? {
  var candidates = catalog(board.clues.grid, try board.clues.sizes.max())
  next_steps(board, edit candidates, most_shapes).first()
}

pub fn Hint.marks(self) -> List<Mark> {
  match self {
    :mistake(:seam(gap, _)) => [:seam(gap, :blank)]
    :mistake(:light(hour, window, _)) => [:light(hour, window, :unknown)]
    :unfilled(hour, room, light, _) => room.map(window => Mark.light(hour, window, light))
    :step(step, _, _) => step.marks
  }
}
