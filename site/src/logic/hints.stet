// Picks the next thing to tell a player who's stuck.
import ../rules/board { Board, Mark }
import ../rules/puzzle { Answer, Light, Puzzle }
import ../rules/regions
import ../rules/review { listings }
import ../rules/sharing { common_light, with_shared_lights }
import ./shapes { catalog }
import ./solver { most_shapes, next_steps }
import ./step { Step }

pub type Hint =
  | mistake(Mark)
  // The player has walled in this apartment, and some of it shows its light at this hour.
  | unfilled(hour: Int, room: List<Int>, light: Light)
  // `false_room` has ticked a size off the player's list, but is really several apartments.
  | step(step: Step, false_room: List<Int>?)

// The answer is only used to check the player's own work. Anything new is reasoned from the board.
pub fn hint_for(puzzle: Puzzle, board: Board) -> Hint? {
  // Nothing is ever deduced from a wrong mark, and a right one is never called a mistake.
  claim (result is some(:mistake(_))) == board.marks().any(it => is_wrong(puzzle.answer, it))
  claim if result is some(:mistake(mark)) { is_wrong(puzzle.answer, mark) }

  if board.marks().first_where(it => is_wrong(puzzle.answer, it)) is some(mark) {
    return Hint.mistake(mark)
  }

  shown = with_shared_lights(board)
  rooms = regions.all(shown, :room)
    .filter(room => room.all(it => puzzle.answer.are_together(it, room[0])))
  if unfilled_room(shown, rooms) is some(hint) { return hint }
  false_rooms = listings(shown).filter_map(it => it.room).filter(room => not rooms.has(room))
  Hint.step(try easiest_step(with_rooms_linked(shown, rooms)), false_rooms.first())
}

// While no mark is wrong, a hint gives away nothing about the hidden answer.
pub proof fn hints_keep_the_secret(one: Puzzle, other: Puzzle, board: Board) {
  require not board.marks().any(it => is_wrong(one.answer, it))
  require not board.marks().any(it => is_wrong(other.answer, it))
  claim hint_for(one, board) == hint_for(other, board)
}

fn is_wrong(answer: Answer, mark: Mark) -> Bool {
  match mark {
    :seam(gap, :wall) => answer.are_together(gap.first, gap.second)
    :seam(gap, :link) => not answer.are_together(gap.first, gap.second)
    :seam(_, :blank) => false
    :light(hour, window, light) => answer.lights.get(hour)?.get(window) != light
  }
}

fn unfilled_room(board: Board, rooms: [List<Int>]) -> Hint? {
  for room in rooms {
    for hour, lights in board.lights {
      light = common_light(room, lights) else continue
      if room.any(it => lights[it] != light) { return Hint.unfilled(hour, room, light) }
    }
  }

  none
}

// Links are only notes, so nobody is asked to add them to an apartment that they've walled in.
fn with_rooms_linked(take board: Board, rooms: [List<Int>]) -> Board {
  for gap in board.clues.grid.gaps() {
    if rooms.any(room => gap.is_inside(room)) { board.mark(:seam(gap, :link)) }
  }

  board
}

fn easiest_step(board: Board) -> Step? {
  var candidates = catalog(board.clues.grid, try board.clues.sizes.max())
  next_steps(board, edit candidates, most_shapes).first()
}

pub fn Hint.marks(self) -> List<Mark> {
  match self {
    :mistake(:seam(gap, _)) => [:seam(gap, :blank)]
    :mistake(:light(hour, window, _)) => [:light(hour, window, :unknown)]
    :unfilled(hour, room, light) => room.map(window => Mark.light(hour, window, light))
    :step(step, _) => step.marks
  }
}
