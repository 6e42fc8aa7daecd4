// Picks the next thing to tell a player who's stuck.
import ../rules/answers { agrees, allows, is_all_right, is_allowed_by_right_marks }
import ../rules/board { Board, Mark }
import ../rules/grid { Gap }
import ../rules/puzzle { Answer, Puzzle, obeys_rules }
import ../rules/sharing { with_shared_lights }
import ./certain { Fill, fills_for, is_about_fill, is_certain, is_true_fill, new_lights }
import ./rooms { Grounds, are_apartments, judge_rooms }
import ./shapes { covers, shapes_for }
import ./solver { most_shapes, next_steps }
import ./step { Reason, Step, is_sound_given, is_true }

pub type Hint =
  | mistake(Mark)
  // The list makes each of these fills' rooms one apartment, and these are the lights to mark.
  | room_lights(fills: List<Fill>, lights: List<Mark>, grounds: Grounds)
  // There are grounds if the step takes an unlinked room for one apartment. It doesn't count the
  // doubtful rooms as found, though the player's list may.
  | step(step: Step, grounds: Grounds?, doubtful: List<List<Int>>)

// The answer is only used to find a wrong mark. Anything else is reasoned from the board.
pub fn hint_for(puzzle: Puzzle, board: Board) -> Hint? {
  // Nothing is ever deduced from a wrong mark, and a right one is never called a mistake.
  claim (result is some(:mistake(_))) != is_all_right(board, puzzle.answer)
  claim if result is some(:mistake(mark)) { board.shows(mark) and not agrees(puzzle.answer, mark) }

  // Any other hint is true of every answer that the marks leave open, so it's never a guess.
  claim every answer: Answer {
    if obeys_rules(board.clues, answer)
        and is_all_right(board, answer)
        and result is some(hint)
        and hint is not :mistake(_) {
      (every mark in hint.marks() { agrees(answer, mark) })
        and is_true_hint(hint, with_shared_lights(board), answer)
    }
  } by {
    is_allowed_by_right_marks(board, answer)
  }

  // Nobody has to take hint after hint for lights that already show.
  spec linked = with_shared_lights(board)
  claim if is_all_right(board, puzzle.answer) and (any mark: Mark { is_certain(linked, mark) }) {
    result is some(hint)
      and (every mark: Mark { hint.marks().has(mark) == is_certain(linked, mark) })
  }

  if board.marks().first_where(it => is_wrong(puzzle.answer, it)) is some(mark) {
    return Hint.mistake(mark)
  }

  linked = with_shared_lights(board)
  all_room_lights(linked) else deduce(linked, shapes_for(board.clues))
}

// While no mark is wrong, a hint gives away nothing about the hidden answer.
pub proof fn hints_keep_the_secret(one: Puzzle, other: Puzzle, board: Board) {
  require is_all_right(board, one.answer) and is_all_right(board, other.answer)
  claim hint_for(one, board) == hint_for(other, board)
}

pub fn is_wrong(answer: Answer, mark: Mark) -> Bool {
  claim result != agrees(answer, mark)

  match mark {
    :seam(gap, :wall) => answer.are_together(gap.first, gap.second)
    :seam(gap, :link) => not answer.are_together(gap.first, gap.second)
    :seam(_, :blank) => false
    :light(hour, window, light) => answer.lights.get(hour)?.get(window) != light
  }
}

fn all_room_lights(board: Board) -> Hint? {
  claim result is none or result is some(:room_lights(_, _, _))
  claim every mark: Mark {
    is_certain(board, mark) == (result is some(hint) and hint.marks().has(mark))
  }

  claim every answer: Answer {
    if allows(board, answer) and result is some(hint) { is_true_hint(hint, board, answer) }
  }

  rooms = judge_rooms(board)
  fills = fills_for(board, rooms.whole)
  lights = new_lights(board, fills)
  Hint.room_lights(fills, lights, try rooms.grounds(board, fills.map(it => it.room)))
}

// The next ordinary step, as if every mark were right. Owl Court's towers are chosen by how many of
// these a trial takes, so making two steps into one would move them.
pub fn deduce(board: Board, shapes: [List<Int>]) -> Hint? {
  claim result is not some(:mistake(_))
  claim every answer: Answer {
    if allows(board, answer) and covers(shapes, answer) and result is some(hint) {
      is_true_hint(hint, board, answer)
    }
  }

  rooms = judge_rooms(board)
  if fills_for(board, rooms.whole).first() is some(fill) {
    // This is one room at one hour, and marks all of it, even a window that a link already lights.
    return Hint.room_lights([fill], fill.marks(), try rooms.grounds(board, [fill.room]))
  }

  step = try easiest_step(with_rooms_joined(board, rooms.whole), shapes)
  used = rooms.whole.filter(it => may_rest_on(step.reason, it))
  Hint.step(step, rooms.grounds(board, used), rooms.doubtful)
}

// A step's reason is about the board once its whole rooms are joined.
pub spec fn is_true_hint(hint: Hint, board: Board, answer: Answer) -> Bool {
  match hint {
    :mistake(_) => false
    :room_lights(fills, lights, _) => (every fill in fills { is_true_fill(fill, answer) })
      and (every mark in lights {
        agrees(answer, mark) and (any fill in fills { is_about_fill(fill, mark) })
      })
    :step(step, _, _) => any joined: Board {
      adds_only_links(joined, board, judge_rooms(board).whole)
        and allows(joined, answer)
        and is_true(step, joined, answer)
    }
  }
}

spec fn adds_only_links(joined: Board, board: Board, rooms: [List<Int>]) -> Bool {
  identical(joined.clues, board.clues)
    and joined.lights == board.lights
    and (every gap: Gap {
      joined.seam(gap) == board.seam(gap)
        or (joined.seam(gap) == :link and (any room in rooms { gap.is_inside(room) }))
    })
}

// Whether a reason could depend on this room's being one apartment.
fn may_rest_on(reason: Reason, room: [Int]) -> Bool {
  match reason {
    :separated(_, _) | :counted(_, _, _) | :one_of_two(_, _) => false
    :outnumbered(_, windows, _) => room.has(windows[0])
    :one_way_out(group, _) => room.size == group.size
    :few_shapes(_, _) | :only_place(_, _) => true
  }
}

// Puts a link in every gap of these rooms. Links are only notes, so nobody is asked to add them to
// a room that the list makes one apartment, and hints reason from this joined board instead.
pub fn with_rooms_joined(take board: Board, rooms: [List<Int>]) -> Board {
  claim adds_only_links(result, old board, rooms)
  claim every answer: Answer {
    if allows(old board, answer) and are_apartments(rooms, answer) { allows(result, answer) }
  }

  for gap in board.clues.grid.gaps() {
    if rooms.any(room => gap.is_inside(room)) { board.mark(:seam(gap, :link)) }
  }

  board
}

fn easiest_step(board: Board, take shapes: List<List<Int>>) -> Step? {
  claim if result is some(step) { is_sound_given(step, board, old shapes) }

  next_steps(board, edit shapes, most_shapes).first()
}

pub fn Hint.marks(self) -> List<Mark> {
  match self {
    :mistake(mark) => [mark.erased()]
    :room_lights(_, lights, _) => lights
    :step(step, _, _) => step.marks
  }
}
