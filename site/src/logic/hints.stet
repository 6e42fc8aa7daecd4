// Picks the next thing to tell a player who's stuck.
import ../rules/answers { agrees, allows, is_all_right, is_allowed_by_right_marks, is_among }
import ../rules/board { Board, Mark }
import ../rules/grid { Gap }
import ../rules/puzzle { Answer, Light, Puzzle, obeys_rules }
import ../rules/sharing { common_light, is_mixed, with_shared_lights }
import ./rooms { Grounds, Rooms, are_apartments, judge_rooms }
import ./shapes { covers, shapes_for }
import ./solver { most_shapes, next_steps }
import ./step { Reason, Step, is_sound_given, is_true }

pub type Hint =
  | mistake(Mark)
  // The list makes each of these rooms one apartment, and these are all their room lights.
  | room_lights(rooms: List<List<Int>>, lights: List<Mark>, grounds: Grounds)
  // The same for one room at one hour, which is how a trial takes them.
  | unfilled(hour: Int, room: List<Int>, light: Light, grounds: Grounds)
  // There are grounds if the step takes an unlinked room for one apartment. It doesn't count the
  // doubtful rooms as found, though the player's list may.
  | step(step: Step, grounds: Grounds?, doubtful: List<List<Int>>)

// The answer is only used to find a wrong mark. Anything else is reasoned from the board.
pub fn hint_for(puzzle: Puzzle, board: Board) -> Hint? {
  // Nothing is ever deduced from a wrong mark, and a right one is never called a mistake.
  claim (result is some(:mistake(_))) != is_all_right(board, puzzle.answer)
  claim if result is some(:mistake(mark)) { board.shows(mark) and not agrees(puzzle.answer, mark) }

  // Any other hint is true of every answer that the marks leave open, so it's never a guess.
  claim every answer: Answer {
    if obeys_rules(board.clues, answer)
        and is_all_right(board, answer)
        and result is some(hint)
        and hint is not :mistake(_) {
      (every mark in hint.marks() { agrees(answer, mark) })
        and is_true_hint(hint, with_shared_lights(board), answer)
    }
  } by {
    is_allowed_by_right_marks(board, answer)
  }

  // Nobody has to take hint after hint for lights that already show.
  spec linked = with_shared_lights(board)
  claim if is_all_right(board, puzzle.answer) and (any mark: Mark { is_certain(linked, mark) }) {
    result is some(hint)
      and (every mark: Mark { hint.marks().has(mark) == is_certain(linked, mark) })
  }

  if board.marks().first_where(it => is_wrong(puzzle.answer, it)) is some(mark) {
    return Hint.mistake(mark)
  }

  shown = with_shared_lights(board)
  all_room_lights(shown) else deduce(shown, shapes_for(board.clues))
}

// It's a room light, and the list makes its room one apartment.
pub spec fn is_certain(board: Board, mark: Mark) -> Bool {
  any room in judge_rooms(board).whole { is_room_light(board, room, mark) }
}

// It gives a window that has no light the one that the known windows of its room agree on.
spec fn is_room_light(board: Board, room: [Int], mark: Mark) -> Bool {
  :light(hour, window, light) = mark else return false
  lights = board.lights.get(hour) else return false
  room.has(window)
    and lights.get(window) == Light.unknown
    and light != :unknown
    and (any other in room { lights.get(other) == light })
    and not is_mixed(room, lights)
}

// While no mark is wrong, a hint gives away nothing about the hidden answer.
pub proof fn hints_keep_the_secret(one: Puzzle, other: Puzzle, board: Board) {
  require is_all_right(board, one.answer) and is_all_right(board, other.answer)
  claim hint_for(one, board) == hint_for(other, board)
}

pub fn is_wrong(answer: Answer, mark: Mark) -> Bool {
  claim result != agrees(answer, mark)

  match mark {
    :seam(gap, :wall) => answer.are_together(gap.first, gap.second)
    :seam(gap, :link) => not answer.are_together(gap.first, gap.second)
    :seam(_, :blank) => false
    :light(hour, window, light) => answer.lights.get(hour)?.get(window) != light
  }
}

fn all_room_lights(board: Board) -> Hint? {
  claim result is none or result is some(:room_lights(_, _, _))
  claim every mark: Mark {
    is_certain(board, mark) == (result is some(hint) and hint.marks().has(mark))
  }

  claim every answer: Answer {
    if allows(board, answer) and result is some(hint) { is_true_hint(hint, board, answer) }
  }

  rooms = judge_rooms(board)
  unfilled = rooms.whole.filter(it => not lights_from(board, it).is_empty())
  lights = unfilled.flat_map(it => lights_from(board, it))
  Hint.room_lights(unfilled, lights, try rooms.grounds(board, unfilled))
}

fn lights_from(board: Board, room: [Int]) -> List<Mark> {
  claim every mark: Mark { result.has(mark) == is_room_light(board, room, mark) }
  claim every answer: Answer {
    if allows(board, answer) and is_among(room, answer.apartments) {
      every mark in result { agrees(answer, mark) }
    }
  }

  var marks = List<Mark>()
  for hour, lights in board.lights {
    light = common_light(room, lights) else continue
    marks += room.filter(it => lights[it] != light).map(it => Mark.light(hour, it, light))
  }

  marks
}

// The next ordinary step, as if every mark were right. Owl Court's towers are chosen by how many of
// these a trial takes, so joining any would move them.
pub fn deduce(board: Board, shapes: [List<Int>]) -> Hint? {
  claim result is not some(:mistake(_))
  claim every answer: Answer {
    if allows(board, answer) and covers(shapes, answer) and result is some(hint) {
      is_true_hint(hint, board, answer)
    }
  }

  rooms = judge_rooms(board)
  if unfilled_room(board, rooms) is some(hint) { return hint }
  step = try easiest_step(with_rooms_linked(board, rooms.whole), shapes)
  used = rooms.whole.filter(it => may_rest_on(step.reason, it))
  Hint.step(step, rooms.grounds(board, used), rooms.doubtful)
}

// A step's reason is about the board once its whole rooms are linked.
pub spec fn is_true_hint(hint: Hint, board: Board, answer: Answer) -> Bool {
  match hint {
    :mistake(_) => false
    :room_lights(rooms, lights, _) =>
      are_apartments(rooms, answer) and (every mark in lights { agrees(answer, mark) })
    :unfilled(hour, room, light, _) => is_among(room, answer.apartments)
      and (every window in room { agrees(answer, :light(hour, window, light)) })
    :step(step, _, _) => any linked: Board {
      adds_only_links(linked, board, judge_rooms(board).whole)
        and allows(linked, answer)
        and is_true(step, linked, answer)
    }
  }
}

spec fn adds_only_links(linked: Board, board: Board, rooms: [List<Int>]) -> Bool {
  identical(linked.clues, board.clues)
    and linked.lights == board.lights
    and (every gap: Gap {
      linked.seam(gap) == board.seam(gap)
        or (linked.seam(gap) == :link and (any room in rooms { gap.is_inside(room) }))
    })
}

fn unfilled_room(board: Board, rooms: Rooms) -> Hint? {
  claim result is none or result is some(:unfilled(_, _, _, _))
  claim every answer: Answer {
    if allows(board, answer) and are_apartments(rooms.whole, answer) and result is some(hint) {
      is_true_hint(hint, board, answer)
    }
  }

  for room in rooms.whole {
    for hour, lights in board.lights {
      light = common_light(room, lights) else continue
      if room.any(it => lights[it] != light) {
        return Hint.unfilled(hour, room, light, try rooms.grounds(board, [room]))
      }
    }
  }

  none
}

// Whether a reason could depend on this room's being one apartment.
fn may_rest_on(reason: Reason, room: [Int]) -> Bool {
  match reason {
    :separated(_, _) | :counted(_, _, _) | :one_of_two(_, _) => false
    :outnumbered(_, windows, _) => room.has(windows[0])
    :one_way_out(group, _) => room.size == group.size
    :few_shapes(_, _) | :only_place(_, _) => true
  }
}

// Links are only notes, so nobody is asked to add them to a room that the list makes one apartment.
pub fn with_rooms_linked(take board: Board, rooms: [List<Int>]) -> Board {
  claim adds_only_links(result, old board, rooms)
  claim every answer: Answer {
    if allows(old board, answer) and are_apartments(rooms, answer) { allows(result, answer) }
  }

  for gap in board.clues.grid.gaps() {
    if rooms.any(room => gap.is_inside(room)) { board.mark(:seam(gap, :link)) }
  }

  board
}

fn easiest_step(board: Board, take shapes: List<List<Int>>) -> Step? {
  claim if result is some(step) { is_sound_given(step, board, old shapes) }

  next_steps(board, edit shapes, most_shapes).first()
}

pub fn Hint.marks(self) -> List<Mark> {
  match self {
    :mistake(mark) => [mark.erased()]
    :room_lights(_, lights, _) => lights
    :unfilled(hour, room, light, _) => room.map(window => Mark.light(hour, window, light))
    :step(step, _, _) => step.marks
  }
}
