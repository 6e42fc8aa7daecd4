// All of a player's work on a tower: the ordinary marks, and those of a trial if one is open.
import ./board { Board, Mark }
import ./lighting { Lighting }

// A trial's marks are kept apart from the board that it began with, and the oldest comes first.
pub type Sheet { pub readonly ordinary: Board, pub readonly trial: List<Mark>? }
  claim if @trial is some(marks) { are_free(@ordinary, marks) }

// Each of these marks has a place to itself, where the board has nothing.
pub spec fn are_free(board: Board, marks: [Mark]) -> Bool {
  (every mark in marks { is_free(board, mark) })
    and (every i, one in marks {
      every j, other in marks { i == j or one.erased() != other.erased() }
    })
}

pub fn Sheet.new(take ordinary: Board) -> Sheet {
  claim identical(result.ordinary, old ordinary) and result.trial is none

  Sheet { ordinary, trial: none }
}

pub fn Sheet.trial_marks(self) -> List<Mark> { @trial else [] }

pub fn Sheet.supposition(self) -> Mark? { @trial?.first() }

// The marks of both kinds together.
pub fn Sheet.board(self) -> Board {
  claim if @trial is none { identical(result, @ordinary) }
  claim identical(result.clues, @ordinary.clues)
  claim every mark: Mark {
    result.shows(mark) == (@ordinary.shows(mark) or @trial_marks().has(mark))
  }

  var board = copy @ordinary
  marks = @trial else return board
  for at, mark in marks {
    invariant every it: Mark {
      board.shows(it) == (@ordinary.shows(it) or marks[..at].has(it))
    }

    board.mark(mark)
  }

  board
}

// What the player sees only because of the trial: its marks, and the lights that links share or
// rooms fill in because of them.
pub fn Sheet.tentative(self) -> List<Mark> {
  own = @trial else return []
  (before, now) = (Lighting(copy @ordinary), Lighting(@board()))
  (settled, shown) = (before.linked.marks(), before.shown.marks())
  now.linked.marks().filter(it => own.has(it) or not settled.has(it))
    + now.room_lights().filter(it => not shown.has(it))
}

// There's one trial at a time, so this leaves an open one as it is.
pub fn Sheet.suppose(edit self) {
  claim identical(@ordinary, old @ordinary) and @trial == (old self).trial_marks()

  if @trial is none { @trial = List<Mark>() }
}

pub fn Sheet.mark_all(edit self, marks: [Mark]) {
  claim identical(@ordinary.clues, old @ordinary.clues) and (@trial is none) == (old @trial is none)

  // Nothing that's marked in a trial touches the ordinary marks.
  claim if @trial is not none { identical(@ordinary, old @ordinary) }

  claim if old @trial is some(before) and are_free(@ordinary, before + marks) {
    @trial_marks() == before + marks
  }

  if @trial is some(before) {
    @trial = with_marks(@ordinary, before, marks)
  } else {
    @ordinary.mark_all(marks)
  }
}

// A mark that's already there keeps its age, while one that replaces another is the newest.
fn with_marks(ordinary: Board, take trial: List<Mark>, marks: [Mark]) -> List<Mark> {
  proved require are_free(ordinary, trial)
  claim are_free(ordinary, result)
  claim if are_free(ordinary, old trial + marks) { result == old trial + marks }

  for mark in marks {
    invariant are_free(ordinary, trial)

    if trial.has(mark) { continue }
    trial.retain(it => it.erased() != mark.erased())
    if is_free(ordinary, mark) { trial.push(mark) }
  }

  trial
}

pub fn Sheet.keep(edit self) {
  claim @trial is none and identical(@ordinary, (old self).board())

  self = Sheet(@board())
}

pub fn Sheet.take_back(edit self) {
  claim @trial is none and identical(@ordinary, old @ordinary)

  @trial = none
}

// Whether a trial keeps this from being marked, since it would change an ordinary mark.
pub fn Sheet.forbids(self, mark: Mark) -> Bool {
  there = mark_at(@ordinary, mark) else return false
  @trial is not none and there != mark and there != mark.erased()
}

// It's a wall, a link or a light, and its place is empty.
pub fn is_free(board: Board, mark: Mark) -> Bool {
  mark != mark.erased() and mark_at(board, mark) == mark.erased()
}

// What the board has in a mark's place, or none if nothing can be marked there.
fn mark_at(board: Board, place: Mark) -> Mark? {
  match place {
    :seam(gap, _) if board.clues.grid.has_gap(gap) => Mark.seam(gap, board.seam(gap))
    :light(hour, window, _) if board.is_in_mist(hour, window) =>
      Mark.light(hour, window, board.lights[hour][window])
    else => none
  }
}
