// Follows a supposition by ordinary steps, to see if it breaks a rule. Nothing here is given the
// answer.
import ../rules/board { Board, Mark }
import ../rules/sharing { with_shared_lights }
import ../rules/sheet { Sheet, is_free }
import ./breaches { Breach, first_breach }
import ./hints { Hint, deduce, with_rooms_linked }
import ./rooms { judge_rooms }
import ./shapes { fits, shapes_for }

pub type Finding = broken(Breach) | follows(Hint) | nothing_more

// What a hint says in a trial.
pub fn examine(board: Board) -> Finding {
  var shapes = shapes_for(board.clues)
  examine_given(board, edit shapes)
}

fn examine_given(board: Board, edit shapes: List<List<Int>>) -> Finding {
  shown = with_shared_lights(board)
  if first_breach(shown, edit shapes) is some(breach) { return :broken(breach) }
  if deduce(shown, shapes) is some(hint) { :follows(hint) } else { :nothing_more }
}

// A supposition, and the board that hints have led it to so far.
data Line { supposed: Mark, board: Board, shapes: List<List<Int>> }

// The first of these marks that the fewest hints lead to a broken rule, counting the one that names
// it. They're all followed together, a hint at a time.
pub fn soonest_refuted(
  board: Board,
  marks: [Mark],
  shapes: [List<Int>],
  most_hints: Int = Int.max_value(),
) -> Mark? {
  var lines = marks.map(mark => Line { supposed: mark, board: with_mark(board, mark), shapes })
  for _ in 0..most_hints {
    var longer = List<Line>()
    for line in take lines {
      var left = line.shapes
      match examine_given(line.board, edit left) {
        :broken(_) => return line.supposed
        :follows(hint) => {
          var next = line.board
          next.mark_all(hint.marks())
          longer.push(Line { supposed: line.supposed, board: next, shapes: left })
        }
        :nothing_more => {}
      }
    }

    if longer.is_empty() { break }
    lines = longer
  }

  none
}

fn with_mark(take board: Board, mark: Mark) -> Board {
  board.mark(mark)
  board
}

// Both marks for each place that's undecided. A room that the list makes one apartment has no such
// gaps, so nobody is asked to link it.
pub fn suppositions(board: Board) -> List<Mark> {
  shown = with_shared_lights(board)
  linked = with_rooms_linked(shown, judge_rooms(shown).whole)
  var marks = List<Mark>()
  for hour in 0..board.hours() {
    for window in 0..board.clues.grid.size() { marks.push(:light(hour, window, :lit)) }
  }

  for gap in board.clues.grid.gaps() { marks.push(:seam(gap, :wall)) }
  marks.flat_map(it => [it, it.opposite()].list()).filter(it => is_free(linked, it))
}

// The mark that's quickest to rule out.
pub fn worth_trying(board: Board) -> Mark? {
  soonest_refuted(board, suppositions(board), shapes_for(board.clues).filter(it => fits(board, it)))
}

// The trial's later marks may be the player's own guesses, so they don't count.
pub fn can_rule_out(sheet: Sheet) -> Bool {
  supposed = sheet.supposition() else return false
  soonest_refuted(sheet.ordinary, [supposed], shapes_for(sheet.ordinary.clues)) is not none
}

// This checks for itself, so that no caller can rule out a mark that might be right.
pub fn rule_out(edit sheet: Sheet) {
  supposed = copy sheet.supposition() else return
  if not can_rule_out(sheet) { return }
  sheet.take_back()
  sheet.mark_all([supposed.opposite()])
}
