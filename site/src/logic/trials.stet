// Follows a supposition by ordinary steps, to see if it breaks a rule. Nothing here is given the
// answer.
import ../rules/board { Board, Mark }
import ../rules/sharing { with_shared_lights }
import ../rules/sheet { Sheet }
import ./breaches { Breach, first_breach }
import ./hints { Hint, deduce }
import ./shapes { shapes_for }

pub type Finding = broken(Breach) | follows(Hint) | nothing_more

// What a hint says in a trial.
pub fn examine(board: Board) -> Finding {
  var shapes = shapes_for(board.clues)
  examine_given(board, edit shapes)
}

fn examine_given(board: Board, edit shapes: List<List<Int>>) -> Finding {
  shown = with_shared_lights(board)
  if first_breach(shown, edit shapes) is some(breach) { return :broken(breach) }
  if deduce(shown, shapes) is some(hint) { :follows(hint) } else { :nothing_more }
}

// Whether hints alone lead from this board and this one more mark to a broken rule.
fn is_refuted(take board: Board, mark: Mark, take shapes: List<List<Int>>) -> Bool {
  board.mark(mark)
  loop {
    match examine_given(board, edit shapes) {
      :broken(_) => return true
      :follows(hint) => board.mark_all(hint.marks())
      :nothing_more => return false
    }
  }
}

// The trial's later marks may be the player's own guesses, so they don't count.
pub fn can_rule_out(sheet: Sheet) -> Bool {
  supposed = sheet.supposition() else return false
  is_refuted(sheet.ordinary, supposed, shapes_for(sheet.ordinary.clues))
}

// This checks for itself, so that no caller can rule out a mark that might be right.
pub fn rule_out(edit sheet: Sheet) {
  supposed = copy sheet.supposition() else return
  if not can_rule_out(sheet) { return }
  sheet.take_back()
  sheet.mark_all([supposed.opposite()])
}
