// What the Hint button gives, in a trial or out of one, and what taking its offer does.
import ../rules/board { Mark }
import ../rules/puzzle { Puzzle }
import ../rules/sheet { Sheet }
import ./breaches { Breach }
import ./hints { Hint, hint_for }
import ./trials { can_rule_out, examine, rule_out, worth_trying }

pub type Lead =
  | ordinary(Hint)
  // No ordinary step is left, and this mark can be ruled out.
  | worth_trying(Mark)
  // The supposition is to blame if it leads to a broken rule without the trial's other marks.
  | broken(breach: Breach, is_to_blame: Bool)
  | nothing_more

pub fn lead_for(puzzle: Puzzle, sheet: Sheet) -> Lead? {
  if sheet.trial is not none { return lead_in_trial(sheet) }
  if hint_for(puzzle, sheet.ordinary) is some(hint) { return Lead.ordinary(hint) }
  Lead.worth_trying(try worth_trying(sheet.ordinary))
}

fn lead_in_trial(sheet: Sheet) -> Lead {
  match examine(sheet.board()) {
    :broken(breach) => :broken(breach, can_rule_out(sheet))
    :follows(hint) => :ordinary(hint)
    :nothing_more => :nothing_more
  }
}

pub fn Lead.follow(self, edit sheet: Sheet) {
  match self {
    :ordinary(hint) => sheet.mark_all(hint.marks())
    :worth_trying(mark) => {
      sheet.suppose()
      sheet.mark_all([mark])
    }
    :broken(_, true) => rule_out(edit sheet)
    :broken(_, false) => sheet.take_back()
    :nothing_more => {}
  }
}
