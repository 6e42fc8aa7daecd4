// What the Hint button gives, in a trial or out of one, and what taking its offer does.
import ../rules/answers { agrees, allows, is_all_right, is_impossible }
import ../rules/board { Mark }
import ../rules/puzzle { Answer, Puzzle }
import ../rules/sheet { Sheet }
import ./breaches { Breach }
import ./hints { Hint, hint_for }
import ./trials { can_rule_out, examine, is_ruled_out, rule_out, worth_trying }

pub type Lead =
  | ordinary(Hint)
  // No ordinary step is left, and this mark can be ruled out.
  | worth_trying(Mark)
  // The supposition is to blame if it leads to a broken rule without the trial's other marks.
  | broken(breach: Breach, is_to_blame: Bool)
  | nothing_more

pub fn lead_for(puzzle: Puzzle, sheet: Sheet) -> Lead? {
  // Outside a trial, an ordinary hint comes first, and any other names a mark that can be ruled
  // out.
  claim if sheet.trial is none {
    if hint_for(puzzle, sheet.ordinary) is some(hint) {
      result == Lead.ordinary(hint)
    } else {
      result is none or (result is some(:worth_trying(mark)) and is_ruled_out(sheet.ordinary, mark))
    }
  }

  claim if sheet.trial is not none { result is some(lead) and is_true_in_trial(lead, sheet) }

  if sheet.trial is not none { return lead_in_trial(sheet) }
  if hint_for(puzzle, sheet.ordinary) is some(hint) { return Lead.ordinary(hint) }
  Lead.worth_trying(try worth_trying(sheet.ordinary))
}

// A hint gives away nothing about the hidden answer, unless it's to point out a mistake outside a
// trial.
pub proof fn leads_keep_the_secret(one: Puzzle, other: Puzzle, sheet: Sheet) {
  require sheet.trial is not none
    or (is_all_right(sheet.ordinary, one.answer) and is_all_right(sheet.ordinary, other.answer))
  claim lead_for(one, sheet) == lead_for(other, sheet)
}

spec fn is_true_in_trial(lead: Lead, sheet: Sheet) -> Bool {
  match lead {
    :ordinary(:mistake(_)) | :worth_trying(_) => false
    :ordinary(hint) => every answer: Answer {
      if allows(sheet.board(), answer) {
        every mark in hint.marks() { agrees(answer, mark) }
      }
    }
    :broken(_, is_to_blame) => is_impossible(sheet.board())
      and (if is_to_blame {
        sheet.supposition() is some(mark) and is_ruled_out(sheet.ordinary, mark)
      })
    :nothing_more => true
  }
}

fn lead_in_trial(sheet: Sheet) -> Lead {
  claim is_true_in_trial(result, sheet)

  match examine(sheet.board()) {
    :broken(breach) => :broken(breach, can_rule_out(sheet))
    :follows(hint) => :ordinary(hint)
    :nothing_more => :nothing_more
  }
}

pub fn Lead.follow(self, edit sheet: Sheet) {
  // No offer in a trial, even one that's out of date, makes an ordinary mark that could be wrong.
  claim every answer: Answer {
    if (old sheet).trial is not none and allows((old sheet).ordinary, answer) {
      allows(sheet.ordinary, answer)
    }
  }

  match self {
    :ordinary(hint) => sheet.mark_all(hint.marks())
    :worth_trying(mark) => {
      sheet.suppose()
      sheet.mark_all([mark])
    }
    :broken(_, true) => rule_out(edit sheet)
    :broken(_, false) => sheet.take_back()
    :nothing_more => {}
  }
}
