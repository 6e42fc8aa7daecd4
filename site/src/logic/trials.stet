// Follows a supposition by ordinary steps, to see if it breaks a rule. Nothing here is given the
// answer.
import ../rules/answers { agrees, allows }
import ../rules/board { Board, Mark }
import ../rules/puzzle { Answer }
import ../rules/sharing { with_shared_lights }
import ../rules/sheet { Sheet, is_free }
import ./breaches { Breach, first_breach }
import ./hints { Hint, deduce, with_rooms_joined }
import ./rooms { judge_rooms }
import ./shapes { covers, fits, shapes_for }

pub type Finding = broken(Breach) | follows(Hint) | nothing_more

// What a hint says in a trial.
pub fn examine(board: Board) -> Finding {
  claim result is not :follows(:mistake(_))
  claim every answer: Answer {
    if allows(board, answer) { is_true_finding(result, answer) }
  }

  var shapes = shapes_for(board.clues)
  examine_given(board, edit shapes)
}

fn examine_given(board: Board, edit shapes: List<List<Int>>) -> Finding {
  claim result is not :follows(:mistake(_))
  claim every answer: Answer {
    if allows(board, answer) and covers(old shapes, answer) {
      is_true_finding(result, answer) and covers(shapes, answer)
    }
  }

  linked = with_shared_lights(board)
  if first_breach(linked, edit shapes) is some(breach) { return :broken(breach) }
  if deduce(linked, shapes) is some(hint) { :follows(hint) } else { :nothing_more }
}

// No rule is broken while an answer is open, and a step keeps it open.
pub spec fn is_true_finding(finding: Finding, answer: Answer) -> Bool {
  match finding {
    :broken(_) => false
    :follows(hint) => every mark in hint.marks() { agrees(answer, mark) }
    :nothing_more => true
  }
}

// A supposition, and the board that hints have led it to so far.
data Line { supposed: Mark, board: Board, shapes: List<List<Int>> }

// The line has lost no answer that the first board and the supposition leave open.
spec fn is_faithful(line: Line, start: Board, shapes: [List<Int>]) -> Bool {
  every answer: Answer {
    if allows(start, answer) and covers(shapes, answer) and agrees(answer, line.supposed) {
      allows(line.board, answer) and covers(line.shapes, answer)
    }
  }
}

// No answer has this mark together with the board's.
pub spec fn is_ruled_out(board: Board, mark: Mark) -> Bool {
  every answer: Answer { not (allows(board, answer) and agrees(answer, mark)) }
}

// The first of these marks that the fewest hints lead to a broken rule, counting the one that names
// it. They're all followed together, a hint at a time.
pub fn soonest_refuted(
  board: Board,
  marks: [Mark],
  shapes: [List<Int>],
  most_hints: Int = Int.max_value(),
) -> Mark? {
  claim if result is some(mark) {
    marks.has(mark)
      and (every answer: Answer {
        not (allows(board, answer) and covers(shapes, answer) and agrees(answer, mark))
      })
  }

  var lines = marks.map(mark => Line { supposed: mark, board: with_mark(board, mark), shapes })
  for _ in 0..most_hints {
    invariant every line in lines {
      marks.has(line.supposed) and is_faithful(line, board, shapes)
    }

    var longer = List<Line>()
    for line in take lines {
      invariant every it in longer { marks.has(it.supposed) and is_faithful(it, board, shapes) }

      var left = line.shapes
      match examine_given(line.board, edit left) {
        :broken(_) => return line.supposed
        :follows(hint) => {
          var next = line.board
          next.mark_all(hint.marks())
          longer.push(Line { supposed: line.supposed, board: next, shapes: left })
        }
        :nothing_more => {}
      }
    }

    if longer.is_empty() { break }
    lines = longer
  }

  none
}

fn with_mark(take board: Board, mark: Mark) -> Board {
  board.mark(mark)
  board
}

// Both marks for each place that's undecided. A room that the list makes one apartment has no such
// gaps, so nobody is asked to link it.
pub fn suppositions(board: Board) -> List<Mark> {
  claim every mark in result { is_free(board, mark) }

  linked = with_shared_lights(board)
  joined = with_rooms_joined(linked, judge_rooms(linked).whole)

  var marks = List<Mark>()
  for hour in 0..board.hours() {
    for window in 0..board.clues.grid.size() { marks.push(:light(hour, window, :lit)) }
  }

  for gap in board.clues.grid.gaps() { marks.push(:seam(gap, :wall)) }
  marks.flat_map(it => [it, it.opposite()].list()).filter(it => is_free(joined, it))
}

// The mark that's quickest to rule out.
pub fn worth_trying(board: Board) -> Mark? {
  claim if result is some(mark) { is_free(board, mark) and is_ruled_out(board, mark) }

  soonest_refuted(board, suppositions(board), shapes_for(board.clues).filter(it => fits(board, it)))
}

// The trial's later marks may be the player's own guesses, so they don't count.
pub fn can_rule_out(sheet: Sheet) -> Bool {
  claim if result {
    sheet.supposition() is some(mark) and is_ruled_out(sheet.ordinary, mark)
  }

  supposed = sheet.supposition() else return false
  soonest_refuted(sheet.ordinary, [supposed], shapes_for(sheet.ordinary.clues)) is not none
}

// This checks for itself, so that no caller can rule out a mark that might be right.
pub fn rule_out(edit sheet: Sheet) {
  spec start = (old sheet).ordinary
  claim if can_rule_out(old sheet) and (old sheet).supposition() is some(supposed) {
    sheet.trial is none
      and (every mark: Mark {
        sheet.ordinary.shows(mark) == (start.shows(mark) or mark == supposed.opposite())
      })
  } else {
    identical(sheet, old sheet)
  }

  // It never costs the player an answer that their ordinary marks left open.
  claim every answer: Answer {
    if allows(start, answer) { allows(sheet.ordinary, answer) }
  }

  supposed = copy sheet.supposition() else return
  if not can_rule_out(sheet) { return }
  sheet = Sheet(with_mark(sheet.ordinary, supposed.opposite()))
}
