// Puts into words what logic/ and moves.stet have decided. This file names windows, hours and
// marks, and its parts have the sentences.
import ../logic/breaches { Breach }
import ../logic/certain { Fill }
import ../logic/compare { Separation }
import ../logic/evidence { separating_hour }
import ../logic/hints { Hint }
import ../logic/leads { Lead }
import ../logic/rooms { Grounds }
import ../logic/step { Step }
import ../rules/address { Hour }
import ../rules/board { Board, Mark, Seam }
import ../rules/grid { Gap }
import ../rules/puzzle { Light }
import ../rules/regions
import ../rules/review { Problem, shortfall }
import ./advice { Advice }
import ./moves { Refusal }

part words/hints, words/breaches, words/comparisons, words/refusals, words/premises

// It speaks about the board with the lights that links share.
pub data Narrator { board: Board, hours: List<Hour> }

// Such as "the wall between 4A and 4B", or "3B lit at 6 pm".
pub fn Narrator.name_mark(self, mark: Mark) -> Text {
  match mark {
    :seam(gap, seam) => "the {seam.name} between {@names(ends(gap))}"
    :light(hour, window, light) => "{@names([window])} {light.name} at {@time(hour)}"
  }
}

// Such as "3A, 3B and 2B".
fn Narrator.names(self, windows: [Int]) -> Text {
  series(windows.sorted().map(it => @board.clues.grid.name_of(it)), "and")
}

fn Narrator.time(self, hour: Int) -> Str { @hours[hour].label }

fn series(take items: List<Text>, conjunction: Str) -> Text {
  last = items.pop() else return ""
  if items.is_empty() { last } else { "{items.join(", ")} {conjunction} {last}" }
}

fn ends(gap: Gap) -> List<Int> { [gap.first, gap.second] }
