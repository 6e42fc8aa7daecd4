// What the page is telling the player.
import ../logic/compare { compare }
import ../logic/leads { Lead, lead_for }
import ../logic/totals { warning_for }
import ../rules/board { Mark }
import ../rules/sheet { Sheet }
import ./advice { Advice }
import ./game
import ./moves
import ./narrator { Narrator }
import ./target { Target }
import ./viewport

// A reply is kept with the sheet that it was about, and so lapses as soon as that changes.
data Reply { sheet: Sheet, advice: Advice, lead: Lead? }

type Comparison = off | begun | picked(Int)

var reply: Reply? = none
var comparison = Comparison.off

live narrator = Narrator { board: game.lighting.linked, hours: game.hours }
live problem = warning_for(game.lighting).map(it => @narrator.breach(it))

live standing_reply: Reply? = if @reply?.sheet == game.sheet { @reply } else { none }

live prompt: Advice? = match @comparison {
  :off => none
  :begun => Advice { text: "Pick any two windows, to look for an hour that separates them." }
  :picked(first) => Advice { text: "Now pick the other window.", windows: [first] }
}

pub live current = @prompt else @standing_reply?.advice else @problem
pub live is_comparing = @comparison != :off
pub live supposition = game.sheet.supposition().map(it => @narrator.name_mark(it))

pub fn tap(hour: Int, target: Target, is_other_button: Bool = false) {
  if @is_comparing {
    if target is :window(window) { pick(window) }
    return
  }

  dismiss()

  // A tap means what it does on the board that the player sees. If this caught up first, and
  // another tab had drawn the same wall, the tap would rub it out.
  before = game.board.marks()
  marks = moves.tap(game.board, hour, target, is_other_button: is_other_button)

  // But whether a trial forbids it depends on the latest save, which is what it's played on.
  game.catch_up()
  if explain_lock(marks) { return }
  game.play(marks)
  if game.board.marks() == before and moves.refusal(game.lighting, hour, target) is some(why) {
    say(@narrator.refusal(why))
  }
}

// Unlike a tap, a line that meets an ordinary mark in a trial still does the rest of its work.
pub fn draw(marks: [Mark]) {
  game.play(marks)
  _ = explain_lock(marks)
}

// Returns false if none of these would change an ordinary mark in a trial.
fn explain_lock(marks: [Mark]) -> Bool {
  mark = marks.first_where(it => game.sheet.forbids(it)) else return false
  say(@narrator.lock(mark))
  true
}

pub fn suppose() { make_move(it => it.suppose()) }

pub fn keep() { make_move(it => it.keep()) }

pub fn take_back() { make_move(it => it.take_back()) }

fn make_move(move: fn(edit Sheet)) {
  game.make_move(move)
  dismiss()
}

pub fn toggle_comparing() {
  @reply = none
  @comparison = if @is_comparing { :off } else { :begun }
}

fn pick(window: Int) {
  match @comparison {
    :picked(first) if first == window => @comparison = :begun
    :picked(first) =>
      say(@narrator.comparison(first, window, compare(game.lighting, first, window)))
    else => @comparison = :picked(window)
  }
}

// Unlike a tap, this isn't aimed at anything on the screen, so it catches up first. A hint about an
// older sheet could be wrong by now, and its offer would lapse when it was taken.
pub fn give_hint() {
  game.catch_up()
  if lead_for(game.puzzle, game.sheet) is some(lead) { say(@narrator.lead(lead), lead: lead) }
}

// Another tab may have ended the trial that the hint was about, and then the offer lapses.
pub fn accept() {
  game.catch_up()
  lead = @standing_reply?.lead else return
  make_move(it => lead.follow(edit it))
}

pub fn dismiss() {
  @reply = none
  @comparison = :off
}

fn say(take advice: Advice, lead: Lead? = none) {
  if advice.hour is some(hour) { viewport.turn_to(hour) }
  @comparison = :off
  @reply = Reply { sheet: game.sheet, advice, lead }
}
