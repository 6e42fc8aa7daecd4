// What the page is telling the player.
import ../logic/hints { hint_for }
import ../rules/board { Board }
import ../rules/review { first_problem }
import ./advice { Advice, Narrator }
import ./game

// A reply is kept with the board that it was about, and so lapses as soon as that changes.
data Reply { board: Board, advice: Advice }

var reply: Reply? = none

live narrator = Narrator { board: game.shown, hours: game.hours }
live problem = first_problem(game.shown).map(it => @narrator.problem(it))

pub live requested: Advice? = if @reply is some(it) and it.board == game.board {
  it.advice
} else {
  none
}

pub live current = @requested else @problem

pub fn give_hint() {
  if hint_for(game.puzzle, game.board) is some(hint) { say(@narrator.hint(hint)) }
}

pub fn accept() {
  marks = @requested?.marks else return
  game.play(marks)
  dismiss()
}

pub fn dismiss() { @reply = none }

fn say(take advice: Advice) { @reply = Reply { board: game.board, advice } }
