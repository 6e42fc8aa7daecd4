// The tower that's open, and the player's marks on it.
import router
import extra/undo
import ../logic/generator
import ../rules/address { Address }
import ../rules/board { Board, Mark }
import ../rules/review
import ../rules/sharing { with_shared_lights }

pub var address = Address.parse(router.query("at") else "") else Address {}
pub var puzzle = generator.build(@address)
pub var board = Board(@puzzle.clues)
pub var history = undo.History<Board>.new()

pub live grid = @puzzle.clues.grid
pub live hours = @address.street.hours()

// The board as the player sees it, with the lights that their links imply.
pub live shown = with_shared_lights(@board)
pub live listings = review.listings(@shown)
pub live is_solved = review.is_solved(@shown)

pub fn play(marks: [Mark]) { @history.change(edit @board, it => it.mark_all(marks)) }

pub fn clear() { @history.change(edit @board, it => it = Board(it.clues)) }

pub fn step_back() { @history.undo(edit @board) }

pub fn step_forward() { @history.redo(edit @board) }
