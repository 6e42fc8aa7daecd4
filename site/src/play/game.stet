// The tower that's open, and the player's marks on it.
import router
import storage
import extra/undo
import ../logic/generator
import ../rules/address { Address }
import ../rules/board { Board, Mark }
import ../rules/lighting { Lighting }
import ../rules/review
import ../rules/sheet { Sheet }
import ./progress { Progress }

live slot = storage.slot("whose-windows", Progress {}, on.outside_change: catch_up())

pub var address = linked_address()
pub var puzzle = generator.build(@address)
pub var sheet = @slot.value.sheet_for(@address, @puzzle)
pub var history = undo.History<Sheet>.new()

pub live saved = @slot.value
pub live board = @sheet.board()
pub live is_in_trial = @sheet.trial is not none
pub live grid = @puzzle.clues.grid
pub live hours = @address.street.hours()

pub live lighting = Lighting(@board)
pub live listings = review.listings(@lighting.linked)
pub live is_solved = review.is_solved(@lighting.shown)

pub fn linked_address() -> Address { Address.parse(router.query("at") else "") else Address {} }

pub fn open(next: Address) {
  @address = next
  @puzzle = generator.build(next)
  @sheet = @saved.sheet_for(next, @puzzle)
  @history.clear()
}

pub fn play(marks: [Mark]) { make_move(it => it.mark_all(marks)) }

// Whatever this does is one step for Undo.
pub fn make_move(move: fn(edit Sheet)) {
  catch_up()
  if @is_solved { return }
  @history.change(edit @sheet, move)
  save()
}

pub fn clear() {
  catch_up()
  @history.change(edit @sheet, it => it = Sheet(Board(it.ordinary.clues)))
  save()
}

pub fn step_back() {
  catch_up()
  if @history.undo(edit @sheet) { save() }
}

pub fn step_forward() {
  catch_up()
  if @history.redo(edit @sheet) { save() }
}

// This replaces all of the tower's saved marks, so each change has to begin with catch_up.
fn save() {
  (here, marks, trial, is_done) = (@address, @sheet.ordinary.marks(), @sheet.trial, @is_solved)
  @slot.change(it => it.record(here, marks, is_done, trial: trial))
}

// Marks that were saved before rooms filled themselves in can be a win that was never recorded.
task record_old_win {
  run while @is_solved and @saved.standing(@address) != :solved

  catch_up()
  if @is_solved { save() }
}

// A tab that's frozen doesn't hear other tabs save.
task wake_up {
  loop {
    await Window.wait_for(["visibilitychange"])
    catch_up()
  }
}

// If another tab has marked this tower, Undo would wipe out its work, so the history goes.
pub fn catch_up() {
  @slot.read_again()
  latest = @slot.value.sheet_for(@address, @puzzle)
  if latest == @sheet { return }
  @sheet = latest
  @history.clear()
}
