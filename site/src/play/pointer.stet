// Follows the mouse or a finger, and decides which presses on the tower are moves. A press becomes
// a Stroke, which is a tap or a line, and goes to the coach only when it's let go. So one that's
// interrupted leaves nothing behind. Just after a tower is uncovered, views/shield.stet keeps the
// second half of a double press from getting here.
import browser
import ../art/layout { Layout }
import ../rules/lighting { Lighting }
import ../rules/sheet { Sheet }
import ./coach
import ./game
import ./stroke { Stroke }
import ./target { Place, Target, target_at }

const main_button = 0
const other_button = 2

data Press { id: Int, hour: Int, is_other_button: Bool, stroke: Stroke }

var held: Press? = none
pub var hovered: Target? = none

pub live is_held = @held is not none

// The marks as they would be if the pointer were let go now.
live sheet = with_stroke(game.sheet, @held)
pub live preview = Lighting(@sheet.board())
pub live tentative = @sheet.tentative()

fn with_stroke(take sheet: Sheet, press: Press?) -> Sheet {
  if press is some(it) { sheet.mark_all(it.stroke.marks(sheet.board())) }
  sheet
}

pub fn press(event: PointerEvent, hour: Int) {
  if @held is some(first) and first.id != event.id { return }

  // Any button but the left and the right is the browser's, such as the one that goes back a page.
  is_other_button = event.button == other_button
  if event.button != main_button and not is_other_button { return cancel() }
  @held = Stroke.begin(game.grid, place_of(event))
    .map(stroke => Press { id: event.id, hour, is_other_button, stroke })
}

// Two fingers are a pinch, wherever on the page they land. A finger's touchstart comes after its
// press, so this ends a stroke that either of them began.
task watch_for_pinches {
  document.on_touchstart(touch => if touch.touches.size > 1 { cancel() })

  // The listener lasts as long as this task.
  await sleep(forever)
}

pub fn move(event: PointerEvent) {
  place = place_of(event)
  if edit @held is some(it) and it.id == event.id { it.stroke.move_to(place) }
  @hovered = if @held is none { target_at(game.grid, place) } else { none }
}

pub fn release(event: PointerEvent) {
  move(event)
  if @held?.id != event.id { return }
  ended = @held.take() else return
  if ended.stroke.tapped() is some(target) {
    coach.tap(ended.hour, target, is_other_button: ended.is_other_button)
  } else {
    coach.dismiss()
    coach.draw(ended.stroke.marks(game.board))
  }
}

pub fn cancel() { @held = none }

pub fn leave() { @hovered = none }

fn place_of(event: PointerEvent) -> Place {
  Layout.fit(game.grid, event.width, event.height).place_of(event.x, event.y)
}
