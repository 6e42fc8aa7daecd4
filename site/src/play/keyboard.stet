// The page's shortcuts, and the cursor that plays the tower without a pointer.
import widgets/shortcuts { Command, Keys }
import ../rules/board { Mark, Seam }
import ../rules/grid { Gap }
import ./coach
import ./game
import ./moves
import ./pointer
import ./viewport

pub table Side | down: Int | across: Int {
  above        | -1        | 0
  left         | 0         | -1
  below        | 1         | 0
  right        | 0         | 1
}

pub type Shortcut = hint | accept | compare | suppose | keep | take_back | undo | redo | dismiss

fn command(id: Shortcut, label: Str, keys: Keys) -> Command<Shortcut> {
  Command { id, label, keys }
}

pub const commands = [
  command(:hint, "Hint", "h"),
  command(:accept, "Do what the hint offers", "m"),
  command(:compare, "Compare two windows", "c"),
  command(:suppose, "Suppose, which starts a trial", "t"),
  command(:keep, "Keep the trial", "k"),
  command(:take_back, "Take the trial back", "b"),
  command(:undo, "Undo", "mod+z"),
  command(:redo, "Redo", "mod+shift+z"),
  command(:dismiss, "Cancel", "escape"),
]

var listener = shortcuts.Listener()
var position = 0
var is_steering = false

live window = min(@position, game.grid.size() - 1)
pub live cursor: Int? = if @is_steering { @window } else { none }

pub fn press_anywhere(event: KeyEvent) {
  if game.is_solved { return }
  shortcut = @listener.press(event, commands) else return
  pointer.cancel()
  match shortcut {
    :hint => coach.give_hint()
    :accept => coach.accept()
    :compare => coach.toggle_comparing()
    :suppose => coach.suppose()
    :keep => coach.keep()
    :take_back => coach.take_back()
    :undo => game.step_back()
    :redo => game.step_forward()
    :dismiss => coach.dismiss()
  }
}

pub fn press_on_tower(event: KeyEvent) {
  if event.ctrl or event.meta or event.alt or not event.target_is_self { return }
  match event.key.lower_ascii() {
    "arrowup" => step(:above, event.shift)
    "arrowleft" => step(:left, event.shift)
    "arrowdown" => step(:below, event.shift)
    "arrowright" => step(:right, event.shift)
    "w" => toggle(:above, :wall)
    "a" => toggle(:left, :wall)
    "s" => toggle(:below, :wall)
    "d" => toggle(:right, :wall)
    " " | "enter" => coach.tap(viewport.hour, :window(@window))
    "1" | "2" | "3" | "4" => viewport.turn_to(event.key[0] - '1')
    else => return
  }

  @is_steering = true
  event.prevent_default()
}

pub fn hide_cursor() { @is_steering = false }

fn step(side: Side, is_linking: Bool) {
  if is_linking { toggle(side, :link) }
  @position = neighbor(side) else @window
}

fn toggle(side: Side, seam: Seam) {
  other = neighbor(side) else return
  coach.draw(moves.draw_line(game.board, [Gap.between(@window, other)], seam))
}

fn neighbor(side: Side) -> Int? {
  game.grid.window_at(
    game.grid.floor_of(@window) + side.down,
    game.grid.column_of(@window) + side.across,
  )
}

// All that the canvas shows at the cursor, for a screen reader.
pub fn describe_cursor() -> Text {
  hour = viewport.hour
  light = game.lighting.shown.lights[hour][@window]
  var text = "{game.grid.name_of(@window)} at {game.hours[hour].label}: {light.name}"
  text.add(if_on_trial(:light(hour, @window, light)))
  if game.lighting.is_from_room(hour, @window) { text.add(", from its room") }
  if game.board.is_in_mist(hour, @window) { text.add(", in the mist") }
  for side in Side.all {
    gap = Gap.between(@window, neighbor(side) else continue)
    seam = game.board.seam(gap)
    if seam != :blank {
      text.add(", {seam.name} {side.name}{if_on_trial(:seam(gap, seam))}")
    }
  }

  "{text}. This floor has {game.board.clues.views[hour].totals[game.grid.floor_of(@window)]} lit."
}

fn if_on_trial(mark: Mark) -> Str {
  if game.sheet.tentative().has(mark) { " on trial" } else { "" }
}
