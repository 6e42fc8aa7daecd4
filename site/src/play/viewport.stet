// Whether the hours fit side by side, and which of them has the player's attention.
import ./game

const narrowest_cell = 36
const panel_margins = 76

var width = Window.size().0
var chosen_hour = 0

pub live hour = min(@chosen_hour, game.hours.size - 1)

pub live shows_one_hour =
  @width < game.hours.size * (game.grid.columns * narrowest_cell + panel_margins)

pub fn turn_to(next: Int) {
  if next < game.hours.size { @chosen_hour = next }
}

task follow_width {
  loop {
    await Window.wait_for(["resize"])
    @width = Window.size().0
  }
}
