// An apartment switches all its lights together, so linked windows share what's known of them.
import ./board { Board }
import ./puzzle { Light }
import ./regions

// The light that the known ones among these windows agree on, or none if they disagree.
pub fn common_light(windows: [Int], lights: [Light]) -> Light? {
  has_lit = windows.any(it => lights[it] == :lit)
  has_dark = windows.any(it => lights[it] == :dark)
  match (has_lit, has_dark) {
    (true, true) => none
    (true, false) => Light.lit
    (false, true) => Light.dark
    (false, false) => Light.unknown
  }
}

// The first hour at which one of these windows is lit and another is dark.
pub fn mixed_hour(board: Board, windows: [Int]) -> Int? {
  board.lights.find_where(lights => common_light(windows, lights) is none)
}

// Fills in each unknown window from its group. The result is worked out afresh from the player's
// own marks, so that taking a link away also takes away the lights that it brought.
pub fn with_shared_lights(take board: Board) -> Board {
  for group in regions.all(board, :group) {
    for hour in 0..board.hours() {
      light = common_light(group, board.lights[hour]) else continue
      for window in group { board.mark(:light(hour, window, light)) }
    }
  }

  board
}
