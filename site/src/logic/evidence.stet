// What the lights prove. Each claim here is about every answer that a board still allows.
import ../rules/answers { has_its_lights }
import ../rules/board { Board }
import ../rules/puzzle { Answer, Light, are_opposite }
import ../rules/review { shortfall }

// The first hour at which one window is lit and the other is dark. If there's none, nothing
// follows, since two households can keep the same hours.
pub fn separating_hour(board: Board, a: Int, b: Int) -> Int? {
  require board.clues.grid.has(a) and board.clues.grid.has(b)
  claim (result is none)
    == (every lights in board.lights { not are_opposite(lights[a], lights[b]) })
  claim if result is some(hour) {
    0 <= hour < board.hours()
      and (board.lights[hour][a], board.lights[hour][b]) is (:lit, :dark) | (:dark, :lit)
  }

  // Two windows of one apartment are never told apart.
  claim every answer: Answer {
    if has_its_lights(board, answer) and answer.are_together(a, b) { result is none }
  }

  board.lights.find_where(lights => are_opposite(lights[a], lights[b]))
}

// The light that a floor's total forces on all of its unknown windows, if it forces one.
pub fn counted_light(board: Board, hour: Int, floor: Int) -> Light? {
  require 0 <= hour < board.hours() and 0 <= floor < board.clues.grid.floors
  claim every answer: Answer {
    if has_its_lights(board, answer) and result is some(light) {
      every window in board.clues.grid.windows_on(floor) {
        if board.lights[hour][window] == :unknown { answer.lights[hour][window] == light }
      }
    }
  }

  missing = shortfall(board, hour, floor)
  if missing.lit == 0 and missing.dark > 0 { return Light.dark }
  if missing.dark == 0 and missing.lit > 0 { return Light.lit }
  none
}
