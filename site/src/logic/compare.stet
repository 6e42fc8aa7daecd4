// What Compare finds out about two windows.
import ../rules/board { Board }
import ../rules/lighting { Lighting }
import ./evidence { separating_hour }

// What has to be right for a separation to hold. Room lights need the marks to be right too.
pub type Basis = plain_view | marks | room_lights

pub data Separation { hour: Int, lit: Int, dark: Int, basis: Basis }

// A room light might be wrong, so it's only used if no other hour separates the two.
pub fn compare(lighting: Lighting, a: Int, b: Int) -> Separation? {
  linked = lighting.linked
  if separating_hour(linked, a, b) is some(hour) {
    is_misted = linked.is_in_mist(hour, a) or linked.is_in_mist(hour, b)
    return separation_on(linked, hour, a, b, if is_misted { :marks } else { :plain_view })
  }

  separation_on(lighting.shown, try separating_hour(lighting.shown, a, b), a, b, :room_lights)
}

fn separation_on(board: Board, hour: Int, a: Int, b: Int, basis: Basis) -> Separation {
  (lit, dark) = if board.lights[hour][a] == :lit { (a, b) } else { (b, a) }
  Separation { hour, lit, dark, basis }
}
