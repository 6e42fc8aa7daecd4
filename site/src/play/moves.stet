// The marks that each of the player's moves makes, or why it makes none.
import ../logic/certain { certain_lights }
import ../logic/evidence { counted_light }
import ../logic/totals { has_uncertain_light }
import ../rules/board { Board, Mark, Seam }
import ../rules/grid { Gap }
import ../rules/lighting { Lighting }
import ../rules/puzzle { Light }
import ../rules/regions
import ../rules/sharing { common_light, with_shared_lights }
import ./target { Target }

// The other mouse button links instead of walling, and darkens before it lights.
pub fn tap(board: Board, hour: Int, target: Target, is_other_button: Bool = false) -> List<Mark> {
  match target {
    :window(window) => switch_light(board, hour, window, is_other_button)
    :gap(gap) if board.seam(gap) != :blank => [:seam(gap, :blank)]
    :gap(gap) => [:seam(gap, if is_other_button { :link } else { :wall })]
    :total(floor) => finish_floor(certain_lights(Lighting(board)), hour, floor)
    :outer_wall => []
  }
}

pub type Refusal =
  | in_plain_view(hour: Int, window: Int)
  | held_by_link(window: Int)
  | uncertain_lights
  | nothing_to_fill

// Given that a tap here changed nothing, this is why.
pub fn refusal(lighting: Lighting, hour: Int, target: Target) -> Refusal? {
  match target {
    :window(window) if lighting.linked.is_in_mist(hour, window) => Refusal.held_by_link(window)
    :window(window) => Refusal.in_plain_view(hour, window)
    :total(floor) if has_uncertain_light(lighting, hour, floor) => Refusal.uncertain_lights
    :total(_) => Refusal.nothing_to_fill
    :gap(_) | :outer_wall => none
  }
}

// A line that starts on its own kind of seam rubs that kind out.
pub fn draw_line(board: Board, gaps: [Gap], seam: Seam) -> List<Mark> {
  first = gaps.first() else return []
  if board.seam(first) != seam { return gaps.map(gap => Mark.seam(gap, seam)) }
  gaps.filter(gap => board.seam(gap) == seam).map(gap => Mark.seam(gap, :blank))
}

table next_light(light: Light, is_backward: Bool) -> Light {
  :unknown | false => :lit
  :lit     | false => :dark
  :unknown | true  => :dark
  :dark    | true  => :lit
  _        | _     => :unknown
}

// The group follows this window, or else those of it that are in plain view. Only the marks that
// stand in the way of that are cleared.
fn switch_light(board: Board, hour: Int, window: Int, is_backward: Bool) -> List<Mark> {
  if not board.is_in_mist(hour, window) { return [] }
  group = regions.around(board, :group, window)
  is_free = group.all(it => board.is_in_mist(hour, it))
  light = if is_free {
    next_light(with_shared_lights(board).lights[hour][window], is_backward)
  } else {
    common_light(group, board.clues.views[hour].seen) else :unknown
  }

  in_the_way = group.filter(it => board.lights[hour][it] != light)
  var marks = in_the_way.map(it => Mark.light(hour, it, :unknown))
  if is_free { marks.push(:light(hour, window, light)) }
  marks
}

fn finish_floor(known: Board, hour: Int, floor: Int) -> List<Mark> {
  light = counted_light(known, hour, floor) else return []
  unknown = known.clues.grid.windows_on(floor).filter(it => known.lights[hour][it] == :unknown)
  unknown.map(window => Mark.light(hour, window, light))
}
