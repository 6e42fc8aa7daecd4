// The deductions that come from comparing lights and counting them.
import ../rules/board { Board, Mark }
import ../rules/grid { Gap }
import ../rules/puzzle { Light }
import ../rules/regions
import ../rules/review { Shortfall, shortfall }
import ./evidence { counted_light, separating_hour }
import ./step { Step }

pub fn separations(board: Board) -> List<Step> {
  var steps = List<Step>()
  for gap in board.clues.grid.gaps() {
    if board.seam(gap) != :blank { continue }
    hour = separating_hour(board, gap.first, gap.second) else continue
    steps.push(Step(:separated(hour, gap), [:seam(gap, :wall)]))
  }

  steps
}

pub fn from_totals(board: Board) -> List<Step> {
  var steps = List<Step>()
  for hour, lights in board.lights {
    for floor in 0..board.clues.grid.floors {
      unknown = board.clues.grid.windows_on(floor).filter(it => lights[it] == :unknown)
      if unknown.is_empty() { continue }
      missing = shortfall(board, hour, floor)
      found = counted(board, hour, floor, unknown)
        else outnumbered(board, hour, unknown, missing)
        else one_of_two(board, hour, unknown, missing)
      if found is some(step) { steps.push(step) }
    }
  }

  steps
}

fn counted(board: Board, hour: Int, floor: Int, unknown: [Int]) -> Step? {
  light = try counted_light(board, hour, floor)
  Step(:counted(hour, unknown, light), lighting(hour, unknown, light))
}

fn outnumbered(board: Board, hour: Int, unknown: [Int], missing: Shortfall) -> Step? {
  for window in unknown {
    linked = regions.around(board, :group, window).filter(it => unknown.has(it))
    if linked.size <= min(missing.lit, missing.dark) { continue }
    light = if linked.size > missing.lit { Light.dark } else { Light.lit }
    return Step(:outnumbered(hour, linked, light), lighting(hour, linked, light))
  }

  none
}

fn one_of_two(board: Board, hour: Int, unknown: [Int], missing: Shortfall) -> Step? {
  [a, b] = unknown else return none
  gap = Gap.between(a, b)
  if missing.lit != 1 or board.seam(gap) != :blank { return none }
  Step(:one_of_two(hour, gap), [:seam(gap, :wall)])
}

fn lighting(hour: Int, windows: [Int], light: Light) -> List<Mark> {
  windows.map(window => Mark.light(hour, window, light))
}
