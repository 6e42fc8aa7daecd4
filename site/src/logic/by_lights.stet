// The deductions that come from comparing lights and counting them.
import ../rules/answers { agrees, allows, group_switches_together }
import ../rules/board { Board, Mark }
import ../rules/grid { Gap }
import ../rules/puzzle { Answer, Light }
import ../rules/regions
import ../rules/review { shortfall, turning }
import ./evidence { counted_light, separating_hour }
import ./step { Step, is_sound }

pub fn separations(board: Board) -> List<Step> {
  claim every step in result { is_sound(step, board) }

  var steps = List<Step>()
  for gap in board.clues.grid.gaps() {
    if board.seam(gap) != :blank { continue }
    hour = separating_hour(board, gap.first, gap.second) else continue
    steps.push(Step(:separated(hour, gap), [:seam(gap, :wall)]))
  }

  steps
}

pub fn from_totals(board: Board) -> List<Step> {
  claim every step in result { is_sound(step, board) }

  var steps = List<Step>()
  for hour, lights in board.lights {
    invariant every step in steps { is_sound(step, board) }

    for floor in 0..board.clues.grid.floors {
      unknown = board.clues.grid.windows_on(floor).filter(it => lights[it] == :unknown)
      if unknown.is_empty() { continue }
      found = counted(board, hour, floor, unknown)
        else outnumbered(board, hour, floor, unknown)
        else one_of_two(board, hour, floor, unknown)
      if found is some(step) { steps.push(step) }
    }
  }

  steps
}

spec fn are_the_unknowns(board: Board, hour: Int, floor: Int, unknown: [Int]) -> Bool {
  0 <= hour < board.hours()
    and 0 <= floor < board.clues.grid.floors
    and unknown == board.clues.grid.windows_on(floor)
      .filter(it => board.lights[hour].get(it) == Light.unknown)
}

fn counted(board: Board, hour: Int, floor: Int, unknown: [Int]) -> Step? {
  proved require are_the_unknowns(board, hour, floor, unknown)
  claim if result is some(step) { is_sound(step, board) }

  light = try counted_light(board, hour, floor)
  Step(:counted(hour, unknown, light), light_marks(hour, unknown, light))
}

fn outnumbered(board: Board, hour: Int, floor: Int, unknown: [Int]) -> Step? {
  proved require are_the_unknowns(board, hour, floor, unknown)
  claim if result is some(step) { is_sound(step, board) }

  missing = shortfall(board, hour, floor)
  for window in unknown {
    group = regions.around(board, :group, window)
    together = group.filter(it => unknown.has(it))
    if together.size <= min(missing.lit, missing.dark) { continue }
    light = if together.size > missing.lit { Light.dark } else { Light.lit }
    prove every answer: Answer {
      if allows(board, answer) {
        every it in together { agrees(answer, :light(hour, it, light)) }
      }
    } by {
      group_switches_together(board, answer, group)
      spec row = board.clues.grid.windows_on(floor)
      spec shared = answer.lights[hour][window]
      pigeonhole(together, it => it, turning(shared, row, board.lights[hour], answer.lights[hour]))
    }

    return Step(:outnumbered(hour, together, light), light_marks(hour, together, light))
  }

  none
}

fn one_of_two(board: Board, hour: Int, floor: Int, unknown: [Int]) -> Step? {
  proved require are_the_unknowns(board, hour, floor, unknown)
  claim if result is some(step) { is_sound(step, board) }

  [a, b] = unknown else return none
  gap = Gap.between(a, b)
  if shortfall(board, hour, floor).lit != 1 or board.seam(gap) != :blank { return none }
  Step(:one_of_two(hour, gap), [:seam(gap, :wall)])
}

fn light_marks(hour: Int, windows: [Int], light: Light) -> List<Mark> {
  windows.map(window => Mark.light(hour, window, light))
}
