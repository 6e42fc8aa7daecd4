// A slow search for every answer. It shares none of the solver's reasoning, so tests can hold one
// against the other.
import ../rules/board { Board, Mark }
import ../rules/grid { Grid }
import ../rules/puzzle { Answer, Clues, Light }
import ../rules/regions

pub fn all_answers(clues: Clues) -> List<Answer> {
  start = Answer { apartments: [], lights: clues.views.map(it => it.seen) }
  finish(clues, start, possible_shapes(clues), clues.sizes)
}

pub fn is_true_of(answer: Answer, mark: Mark) -> Bool {
  match mark {
    :seam(gap, seam) => answer.are_together(gap.first, gap.second) == (seam == :link)
    :light(hour, window, light) => answer.lights[hour][window] == light
  }
}

// Whether a light follows from just its floor's total and the board's lights and links. This tries
// every way to light the floor, and knows nothing of walls or sizes.
pub fn is_forced_by_total(board: Board, hour: Int, window: Int, light: Light) -> Bool {
  floor = board.clues.grid.floor_of(window)
  row = board.clues.grid.windows_on(floor)
  for bits in 0..(1 << row.size) {
    lit = row.filter(it => (bits >> (it - row[0])) & 1 == 1)
    if lit.size != board.clues.views[hour].totals[floor] { continue }
    var lights: List<Light>? = board.lights[hour]
    for other in row {
      before = lights else break
      group = regions.around(board, :group, other)
      lights = switched(before, group, if lit.has(other) { :lit } else { :dark })
    }

    if lights is some(full) and full[window] != light { return false }
  }

  true
}

// Tries every subset of every two floors.
fn possible_shapes(clues: Clues) -> List<List<Int>> {
  columns = Int(clues.grid.columns)
  var shapes = List<List<Int>>()
  for top in 0..clues.grid.floors {
    for bits in 1..(1 << (2 * columns)) {
      if bits % (1 << columns) == 0 { continue }
      var shape = List<Int>()
      for bit in 0..2 * columns {
        if (bits >> bit) & 1 == 1 { shape.push(top * columns + bit) }
      }

      if not clues.sizes.has(shape.size) or shape.any(it => it >= clues.grid.size()) { continue }
      is_mixed = clues.views.any(
        view => shape.any(it => view.seen[it] == :lit) and shape.any(it => view.seen[it] == :dark)
      )
      if not is_mixed and hangs_together(columns, shape) { shapes.push(shape) }
    }
  }

  shapes
}

fn hangs_together(columns: Int, shape: [Int]) -> Bool {
  var reached: List<Int> = [shape[0]]
  for _ in shape {
    reached = shape.filter(
      a => reached.any(
        b => (a / columns - b / columns).abs() + (a % columns - b % columns).abs() <= 1
      )
    )
  }

  reached.size == shape.size
}

// Gives the first free window each apartment that it could have, with each evening of lights.
fn finish(clues: Clues, partial: Answer, shapes: [List<Int>], sizes: [Int]) -> List<Answer> {
  windows = List.filled_by(clues.grid.size(), it => it)
  free = windows.first_where(it => not partial.are_together(it, it)) else return [partial]
  var found = List<Answer>()
  for shape in shapes {
    if shape[0] != free { continue }
    at = sizes.find(shape.size) else continue
    for lights in evenings(clues, partial, shape) {
      next = Answer { apartments: copy partial.apartments + [shape], lights }
      apart = shapes.filter(other => not other.any(it => shape.has(it)))
      found.append(finish(clues, next, apart, sizes[..at] + sizes[at + 1..]))
    }
  }

  found
}

fn evenings(clues: Clues, partial: Answer, shape: [Int]) -> List<List<List<Light>>> {
  var found: List<List<List<Light>>> = [[]]
  for hour, before in partial.lights {
    choices = [Light.lit, Light.dark]
      .filter_map(light => switched(before, shape, light))
      .filter(lights => can_meet_totals(clues.grid, lights, clues.views[hour].totals))
    found = found.flat_map(evening => choices.map(lights => evening + [lights]))
  }

  found
}

fn switched(take lights: List<Light>, shape: [Int], light: Light) -> List<Light>? {
  if shape.any(it => lights[it] != :unknown and lights[it] != light) { return none }
  for window in shape { lights[window] = light }
  lights
}

fn can_meet_totals(grid: Grid, lights: [Light], totals: [Int]) -> Bool {
  for floor, total in totals {
    row = lights[floor * grid.columns..(floor + 1) * grid.columns]
    if not (row.count(it => it == :lit) <= total <= row.count(it => it != :dark)) { return false }
  }

  true
}
