// A slow search for every answer. It shares none of the solver's reasoning, so tests can hold one
// against the other.
import ../rules/board { Mark }
import ../rules/grid { Grid }
import ../rules/puzzle { Answer, Clues, Light }

pub fn all_answers(clues: Clues) -> List<Answer> {
  var answers = List<Answer>()
  for apartments in tilings(clues.grid, possible_shapes(clues), clues.sizes, []) {
    var evenings: List<List<List<Light>>> = [[]]
    for view in clues.views {
      choices = lightings(clues.grid, apartments, view.seen, view.totals)
      evenings = evenings.flat_map(evening => choices.map(lights => evening + [lights]))
    }

    for lights in evenings { answers.push(Answer { apartments, lights }) }
  }

  answers
}

pub fn is_true_of(answer: Answer, mark: Mark) -> Bool {
  match mark {
    :seam(gap, seam) => answer.are_together(gap.first, gap.second) == (seam == :link)
    :light(hour, window, light) => answer.lights[hour][window] == light
  }
}

// Tries every subset of every two floors.
fn possible_shapes(clues: Clues) -> List<List<Int>> {
  columns = Int(clues.grid.columns)
  var shapes = List<List<Int>>()
  for top in 0..clues.grid.floors {
    for bits in 1..(1 << (2 * columns)) {
      if bits % (1 << columns) == 0 { continue }
      var shape = List<Int>()
      for bit in 0..2 * columns {
        if (bits >> bit) & 1 == 1 { shape.push(top * columns + bit) }
      }

      if not clues.sizes.has(shape.size) or shape.any(it => it >= clues.grid.size()) { continue }
      is_mixed = clues.views.any(
        view => shape.any(it => view.seen[it] == :lit) and shape.any(it => view.seen[it] == :dark)
      )
      if not is_mixed and hangs_together(columns, shape) { shapes.push(shape) }
    }
  }

  shapes
}

fn hangs_together(columns: Int, shape: [Int]) -> Bool {
  var reached: List<Int> = [shape[0]]
  for _ in shape {
    reached = shape.filter(
      a => reached.any(
        b => (a / columns - b / columns).abs() + (a % columns - b % columns).abs() <= 1
      )
    )
  }

  reached.size == shape.size
}

fn tilings(
  grid: Grid,
  shapes: [List<Int>],
  sizes: [Int],
  placed: [List<Int>],
) -> List<List<List<Int>>> {
  windows = List.filled_by(grid.size(), it => it)
  free = windows.first_where(window => not placed.any(it => it.has(window))) else return [placed]
  var found = List<List<List<Int>>>()
  for shape in shapes {
    if shape[0] != free { continue }
    at = sizes.find(shape.size) else continue
    apart = shapes.filter(other => not other.any(it => shape.has(it)))
    found.append(tilings(grid, apart, sizes[..at] + sizes[at + 1..], placed + [shape]))
  }

  found
}

fn lightings(
  grid: Grid,
  apartments: [List<Int>],
  lights: [Light],
  totals: [Int],
) -> List<List<Light>> {
  for floor, total in totals {
    row = lights[floor * grid.columns..(floor + 1) * grid.columns]
    if not (row.count(it => it == :lit) <= total <= row.count(it => it != :dark)) { return [] }
  }

  apartment = apartments.first() else return [lights]
  var found = List<List<Light>>()
  for light in [Light.lit, Light.dark] {
    if apartment.any(it => lights[it] != :unknown and lights[it] != light) { continue }
    var next = lights.list()
    for window in apartment { next[window] = light }
    found.append(lightings(grid, apartments[1..], next, totals))
  }

  found
}
