// The deductions that come from the list of sizes. Only these can put two windows together.
import ../rules/answers {
  agrees, allows, apartments_tile, group_is_inside, home_of, is_among, is_same,
}
import ../rules/board { Board, Mark }
import ../rules/grid { Gap, Grid }
import ../rules/puzzle { Answer, is_connected }
import ../rules/regions { are_all_apart, are_apart, is_region }
import ./leftovers {
  finished_is_an_apartment, is_exit, is_finished, is_settled, left_to_find, lists_the_rest,
  nothing_is_found_at_first, strike_off, unfound,
}
import ./shapes { covers, gaps_touching }
import ./step { Step, is_sound, is_sound_given, is_true, outlines }

part proofs/by_sizes

// Steps for groups that have to grow, and can only do so in one direction.
pub fn forced_exits(board: Board) -> List<Step> {
  claim every step in result { is_sound(step, board) }

  needed = sizes_needed(board)
  var steps = List<Step>()
  for group in regions.all(board, :group) {
    if needed.has(group.size) { continue }
    [exit] = exits(board, group) else continue
    step = Step(:one_way_out(group, exit), [:seam(exit, :link)])
    prove every answer: Answer {
      if allows(board, answer) { is_true(step, board, answer) }
    } by {
      grows_through_its_exit(board, answer, group, exit)
    }

    steps.push(step)
  }

  steps
}

// Steps that take comparing up to `most` shapes, with the easiest first. `fitting` has every shape
// that fits the board.
pub fn from_shapes(board: Board, fitting: [List<Int>], most: Int) -> List<Step> {
  claim every step in result { is_sound_given(step, board, fitting) }

  needed = sizes_needed(board)
  found = finished(board)
  housed = found.flat_map(it => it)
  possible = fitting.filter(shape => needed.has(shape.size) and not shape.any(it => housed.has(it)))
  prove every answer: Answer {
    if allows(board, answer) and covers(fitting, answer) { has_the_rest(possible, answer, found) }
  } by {
    unfound_is_possible(board, answer, found, needed, fitting, possible)
  }

  holding = List.filled_by(board.clues.grid.size(), window => possible.count(it => it.has(window)))
  for count in 1..=most {
    var steps = List<Step>()
    for window, held_by in holding {
      invariant every step in steps { is_sound_given(step, board, fitting) }

      if held_by == count {
        shapes = possible.filter(it => it.has(window))
        prove shapes.size > 0 and possible.has(shapes[0]) and shapes[0].has(window)
        prove not housed.has(window)
        prove every group in found { not group.has(window) }
        prove every answer: Answer {
          if allows(board, answer) and covers(fitting, answer) {
            is_among(home_of(answer, window), shapes)
          }
        } by {
          home_is_possible(board, answer, found, possible, window)
        }

        steps.push(few_shapes(board, window, shapes))
      }
    }

    placed = only_places(board, possible, needed, count)
    prove every step in placed {
      every answer: Answer {
        if allows(board, answer) and covers(fitting, answer) { is_true(step, board, answer) }
      }
    } by {
      each_place_is_taken(board, answer, found, possible, needed, count, step)
    }

    steps.append(placed)
    steps.retain(step => not step.marks.is_empty())
    if not steps.is_empty() { return steps }
  }

  []
}

fn few_shapes(board: Board, window: Int, shapes: [List<Int>]) -> Step {
  proved require board.clues.grid.has(window)
  claim every answer: Answer {
    if allows(board, answer) and is_among(home_of(answer, window), shapes) {
      is_true(result, board, answer)
    }
  } by {
    apartments_tile(board.clues, answer)
  }

  Step(:few_shapes(window, shapes), agreed_marks(board, shapes))
}

// The sizes that are needed `count` more times, and have only that many places to go.
fn only_places(board: Board, possible: [List<Int>], needed: [Int], count: Int) -> List<Step> {
  claim every step in result { is_only_place(step, possible, needed, count) }

  var steps = List<Step>()
  for size in Set.of(needed) {
    invariant every step in steps { is_only_place(step, possible, needed, count) }

    if needed.count(it => it == size) != count { continue }
    places = possible.filter(it => it.size == size)
    if places.size != count { continue }
    for shape in places {
      steps.push(Step(:only_place(shape, count), agreed_marks(board, [shape])))
    }
  }

  steps
}

// The new links and walls that hold whichever of these shapes is the real apartment.
fn agreed_marks(board: Board, shapes: [List<Int>]) -> List<Mark> {
  require shapes.size > 0
  claim every mark in result {
    every shape in shapes { outlines(mark, shape) }
  }

  var marks = List<Mark>()
  for gap in gaps_touching(board.clues.grid, shapes[0]) {
    if board.seam(gap) != :blank { continue }
    if shapes.all(it => gap.is_inside(it)) { marks.push(:seam(gap, :link)) }
    if shapes.all(it => it.has(gap.first) != it.has(gap.second)) { marks.push(:seam(gap, :wall)) }
  }

  marks
}

fn exits(board: Board, group: [Int]) -> List<Gap> {
  claim every gap: Gap { result.has(gap) == is_exit(board, group, gap) }

  gaps_touching(board.clues.grid, group)
    .filter(gap => board.seam(gap) == :blank and not gap.is_inside(group))
}

// The apartments that are both linked up and walled in.
pub fn finished(board: Board) -> List<List<Int>> {
  claim are_all_apart(result) and (every group in result { is_finished(board, group) })
  claim every group: List<Int> {
    if is_finished(board, group) { is_among(group, result) }
  }

  groups = regions.all(board, :group)
  closed = groups.filter(group => exits(board, group).is_empty())
  prove every group: List<Int> {
    if is_finished(board, group) { is_among(group, closed) }
  } by {
    spec twin = groups.first_where(it => it.has(group[0])) else []
    regions.overlap_is_whole(board, :group, group, twin)
    prove is_same(twin, group)
    prove every gap: Gap { not is_exit(board, twin, gap) } by {
      finished_has_no_exit(board, group, gap)
    }

    prove closed.has(twin)
  }

  closed
}

pub fn sizes_needed(board: Board) -> List<Int> {
  claim every answer: Answer {
    if allows(board, answer) { lists_the_rest(result, answer, finished(board)) }
  }

  claim every answer: Answer {
    if allows(board, answer) {
      every size: Int { result.count_of(size) == left_to_find(board, answer, size) }
    }
  } by {
    found_means_settled(board, answer, finished(board))
  }

  var needed = board.clues.sizes
  groups = finished(board)
  prove every answer: Answer {
    if allows(board, answer) { lists_the_rest(needed, answer, []) }
  } by {
    nothing_is_found_at_first(board.clues, answer)
  }

  for done, group in groups {
    invariant every answer: Answer {
      if allows(board, answer) { lists_the_rest(needed, answer, groups[..done]) }
    }

    spec before = needed
    if needed.find(group.size) is some(at) { _ = needed.remove(at) }
    prove every answer: Answer {
      if allows(board, answer) { lists_the_rest(needed, answer, groups[..done + 1]) }
    } by {
      finished_is_an_apartment(board, answer, group)
      strike_off(board.clues, answer, before, groups[..done], group)
    }
  }

  needed
}
