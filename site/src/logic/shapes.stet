// The shapes that an apartment could have. A shape is a sorted list of windows.
import ../rules/answers { allows, apartments_tile, is_among, is_same }
import ../rules/board { Board, Seam }
import ../rules/grid { Gap, Grid }
import ../rules/puzzle {
  Answer, Clues, is_connected, is_too_tall, is_within_two_floors, obeys_rules, switches_together,
}
import ../rules/sharing { is_mixed, mixed_hour }

part proofs/shapes

// Every connected shape within two floors that has up to `largest` windows.
pub fn catalog(grid: Grid, largest: Int) -> List<List<Int>> {
  claim every size in 1..=largest { has_every_shape(result, grid, size) }
  claim every shape in result { 1 <= shape.size <= max(largest, 1) }

  var newest = List.filled_by(grid.size(), window => [window].list())
  var shapes = copy newest
  prove every windows: List<Int> {
    if is_legal(grid, windows) and windows.size == 1 { is_same(newest[windows[0]], windows) }
  }

  for size in 1..largest {
    invariant has_every_shape(newest, grid, size) and (every shape in newest { shape.size == size })

    newest = grown_by_one(grid, newest)
    shapes.extend(newest)
  }

  shapes
}

// Every shape that an apartment in this tower could have.
pub fn shapes_for(clues: Clues) -> List<List<Int>> {
  claim every answer: Answer {
    if obeys_rules(clues, answer) { covers(result, answer) }
  } by {
    catalog_covers(result, clues.sizes.max() else 1, clues, answer)
  }

  catalog(clues.grid, clues.sizes.max() else 1)
}

fn grown_by_one(grid: Grid, shapes: [List<Int>]) -> List<List<Int>> {
  claim every larger in result {
    any shape in shapes { larger.size == shape.size + 1 }
  }

  claim every size in 1..Int.max_value() {
    if has_every_shape(shapes, grid, size) { has_every_shape(result, grid, size + 1) }
  }

  var grown = Set<List<Int>>()
  for at, shape in shapes {
    invariant every larger in grown {
      any it in shapes { larger.size == it.size + 1 }
    }

    invariant every done in shapes[..at] { has_each_growth(grown, grid, done) }

    beside = shape.flat_map(it => grid.neighbors(it))
    for tried, extra in beside {
      invariant every larger in grown {
        any it in shapes { larger.size == it.size + 1 }
      }

      invariant every done in shapes[..at] { has_each_growth(grown, grid, done) }
      invariant every it in beside[..tried] { shape.has(it) or has_growth(grown, shape, it) }

      if not shape.has(extra) { grown.add((copy shape + [extra]).sorted()) }
    }
  }

  legal = grown.keys().filter(shape => not is_too_tall(grid, shape))
  prove every windows: List<Int> {
    if is_legal(grid, windows)
        and windows.size > 1
        and has_every_shape(shapes, grid, windows.size - 1) {
      is_among(windows, legal)
    }
  } by {
    grows_from_a_smaller_shape(grid, shapes, grown, legal, windows)
  }

  legal
}

spec fn is_legal(grid: Grid, windows: [Int]) -> Bool {
  is_connected(grid, windows) and is_within_two_floors(grid, windows)
}

pub spec fn has_every_shape(shapes: [List<Int>], grid: Grid, size: Int) -> Bool {
  every windows: List<Int> {
    if is_legal(grid, windows) and windows.size == size { is_among(windows, shapes) }
  }
}

// None of the answer's apartments is missing from these shapes.
pub spec fn covers(shapes: [List<Int>], answer: Answer) -> Bool {
  every apartment in answer.apartments { apartment.size == 0 or is_among(apartment, shapes) }
}

// The gaps inside these windows and around them, apart from the tower's outer walls.
pub fn gaps_touching(grid: Grid, windows: [Int]) -> List<Gap> {
  claim every gap: Gap {
    result.has(gap) == (grid.has_gap(gap) and (windows.has(gap.first) or windows.has(gap.second)))
  }

  var gaps = List<Gap>()
  for at, window in windows {
    invariant every gap: Gap {
      gaps.has(gap) == (grid.has_gap(gap) and windows[..at].has(owner(gap, windows)))
    }

    neighbors = grid.neighbors(window)
    for tried, other in neighbors {
      invariant every gap: Gap {
        gaps.has(gap)
          == (grid.has_gap(gap)
            and (windows[..at].has(owner(gap, windows))
              or (owner(gap, windows) == window
                and neighbors[..tried].has(gap.first + gap.second - window))))
      }

      if window < other or not windows.has(other) { gaps.push(Gap.between(window, other)) }
    }
  }

  gaps
}

// A shape fits if it has no wall inside it, cuts no link, and is never partly lit.
pub fn fits(board: Board, shape: [Int]) -> Bool {
  // A real apartment is never ruled out.
  claim every answer: Answer {
    if allows(board, answer) and is_among(shape, answer.apartments) { result }
  } by {
    real_apartment_fits(board, answer, shape)
  }

  for window in shape {
    for other in board.clues.grid.neighbors(window) {
      match board.seam(Gap.between(window, other)) {
        :wall => if shape.has(other) { return false }
        :link => if not shape.has(other) { return false }
        :blank => {}
      }
    }
  }

  mixed_hour(board, shape) is none
}
