// Why no apartment's shape is overlooked.
part of shapes

spec fn has_each_growth(grown: Set<List<Int>>, grid: Grid, shape: [Int]) -> Bool {
  every window in shape {
    every extra: Int {
      if grid.are_neighbors(window, extra) and not shape.has(extra) {
        has_growth(grown, shape, extra)
      }
    }
  }
}

spec fn has_growth(grown: Set<List<Int>>, shape: [Int], extra: Int) -> Bool {
  any larger: List<Int> { grown.has(larger) and is_same(larger, shape + [extra]) }
}

// A shape in walking order is a smaller one, and then a neighbor of that.
proof fn grows_from_a_smaller_shape(
  grid: Grid,
  shapes: [List<Int>],
  grown: Set<List<Int>>,
  legal: [List<Int>],
  windows: List<Int>,
) {
  require is_legal(grid, windows) and windows.size > 1
  require has_every_shape(shapes, grid, windows.size - 1)
  require every shape in shapes { has_each_growth(grown, grid, shape) }
  require every larger in grown {
    if is_within_two_floors(grid, larger) { legal.has(larger) }
  }

  claim is_among(windows, legal)

  spec rest = windows[..windows.size - 1]
  spec last = windows[windows.size - 1]
  spec shape = shapes.first_where(it => is_same(it, rest)) else []
  prove is_same(shape, rest) and shapes.has(shape)
  prove not shape.has(last) and (any window in shape { grid.are_neighbors(window, last) })
  prove has_growth(grown, shape, last)
  prove is_same(shape + [last], windows)
  prove every larger: List<Int> {
    if grown.has(larger) and is_same(larger, shape + [last]) {
      is_same(larger, windows) and legal.has(larger)
    }
  } by {
    prove is_same(larger, windows)
    prove is_within_two_floors(grid, larger)
  }
}

pub proof fn catalog_covers(shapes: [List<Int>], largest: Int, clues: Clues, answer: Answer) {
  require obeys_rules(clues, answer) and (every size in clues.sizes { size <= largest })
  require every size in 1..=largest { has_every_shape(shapes, clues.grid, size) }
  claim covers(shapes, answer)

  prove every apartment in answer.apartments {
    if apartment.size > 0 { is_among(apartment, shapes) }
  } by {
    prove is_legal(clues.grid, apartment) and has_every_shape(shapes, clues.grid, apartment.size)
  }
}

spec fn owner(gap: Gap, windows: [Int]) -> Int {
  if windows.has(gap.first) { gap.first } else { gap.second }
}

proof fn real_apartment_fits(board: Board, answer: Answer, shape: [Int]) {
  require allows(board, answer) and is_among(shape, answer.apartments)
  claim every window in shape {
    every other: Int {
      if board.clues.grid.are_neighbors(window, other) {
        board.seam(Gap.between(window, other))
          != if shape.has(other) { Seam.wall } else { Seam.link }
      }
    }
  }

  claim every lights in board.lights { not is_mixed(shape, lights) }

  apartments_tile(board.clues, answer)
  spec apartment = answer.apartments.first_where(it => is_same(it, shape)) else []
  prove answer.apartments.has(apartment) and is_same(apartment, shape)
  prove every a in shape {
    every b: Int { answer.are_together(a, b) == shape.has(b) }
  }

  prove every lights in answer.lights { switches_together(apartment, lights) }
}
