// The shapes that an apartment could have. A shape is a sorted list of windows.
import ../rules/board { Board }
import ../rules/grid { Gap, Grid }
import ../rules/puzzle { is_too_tall }
import ../rules/sharing { mixed_hour }

// Every connected shape within two floors that has up to `largest` windows.
pub fn catalog(grid: Grid, largest: Int) -> List<List<Int>> {
  var newest = List.filled_by(grid.size(), window => [window].list())
  var shapes = copy newest
  for _ in 1..largest {
    newest = grown_by_one(grid, newest)
    shapes.extend(newest)
  }

  shapes
}

fn grown_by_one(grid: Grid, shapes: [List<Int>]) -> List<List<Int>> {
  var grown = Set<List<Int>>()
  for shape in shapes {
    for extra in shape.flat_map(it => grid.neighbors(it)) {
      if not shape.has(extra) { grown.add((copy shape + [extra]).sorted()) }
    }
  }

  grown.keys().filter(shape => not is_too_tall(grid, shape))
}

// The gaps inside these windows and around them, apart from the tower's outer walls.
pub fn gaps_touching(grid: Grid, windows: [Int]) -> List<Gap> {
  var gaps = List<Gap>()
  for window in windows {
    for other in grid.neighbors(window) {
      if window < other or not windows.has(other) { gaps.push(Gap.between(window, other)) }
    }
  }

  gaps
}

// A shape fits if it has no wall inside it, cuts no link, and is never partly lit.
pub fn fits(board: Board, shape: [Int]) -> Bool {
  for window in shape {
    for other in board.clues.grid.neighbors(window) {
      match board.seam(Gap.between(window, other)) {
        :wall => if shape.has(other) { return false }
        :link => if not shape.has(other) { return false }
        :blank => {}
      }
    }
  }

  mixed_hour(board, shape) is none
}
