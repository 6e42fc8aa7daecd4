import ../rules/samples { link, marked, tower, wall }
import ./shapes { catalog, fits }
import ./step { Reason }

test "a window that can't stand alone is linked through its only open side" {
  board = marked(tower("AABB", ["####"]), [])
  expect forced_exits(board).flat_map(it => it.marks) == [link(0, 1), link(2, 3)]
  expect forced_exits(marked(tower("ABBB", ["####"]), [])).is_empty()
}

test "a finished apartment isn't counted as a place for the next one of its size" {
  board = marked(tower("AABCC", ["##.##"]), [link(0, 1), wall(1, 2), wall(2, 3)])
  fitting = catalog(board.clues.grid, 2).filter(it => fits(board, it))
  expect from_shapes(board, fitting, 4).last()?.reason == Reason.only_place([3, 4], 1)
}
