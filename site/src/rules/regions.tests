import ./samples { link, marked, small_tower, true_walls, wall }

test "walls divide the tower into rooms" {
  board = marked(small_tower(), true_walls(small_tower()))
  expect all(board, :room) == [[0, 1, 4], [2, 5], [3, 6], [7, 8]]
}

test "a wall that doesn't close anything off makes no room" {
  expect all(marked(small_tower(), [wall(1, 2), wall(4, 5)]), :room).size == 1
}

test "a group follows links, and not blank gaps" {
  board = marked(small_tower(), [link(0, 1), link(1, 4)])
  expect around(board, :group, 4) == [4, 1, 0]
  expect around(board, :group, 5) == [5]
}
