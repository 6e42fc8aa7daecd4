import ./samples { link, marked, small_tower, wall }

test "a gap holds the last mark that was made there" {
  board = marked(small_tower(), [wall(0, 1), wall(0, 3), link(0, 1)])
  expect board.marks() == [link(0, 1), wall(0, 3)]
}

test "only a window in the mist can be marked" {
  board = marked(small_tower(), [:light(0, 0, :dark), :light(0, 1, :dark)])
  expect board.lights[0][..2] == [Light.lit, Light.dark]
}

test "marks that are off the tower are ignored" {
  strays: List<Mark> = [wall(2, 3), wall(8, 9), wall(-1, 0), :light(2, 1, :lit), :light(0, 9, :lit)]
  expect marked(small_tower(), strays).marks().is_empty()
}

test "a board can be rebuilt from its marks" (marks: List<Mark>) {
  board = marked(small_tower(), marks + [link(4, 7), :light(1, 3, :lit)])
  expect marked(small_tower(), board.marks()) == board
}
