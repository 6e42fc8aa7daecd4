import ../rules/samples { link, marked, small_tower, tower, wall }
import ./step { Reason }

test "a wall comes with the first hour that separates its windows" {
  board = marked(tower("AB", ["##", "#d", ".#", "#."]), [])
  expect separations(board) == [Step(:separated(2, Gap.between(0, 1)), [wall(0, 1)])]
}

test "lights that always match prove nothing" {
  board = marked(tower("AA", ["##", "..", "##"]), [])
  expect separations(board).is_empty() and from_totals(board).is_empty()
}

test "totals fill in floors, and separate the last two windows of one" {
  expected: List<Reason> = [
    :counted(0, [1], :lit),
    :counted(0, [5], :dark),
    :one_of_two(1, Gap.between(3, 4)),
    :counted(1, [7, 8], :lit),
  ]
  expect from_totals(marked(small_tower(), [])).map(it => it.reason) == expected
}

test "linked windows can't take a light that the floor has only one of" {
  for (view, light) in [("ddL", Light.dark), ("LLd", Light.lit)] {
    expect from_totals(marked(tower("AAB", [view]), [])).is_empty()
    steps = from_totals(marked(tower("AAB", [view]), [link(0, 1)]))
    expect steps.map(it => it.reason) == [Reason.outnumbered(0, [0, 1], light)]
  }
}
