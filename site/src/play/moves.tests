import ../rules/samples { link, marked, small_tower }

test "taps take a linked group through lit, dark and unknown together" {
  var board = marked(small_tower(), [link(7, 8)])
  for (window, light) in [(7, Light.lit), (8, Light.dark), (7, Light.unknown)] {
    board.mark_all(tap(board, 1, :window(window)))
    expect with_shared_lights(board).lights[1][7..] == [light, light]
  }
}

test "a tap mends a mark that disagrees with a linked window in plain view" {
  var board = marked(small_tower(), [:light(0, 1, :dark), link(0, 1)])
  board.mark_all(tap(board, 0, :window(1)))
  expect with_shared_lights(board).lights[0][1] == :lit
}

test "a total finishes its floor only if it leaves no choice" {
  board = marked(small_tower(), [])
  expect tap(board, 1, :total(2)) == [Mark.light(1, 7, :lit), Mark.light(1, 8, :lit)]
  expect tap(board, 1, :total(1)).is_empty()
}

test "the other button links a gap, and darkens a window" {
  board = marked(small_tower(), [])
  expect tap(board, 0, :gap(Gap.between(0, 1)), is_other_button: true) == [link(0, 1)]
  expect tap(board, 0, :window(1), is_other_button: true).last() == Mark.light(0, 1, :dark)
}
