import ./samples { lights_of, link, marked, small_tower }

test "a chain of links carries a light through the mist, at every hour" {
  board = with_shared_lights(marked(small_tower(), [link(0, 1), link(1, 4), link(7, 8)]))
  expect board.lights == [lights_of("##. .#? .##"), lights_of("..# ?.# #??")]
}

test "a group that disagrees with itself shares nothing" {
  board = with_shared_lights(marked(small_tower(), [link(0, 1), link(1, 2)]))
  expect board.lights[0][1] == :unknown
  expect mixed_hour(board, [0, 1, 2]) == 0
  expect mixed_hour(board, [1, 2]) == 1
  expect mixed_hour(board, [0, 1]) is none
}
