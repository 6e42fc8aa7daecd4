import random
import ../rules/samples { careless_marks, link, marked, random_tower, small_tower }

test "taps take a linked group through lit, dark and unknown together" {
  var board = marked(small_tower(), [link(7, 8)])
  for (window, light) in [(7, Light.lit), (8, Light.dark), (7, Light.unknown)] {
    board.mark_all(tap(board, 1, :window(window)))
    expect with_shared_lights(board).lights[1][7..] == [light, light]
  }
}

test "a tap mends a mark that disagrees with a linked window in plain view" {
  var board = marked(small_tower(), [:light(0, 1, :dark), link(0, 1)])
  board.mark_all(tap(board, 0, :window(1)))
  expect with_shared_lights(board).lights[0][1] == :lit
}

test "a total finishes its floor only if it leaves no choice" {
  board = marked(small_tower(), [])
  expect tap(board, 1, :total(2)) == [Mark.light(1, 7, :lit), Mark.light(1, 8, :lit)]
  expect tap(board, 1, :total(1)).is_empty()
}

test "the other button links a gap, and darkens a window" {
  board = marked(small_tower(), [])
  expect tap(board, 0, :gap(Gap.between(0, 1)), is_other_button: true) == [link(0, 1)]
  expect tap(board, 0, :window(1), is_other_button: true).last() == Mark.light(0, 1, :dark)
}

test "a tap never changes a marked light unless the player can see it change" (seed: u32) {
  var rng = random.new(seed)
  puzzle = random_tower(edit rng)
  (grid, hour) = (puzzle.clues.grid, rng.below(puzzle.clues.views.size))
  before = marked(puzzle, careless_marks(puzzle, 0.6, 0.2, edit rng))
  windows = List.filled_by(grid.size(), window => Target.window(window))
  for target in windows + List.filled_by(grid.floors, floor => Target.total(floor)) {
    var after = before
    after.mark_all(tap(before, hour, target, is_other_button: rng.chance(0.5)))
    (linked_before, linked_after) = (with_shared_lights(before), with_shared_lights(after))
    for window, light in before.lights[hour] {
      if light != :unknown and after.lights[hour][window] != light {
        expect linked_after.lights[hour][window] != linked_before.lights[hour][window]
      }
    }
  }
}

test "a tap takes a group that's all in the mist on to its next light" (seed: u32) {
  var rng = random.new(seed)
  puzzle = random_tower(edit rng)
  var board = marked(puzzle, careless_marks(puzzle, 0.6, 0.2, edit rng))
  for group in regions.all(board, :group)
      .filter(it => it.all(window => board.is_in_mist(0, window))) {
    window = group[rng.below(group.size)]
    cycle: List<Light> = [:unknown, :lit, :dark, :unknown]
    at = cycle.find(with_shared_lights(copy board).lights[0][window])
      else panic("that's every light")
    board.mark_all(tap(board, 0, :window(window)))
    expect group.all(it => with_shared_lights(copy board).lights[0][it] == cycle[at + 1])
  }
}
