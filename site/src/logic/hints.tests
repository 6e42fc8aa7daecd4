import random
import ../rules/address { Address, Street }
import ../rules/lighting { Lighting }
import ../rules/review { is_solved }
import ../rules/samples {
  careless_marks, link, marked, random_progress, random_tower, small_tower, true_walls, wall,
}
import ./brute_force { is_true_of }
import ./by_lights { from_totals, separations }
import ./by_sizes { forced_exits }
import ./certain { certain_lights }
import ./generator
import ./leads { run_trial }
import ./shapes { catalog }
import ./solver { can_solve }

test "a wrong mark comes before any deduction" {
  for wrong in [wall(0, 1), link(6, 7), Mark.light(1, 3, :dark)] {
    expect hint_for(small_tower(), marked(small_tower(), [wall(1, 2), wrong]))
      == Hint.mistake(wrong)
  }
}

test "someone who has drawn every wall is never told to link" {
  set_time_limit(120s)
  puzzle =
    each(small_tower(), generator.build(Address { street: each(Street.all), number: each(1..=3) }))
  var board = marked(puzzle, true_walls(puzzle))
  while next_marks(puzzle, board) is some(marks) {
    expect marks.all(it => it is :light(_, _, _))
    board.mark_all(marks)
  }

  expect is_solved(board)
}

// What the next hint marks. Only on Owl Court may that take a trial.
fn next_marks(puzzle: Puzzle, board: Board) -> List<Mark>? {
  if hint_for(puzzle, board) is some(hint) { return hint.marks() }
  if puzzle.clues.grid != Street.owl.grid() { return none }
  [(try run_trial(puzzle, board)).ruled_out.opposite()]
}

test "with every wall drawn, hints offer only lights on any tower, whatever else is marked" (
  seed: u32,
) {
  var rng = random.new(seed)
  puzzle = random_tower(edit rng)
  var board = marked(puzzle, random_progress(puzzle, edit rng) + true_walls(puzzle))
  while hint_for(puzzle, board) is some(hint) {
    expect hint.marks().all(it => it is :light(_, _, _))
    board.mark_all(hint.marks())
  }
}

test "a step that gives no grounds follows without taking any room for one apartment" (seed: u32) {
  var rng = random.new(seed)
  puzzle = random_tower(edit rng)
  var board = marked(puzzle, random_progress(puzzle, edit rng))
  while hint_for(puzzle, board) is some(hint) {
    if hint is :step(step, none, _) {
      linked = with_shared_lights(copy board)
      var shapes = catalog(puzzle.clues.grid, puzzle.clues.sizes.max() else 1)
      easy = separations(linked) + from_totals(linked) + forced_exits(linked)
      expect easy.has(step) or next_steps(linked, edit shapes, most_shapes).has(step)
    }

    board.mark_all(hint.marks())
  }
}

// These are found as the totals find them, from the rooms that are green.
fn certain_room_lights(board: Board) -> List<Mark> {
  lighting = Lighting(board)
  certain = certain_lights(lighting).marks()
  lighting.room_lights().filter(it => certain.has(it))
}

fn expect_room_lights_to_come_together(puzzle: Puzzle, edit rng: random.Rng) {
  var board = marked(puzzle, random_progress(puzzle, edit rng))
  while hint_for(puzzle, board) is some(hint) {
    lights = certain_room_lights(board)
    board.mark_all(hint.marks())
    if lights.is_empty() { continue }
    expect Set.of(hint.marks()) == Set.of(lights) and certain_room_lights(board).is_empty()
  }
}

test "a hint offers just the certain room lights if there are any, and leaves none" (seed: u32) {
  var rng = random.new(seed)
  puzzle = random_tower(edit rng)
  expect_room_lights_to_come_together(puzzle, edit rng)
}

test "room lights come in one hint on every street" {
  set_time_limit(120s)
  address = Address { street: each(Street.all), number: each(1, 2) }
  puzzle = generator.build(address)
  var rng = random.new(address.seed())
  for _ in 0..4 { expect_room_lights_to_come_together(puzzle, edit rng) }
}

test "hints alone finish a tower, from wherever the player has got to" {
  set_time_limit(120s)
  puzzle = generator.build(Address { street: each(Street.all), number: each(1..=6) })
  sixths = each(0..4)
  var rng = random.new(sixths)
  marks = careless_marks(puzzle, F64(sixths) / 6.0, 0.1, edit rng)
  follow_hints_to_the_end(puzzle, marked(puzzle, marks.filter(it => it is :seam(_, _))))
}

test "hints alone finish a tower at any address, from lights that are marked right or wrong" (
  address: Address,
  seed: u32,
) {
  set_time_limit(120s)
  var rng = random.new(seed)
  puzzle = generator.build(address)
  (share, slips) = ([0.1, 0.5, 1.0][rng.below(3)], [0.0, 0.1, 0.5, 1.0][rng.below(4)])
  var marks = careless_marks(puzzle, share, slips, edit rng)
  if rng.chance(0.3) { marks.retain(it => it is :light(_, _, _)) }
  follow_hints_to_the_end(puzzle, marked(puzzle, marks))
}

test "no marks leave the hints stuck on a tower that the solver can finish" (seed: u32) {
  var rng = random.new(seed)
  puzzle = random_tower(edit rng)
  shapes = catalog(puzzle.clues.grid, puzzle.clues.sizes.max() else 1)
  if not can_solve(marked(puzzle, []), shapes, most_shapes) { return }
  marks = random_progress(puzzle, edit rng) + careless_marks(puzzle, 0.1, 0.5, edit rng)
  follow_hints_to_the_end(puzzle, marked(puzzle, marks))
}

// Each hint has to rub out a wrong mark while there is one, and otherwise add only right ones.
fn follow_hints_to_the_end(puzzle: Puzzle, take board: Board) {
  while not is_solved(with_shared_lights(board)) {
    marks = next_marks(puzzle, board) else panic("the hints ran out")
    (right, wrong) = right_and_wrong(puzzle, board)
    board.mark_all(marks)
    (now_right, now_wrong) = right_and_wrong(puzzle, board)
    expect now_wrong == max(wrong - 1, 0)
    expect if wrong > 0 { now_right == right } else { now_right > right }
  }
}

fn right_and_wrong(puzzle: Puzzle, board: Board) -> (Int, Int) {
  marks = board.marks()
  right = marks.count(it => is_true_of(puzzle.answer, it))
  (right, marks.size - right)
}
