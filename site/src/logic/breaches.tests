import random
import ../play/narrator { Narrator }
import ../rules/address { Hour }
import ../rules/board { Mark }
import ../rules/puzzle { Puzzle }
import ../rules/samples {
  careless_marks, first_tower, link, link_between, marked, random_progress, random_tower, tower,
  wall, wall_between, walls_around,
}
import ../rules/sharing { with_shared_lights }
import ./brute_force { all_answers, is_true_of }
import ./shapes { shapes_for }

fn verdict(puzzle: Puzzle, marks: [Mark]) -> Text {
  board = with_shared_lights(marked(puzzle, marks))
  var shapes = shapes_for(puzzle.clues)
  breach = first_breach(board, edit shapes) else return "unbroken"
  Narrator { board, hours: Hour.all }.breach(breach).text
}

test "a broken total or group is named as its warning is" {
  expect verdict(first_tower(), [:light(2, 8, :lit)])
    == "At 10 pm, floor 2 has 0 lit windows. Your marks light more than that."
  expect verdict(first_tower(), [link_between("4A", "3A")])
    == "The linked group with 4A can't be one apartment. At 8 pm, only part of it would be lit."
}

test "a window that no apartment can hold is named" {
  expect verdict(first_tower(), [wall_between("4A", "4B")])
    == "No apartment left on the list can hold 4A."
}

test "a size with too few places is named" {
  expect verdict(tower("AAABCD", ["######"]), [wall(1, 2), wall(3, 4)])
    == "The list still needs an apartment of 3, and no place fits."
  expect verdict(tower("AAB CCD", ["##. ..#"]), [wall(0, 1)])
    == "The list still needs 2 apartments of 2, and only 1 place fits."
}

test "a room that no more walls could mend is broken, and the words say why" {
  why = "No smaller sizes left on the list add up to"
  expect verdict(tower("AABBB", ["##..."]), [wall(2, 3)])
    == "The room with 1A can't be one apartment. At 6 pm, only part of it would be lit."
  expect verdict(tower("AABB CCCC", ["##.. ####"]), [
    wall(0, 1), wall(1, 5), wall(2, 6), wall(2, 3),
  ])
    == "{why} 2, so a room of that size is one apartment. The room with 2B can't be one apartment. At 6 pm, only part of it would be lit."
  expect verdict(tower("AABB AABB", ["#### ####"]), [
    link(0, 1), link(0, 4), link(4, 5), wall(1, 5), wall(1, 2), wall(5, 6),
  ]) == "The linked group with 2A has to be one apartment, but it has a wall between 2B and 1B."
  expect verdict(tower("AABBCC", ["######"]), [wall(2, 3)])
    == "The room with 1A has 3 windows, and no sizes left on the list add up to that."
  expect verdict(tower("AABC DDDE", ["#### ####"]), [
    link(0, 1), link(2, 3), wall(1, 2), wall(0, 4), wall(1, 5), wall(2, 6), wall(3, 7),
  ]) == "The list has no apartment of 2 to spare for the linked group with 2C."
}

test "a room that more walls could mend isn't broken" {
  // The room above is partly lit, and spans three floors.
  expect verdict(first_tower(), walls_around(:floor_1)) == "unbroken"
}

test "a rule is only said to be broken if no answer has all of the marks" (seed: u32) {
  var rng = random.new(seed)
  puzzle = random_tower(edit rng)
  answers = all_answers(puzzle.clues)
  for share in [0.0, 0.03, 0.1, 0.3] {
    marks = marked(
      puzzle,
      random_progress(puzzle, edit rng) + careless_marks(puzzle, share, 0.5, edit rng),
    ).marks()
    if answers.any(answer => marks.all(it => is_true_of(answer, it))) {
      expect verdict(puzzle, marks) == "unbroken"
    }
  }
}
