import random
import ../rules/board { Mark }
import ../rules/puzzle { Clues }
import ../rules/samples { link, marked, random_progress, random_tower, tower, wall }
import ./brute_force { all_answers, is_true_of }

test can_add_up {
  [], 2        => false
  [2, 3], 4    => false
  [2, 2, 3], 4 => true
  [2, 2, 2], 5 => false
  [2, 2, 2], 6 => true
}

test "a room of 4 is in doubt until a 2 is found elsewhere" {
  puzzle = tower("AA AA BB CC", ["## ## .. .."])
  middle: List<Mark> = [wall(2, 4), wall(3, 5)]
  expect judge_rooms(marked(puzzle, middle)) == Rooms { doubtful: [[0, 1, 2, 3], [4, 5, 6, 7]] }
  expect judge_rooms(marked(puzzle, middle + [wall(4, 6), wall(5, 7), link(6, 7)]))
    == Rooms { whole: [[4, 5], [0, 1, 2, 3]] }
}

test "a room isn't in doubt if it's partly lit, or its size has been found" {
  middle: List<Mark> = [wall(2, 4), wall(3, 5)]
  expect judge_rooms(marked(tower("AA AA BB CC", ["## ## .. ##"]), middle))
    == Rooms { doubtful: [[0, 1, 2, 3]] }
  linked = middle + [link(4, 5), link(4, 6), link(6, 7)]
  expect judge_rooms(marked(tower("AA BB CC CC", ["## ## .. .."]), linked)) == Rooms {}
}

test "a whole room is one apartment in every plan that fits the list, whatever the lights" (
  seed: u32,
) {
  var rng = random.new(seed)
  puzzle = random_tower(edit rng)
  marks = random_progress(puzzle, edit rng).filter(it => it is :seam(_, _))
  whole = judge_rooms(marked(puzzle, marks)).whole
  for plan in all_answers(Clues { ..puzzle.clues, views: [] }) {
    if not marks.all(it => is_true_of(plan, it)) { continue }
    for room in whole { expect plan.apartments.has(room.sorted()) }
  }
}
