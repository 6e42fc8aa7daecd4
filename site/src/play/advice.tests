import ../logic/hints { hint_for }
import ../rules/samples { link, marked, tower, wall }
import ../rules/sharing { with_shared_lights }

fn hint_text(plan: Str, views: [Str], marks: [Mark]) -> Text {
  puzzle = tower(plan, views)
  board = marked(puzzle, marks)
  hint = hint_for(puzzle, board) else return "no hint"
  Narrator { board: with_shared_lights(board), hours: [:six, :eight] }.hint(hint).text
}

test "hints about lights name the hour and the windows" {
  expect hint_text("AB", ["##", ".#"], [])
    == "At 8 pm, 1B is lit and 1A is dark, so a wall runs between them."
  expect hint_text("AA", ["#L"], [wall(0, 1)]) == "There's no wall between 1A and 1B."
  expect hint_text("AB", ["#."], [link(0, 1)])
    == "At 6 pm, 1A is lit and 1B is dark, so they can't be linked."
  expect hint_text("ABB", ["#dd"], [])
    == "At 6 pm, floor 1 has 1 lit window. That leaves 1B and 1C dark."
  expect hint_text("AAB", ["LLd"], [link(0, 1)])
    == "At 6 pm, floor 1 has 2 lit windows. Only 1 more can be dark, and 1A and 1B switch together, so they're lit."
}

test "a hint that links windows argues from the list" {
  expect hint_text("AABB", ["####"], [])
    == "There's no apartment of 1 left on the list, so the one with 1A is larger. It has only one way to grow."
  expect hint_text("AA BB", ["## ##", ".. .."], []) == "no hint"
}

test "a hint from the list warns of a room that has been ticked off too soon" {
  expect hint_text("AABB CCCC", ["#### ...."], [wall(0, 4), wall(1, 5), wall(2, 6), wall(3, 7)])
    .ends_with("(Don't count the 4 at 2A as found.)")
}

test "a comparison says when it rests on the player's own marks" {
  board = marked(tower("AA", ["#L"]), [:light(0, 1, :dark)])
  expect Narrator { board, hours: [:six] }.comparison(0, 1).text
    .ends_with("if your marks are right.")
}
