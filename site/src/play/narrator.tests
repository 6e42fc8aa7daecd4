import random
import ../logic/brute_force { all_answers, is_forced_by_total, is_true_of }
import ../logic/compare { compare }
import ../logic/generator
import ../logic/hints { hint_for }
import ../rules/address { Address, Street }
import ../rules/grid { Grid }
import ../rules/lighting { Lighting }
import ../rules/puzzle { Answer, Puzzle }
import ../rules/review { first_problem, is_solved }
import ../rules/samples {
  first_tower, link, link_between, marked, random_progress, random_tower, tower, true_walls, wall,
  walls_around,
}
import ../rules/sharing { with_shared_lights }

fn advice_for(puzzle: Puzzle, board: Board) -> Advice? {
  Narrator { board: with_shared_lights(board), hours: Hour.all }.hint(try hint_for(puzzle, board))
}

fn hint_text(plan: Str, views: [Str], marks: [Mark]) -> Text {
  puzzle = tower(plan, views)
  advice_for(puzzle, marked(puzzle, marks))?.text else "no hint"
}

// What someone is told who starts from these marks, and takes hints until there are no more.
fn all_advice(puzzle: Puzzle, marks: [Mark]) -> List<Advice> {
  var board = marked(puzzle, marks), given = List<Advice>()
  while advice_for(puzzle, board) is some(advice) {
    board.mark_all(advice.marks)
    given.push(advice)
  }

  given
}

// What the hints say at an address, from an empty board.
fn by_hints_alone(address: Address) -> List<Text> {
  all_advice(generator.build(address), []).map(it => it.text)
}

fn warning(puzzle: Puzzle, marks: [Mark]) -> Text {
  board = with_shared_lights(marked(puzzle, marks))
  problem = first_problem(board) else return "no warning"
  Narrator { board, hours: Hour.all }.problem(problem).text
}

// The wall below a floor of four windows, counting from 0 at the top.
fn wall_below(floor: Int) -> List<Mark> {
  List.filled_by(4, column => wall(4 * floor + column, 4 * floor + column + 4))
}

test "hints about lights name the hour and the windows" {
  expect hint_text("AB", ["##", ".#"], [])
    == "At 8 pm, 1B is lit and 1A is dark, so a wall runs between them."
  expect hint_text("AA", ["#L"], [wall(0, 1)]) == "There's no wall between 1A and 1B."
  expect hint_text("AB", ["#."], [link(0, 1)])
    == "At 6 pm, 1A is lit and 1B is dark, so they can't be linked."
  expect hint_text("ABB", ["#dd"], [])
    == "At 6 pm, floor 1 has 1 lit window. That leaves 1B and 1C dark."
  expect hint_text("AAB", ["LLd"], [link(0, 1)])
    == "At 6 pm, floor 1 has 2 lit windows. Only 1 more can be dark, and 1A and 1B switch together, so they're lit."
}

test "a hint that links windows argues from the list" {
  expect hint_text("AABB", ["####"], [])
    == "There's no apartment of 1 left on the list, so the one with 1A is larger. It has only one way to grow, into 1B."
  expect hint_text("AA BB", ["## ##", ".. .."], []) == "no hint"
}

test "hints name the room that they fill, and the window that an apartment grows into" {
  texts = by_hints_alone(Address {})
  expect texts[7].ends_with("Part of the room with 4D is dark at 8 pm, so all of it is.")
  expect texts[20].ends_with("so the one with 3A is larger. It has only one way to grow, into 2A.")
}

test "an apartment can grow into a window that comes before it" {
  expect hint_text("AAB AAB", ["### ###"], [wall(4, 5)])
    .ends_with("so the one with 1C is larger. It has only one way to grow, into 2C.")
}

test "a hint that shows one shape names its windows" {
  expect by_hints_alone(Address {})[24]
    .contains("the only apartment that 3A can be in is 3A and 2A.")
  expect by_hints_alone(Address { street: :gloaming })[64]
    .contains("an apartment of 5, and the only place where one fits is 3C, 3D, 3E, 2D and 2E.")
}

test "a hint that shows several shapes names each, and the walls and links that they agree on" {
  expect by_hints_alone(Address { street: :gloaming, number: 1497 })[37].ends_with(
    "It's either 6A, 6B, 5B and 5C; or 6A, 6B, 5B, 5C and 5D. They agree on walls between 6A and 5A, between 5B and 4B and between 5C and 4C, and on links between 6A and 6B, between 6B and 5B and between 5B and 5C."
  )
}

// The rest of the sentence that has these words.
fn words_after(text: Str, opening: Str) -> Text? {
  (try text.cut_text(opening).1).cut('.').0.text()
}

fn windows_named(grid: Grid, text: Str) -> List<Int> {
  var windows = List<Int>()
  for word in text.words() {
    if word.size < 2 or not word[0].is_digit() or word[1] is not 'A'..='F' { continue }
    windows.push((grid.floors - Int(word[0] - '0')) * grid.columns + Int(word[1] - 'A'))
  }

  windows
}

fn shapes_named(grid: Grid, text: Str) -> List<List<Int>> {
  openings = ["It's either ", " can be in is ", " one fits is ", "One of them is "]
  listed = openings.filter_map(it => words_after(text, it)).first() else return []
  listed.split(';').list().map(it => windows_named(grid, it))
}

fn seams_named(grid: Grid, text: Str) -> List<Mark> {
  listed = words_after(text, "They agree on ") else return []
  var marks = List<Mark>()
  for phrase in listed.split_text(", and on ") {
    for pair in windows_named(grid, phrase).chunks(2) {
      marks.push(
        if phrase.contains("wall") { wall(pair[0], pair[1]) } else { link(pair[0], pair[1]) }
      )
    }
  }

  marks
}

// Someone who only hears the words can rebuild what the canvas shows.
fn expect_words_to_match(puzzle: Puzzle, marks: [Mark]) {
  grid = puzzle.clues.grid
  for advice in all_advice(puzzle, marks) {
    expect shapes_named(grid, advice.text) == advice.shapes.map(it => it.sorted())
    if advice.shapes.size > 1 {
      expect Set.of(seams_named(grid, advice.text)) == Set.of(advice.marks)
    }

    if words_after(advice.text, "to grow, into ") is some(name) {
      [grown] = windows_named(grid, name) else panic("it should name one window")
      expect not advice.windows.has(grown)
      expect advice.windows.any(it => advice.marks == [link(it, grown)])
    }
  }
}

test "a hint's words give exactly the shapes that it shows, on any small tower" (seed: u32) {
  var rng = random.new(seed)
  puzzle = random_tower(edit rng)
  expect_words_to_match(puzzle, random_progress(puzzle, edit rng))
}

test "a hint's words give exactly the shapes that it shows, on every street" {
  set_time_limit(120s)
  address = Address { street: each(Street.all), number: each(1, 8, 70, 1228) }
  expect_words_to_match(generator.build(address), [])
}

test "a warning about linked windows names their group" {
  expect warning(first_tower(), [link_between("4C", "4D")])
    == "The linked group with 4C can't be one apartment. At 10 pm, only part of it would be lit."

  alike = tower("AA BB CC", ["## ## ##"])
  expect warning(alike, [link(1, 3), link(3, 5)])
    == "The linked group with 3B can't be one apartment. It would span more than two floors."
  expect warning(alike, [link(2, 3), link(3, 5)])
    == "The list has no apartment of 3 to spare for the linked group with 2A."
}

test "a warning about a walled room names the room" {
  expect warning(
    tower("AAAA BBCC", ["#### ##.."]),
    [wall(0, 1), wall(1, 2)] + wall_below(0)[..2].list(),
  ) == "The list has no apartment of 1 to spare for the room with 2A."
  expect warning(tower("AABBB", ["##..."]), [wall(2, 3)])
    == "The room with 1A can't be one apartment. At 6 pm, only part of it would be lit."
  expect warning(tower("AA AA BB", ["## ## ##"]), [wall(0, 1), wall(2, 3), wall(4, 5)])
    == "The room with 3A can't be one apartment. It would span more than two floors."
}

test "a hint from the list warns of a room that has been ticked off too soon" {
  expect hint_text("AABB CCCC", ["#### ...."], wall_below(0))
    .ends_with("(This doesn't count the rooms at 2A and 1A as found yet.)")
}

test "a hint says the same of a tick that only happens to be right" {
  expect hint_text("AAAA BBCC DDEE", ["#### .... ...."], wall_below(0))
    .ends_with("(This doesn't count the 4 at 3A as found yet.)")
}

test "a step that rests on an unlinked room says why that's one apartment" {
  expect hint_text("AAB", ["LLd"], [wall(1, 2)])
    == "There are 2 rooms and 2 sizes on the list, so each room is one apartment. At 6 pm, floor 1 has 2 lit windows. Only 1 more can be dark, and 1A and 1B switch together, so they're lit."

  step = "There's no apartment of 2 left on the list, so the one with 2C and 2D is larger. It has only one way to grow, into 1D."
  marks: List<Mark> = [wall(1, 2), wall(0, 4), wall(1, 5), wall(2, 6), link(2, 3)]
  expect hint_text("AABB CCCB", ["#### ####"], marks + [link(0, 1)]) == step
  expect hint_text("AABB CCCB", ["#### ####"], marks)
    == "No smaller sizes left on the list add up to 2, so a room of that size is one apartment. {step}"
}

test "a step about the only place for a size also says why an unlinked room counts as found" {
  marks: List<Mark> = [wall(0, 1), link(0, 2), wall(3, 5), wall(4, 5), wall(6, 7)]
  expect hint_text("AB AA CD CD", ["## ## #. #."], marks)
    == "No smaller sizes left on the list add up to 2, so a room of that size is one apartment. The list still needs an apartment of 3, and the only place where one fits is 4A, 3A and 3B."
}

test "a walled floor whose lights match isn't called one apartment" {
  expect all_advice(first_tower(), walls_around(:floor_1))[0].text
    == "At 8 pm, 3A is lit and 4A is dark, so a wall runs between them."
}

test "a room that the list can't split is one apartment, and the hint says why" {
  advice = all_advice(first_tower(), walls_around(:pair_at_4d))
  expect advice.filter(it => Gap.between(3, 7).is_inside(it.windows)).map(it => it.text) == [
    "No smaller sizes left on the list add up to 2, so a room of that size is one apartment. Part of the room with 4D is dark at 8 pm, so all of it is.",
  ]
}

test "the reason for a large room includes the small rooms that it rests on" {
  walls = wall_below(0) + [wall(5, 6), wall(4, 8), wall(5, 9)]
  expect hint_text("AAAA BBCC DDDD", ["###L .... ...."], walls)
    == "No smaller sizes left on the list add up to 2 or 4, so a room of that size is one apartment. Part of the room with 3A is lit at 6 pm, so all of it is."
}

test "a hint about room lights names the rooms that have any, and an hour if there's only one" {
  reason = "There are 3 rooms and 3 sizes on the list, so each room is one apartment."
  (views, words, hour, windows) = each(
    (["#L.d##", "..####"], "the 2 lights filled in by the rooms with 1A and 1C", some(0), 4),
    (["#L..##", "d.LL##"], "the 2 lights filled in by the room with 1A", none, 2),
  )

  puzzle = tower("AABBCC", views)
  advice = all_advice(puzzle, true_walls(puzzle))[0]
  expect advice.text == "{reason} That settles {words}."
  expect advice.hour == hour and advice.windows == List.filled_by(windows, it => Int(it))
}

test "once every wall is drawn, hints mark only lights, and argue from a total or the list" {
  walls = true_walls(first_tower())
  advice = all_advice(first_tower(), walls)
  marks = advice.flat_map(it => it.marks)
  expect marks.all(it => it is :light(_, _, _)) and is_solved(marked(first_tower(), walls + marks))

  reason = "There are 5 rooms and 5 sizes on the list, so each room is one apartment."
  expect advice.all(it => it.floor is not none or it.text.starts_with(reason))
}

test "a hint about the mist doesn't give away which floor is one apartment" {
  expect hint_text(each("AAAA BBCC", "AABB CCCC"), ["##LL ...."], wall_below(0))
    == "At 6 pm, floor 2 has 4 lit windows. It can only reach that with 2C and 2D lit."
}

test "hints stop short of choosing between two floors that could each be the 4" {
  upstairs = all_advice(tower("AAAA BBCC", ["#### ...."]), wall_below(0))
  expect upstairs == all_advice(tower("AABB CCCC", ["#### ...."]), wall_below(0))
  expect upstairs.flat_map(it => it.marks) == [link(0, 1), link(2, 3), link(4, 5), link(6, 7)]
}

test "hints are the same, and true, for every answer that the marks allow" (seed: u32) {
  var rng = random.new(seed)
  puzzle = random_tower(edit rng)
  marks = random_progress(puzzle, edit rng)
  advice = all_advice(puzzle, marks)
  for answer in all_answers(puzzle.clues) {
    if not marks.all(it => is_true_of(answer, it)) { continue }
    apartments = answer.apartments.map(it => puzzle.clues.grid.in_walking_order(it))
    rival = Puzzle.of(puzzle.clues, Answer { ..answer, apartments }) else panic("not an answer")
    expect all_advice(rival, marks) == advice
    expect advice.flat_map(it => it.marks).all(it => is_true_of(answer, it))
  }
}

test "a hint that goes beyond the lights, totals and links argues from the list" (seed: u32) {
  var rng = random.new(seed)
  puzzle = random_tower(edit rng)
  var board = marked(puzzle, random_progress(puzzle, edit rng))
  while advice_for(puzzle, board) is some(advice) {
    needs_list = advice.marks.any(mark => match mark {
      :light(hour, window, light) => not is_forced_by_total(board, hour, window, light)
      :seam(_, seam) => seam == :link or advice.hour is none
    })

    if needs_list { expect advice.text.contains(" list") }
    board.mark_all(advice.marks)
  }
}

fn comparison(board: Board, a: Int, b: Int) -> Text {
  lighting = Lighting(board)
  Narrator { board: lighting.linked, hours: Hour.all }.comparison(
    a,
    b,
    compare(lighting, a, b),
  ).text
}

test "a comparison says when it rests on the player's own marks" {
  board = marked(tower("AA", ["#L"]), [:light(0, 1, :dark)])
  expect comparison(board, 0, 1).ends_with("if your marks are right.")
}

test "a comparison uses a room light only if no other hour will do, and then says so" {
  walls = [wall(0, 2), wall(1, 3)]
  board = marked(tower("AA BB", ["#L ..", "d. #L"]), walls)
  expect comparison(board, 1, 3)
    == "At 6 pm, 2B is lit and 1B is dark, so they're in different apartments, if your marks are right and each green room is one apartment."
  expect comparison(board, 1, 2)
    == "At 8 pm, 1A is lit and 2B is dark, so they're in different apartments."
  expect comparison(board, 0, 1).starts_with("So far, no hour separates 2A and 2B.")
}
