import random
import ./puzzle { Light, Puzzle }
import ./samples {
  careless_marks, first_tower, link_between, marked, random_progress, random_tower, tower,
  true_walls, wall, walls_around,
}

fn room_lights_after(puzzle: Puzzle, marks: [Mark]) -> List<Mark> {
  Lighting(marked(puzzle, marks)).room_lights()
}

test "a green room takes its lights from a window that's in plain view or marked" {
  expect room_lights_after(first_tower(), walls_around(:floor_1))
    == [Mark.light(1, 15, :lit), Mark.light(2, 12, :lit), Mark.light(2, 13, :lit)]

  misted = tower("AA BB", ["dd ##"])
  expect room_lights_after(misted, [wall(0, 2), wall(1, 3)]).is_empty()
  expect room_lights_after(misted, [wall(0, 2), wall(1, 3), :light(0, 1, :dark)])
    == [Mark.light(0, 0, :dark)]
}

test "a light that's marked, or shared by a link, isn't a room light" {
  expect room_lights_after(
    first_tower(),
    walls_around(:floor_1) + [link_between("1B", "1C"), :light(1, 15, :lit)],
  ) == [Mark.light(2, 12, :lit)]
}

test "a room whose lights disagree at one hour fills in none" {
  expect room_lights_after(first_tower(), walls_around(:floor_1) + [Mark.light(1, 15, :dark)])
    .is_empty()
}

test "of two rooms that could be the list's only one of their size, just the green one fills in" {
  puzzle = tower("AABBBB", ["#L#L##"])
  expect room_lights_after(puzzle, [wall(1, 2), wall(3, 4)]) == [Mark.light(0, 1, :lit)]
}

// Some apartments are walled in, and a few marks are wrong.
fn random_marks(puzzle: Puzzle, edit rng: random.Rng) -> List<Mark> {
  marks = random_progress(puzzle, edit rng) + careless_marks(puzzle, 0.1, 0.5, edit rng)
  marked(puzzle, marks).marks()
}

// A plain model, in which a window shows its own light, or else a known one from its green room.
fn expected_light(linked: Board, hour: Int, window: Int) -> Light {
  lights = linked.lights[hour]
  if lights[window] != :unknown { return lights[window] }
  for listing in listings(linked) {
    room = listing.room else continue
    if room.has(window) and room.first_where(it => lights[it] != :unknown) is some(known) {
      return lights[known]
    }
  }

  :unknown
}

test "each window shows its own light, or else its green room's, and no room changes color" (
  seed: u32,
) {
  var rng = random.new(seed)
  puzzle = random_tower(edit rng)
  board = marked(puzzle, random_marks(puzzle, edit rng))
  (lighting, linked) = (Lighting(board), with_shared_lights(board))
  for hour, lights in lighting.shown.lights {
    for window, light in lights { expect light == expected_light(linked, hour, window) }
  }

  expect listings(lighting.shown) == listings(linked)
}

test "the same marks show the same room lights, whatever came before them" (seed: u32) {
  var rng = random.new(seed)
  puzzle = random_tower(edit rng)
  var marks = random_marks(puzzle, edit rng)
  expected = room_lights_after(puzzle, marks)
  rng.shuffle(edit marks)
  detour = random_marks(puzzle, edit rng)
  expect room_lights_after(puzzle, detour + detour.map(it => it.erased()) + marks) == expected
}

test "the right walls win exactly when each apartment has a known window at each hour" (seed: u32) {
  var rng = random.new(seed)
  puzzle = random_tower(edit rng)
  board = marked(puzzle, random_progress(puzzle, edit rng) + true_walls(puzzle))
  is_enough = puzzle.answer.apartments.all(
    home => board.lights.all(lights => home.any(it => lights[it] != :unknown))
  )

  expect is_solved(Lighting(board).shown) == is_enough
}
