import random
import ./samples {
  careless_marks, first_sheet, first_trial, link_between, marked, random_tower, supposing, tower,
  wall, wall_between, walls_around,
}

const lit = Mark.light(0, 5, :lit)
const dark = Mark.light(0, 5, :dark)

test "the supposition is the oldest mark that remains" {
  expect first_trial([wall_between("4C", "4D")], []).supposition() is none
  expect first_trial([], [lit, wall_between("4A", "4B"), lit]).supposition() == lit
  expect first_trial([], [lit, wall_between("4A", "4B"), lit.erased()]).trial_marks()
    == [wall_between("4A", "4B")]
  expect first_trial([], [lit, wall_between("4A", "4B"), dark]).trial_marks()
    == [wall_between("4A", "4B"), dark]
}

test "a trial takes no mark that's ordinary, off the tower or in plain view" {
  marks = [
    wall_between("4C", "4D"),
    link_between("4C", "4D"),
    wall_between("4C", "4D").erased(),
    wall_between("4D", "3A"),
    Mark.light(0, 0, :dark),
  ]
  sheet = first_trial([wall_between("4C", "4D")], marks)
  expect sheet.trial_marks().is_empty() and sheet.board().marks() == [wall_between("4C", "4D")]
  expect marks.map(it => sheet.forbids(it)) == [false, true, true, false, false]
  expect not Sheet(sheet.ordinary).forbids(link_between("4C", "4D"))
}

test "supposing again leaves the open trial as it is" {
  var sheet = first_trial([], [lit])
  sheet.suppose()
  expect sheet == first_trial([], [lit])
}

test "a trial's marks work as usual, and can all be kept or taken back" (seed: u32) {
  var rng = random.new(seed)
  puzzle = random_tower(edit rng)
  start = marked(puzzle, careless_marks(puzzle, 0.3, 0.3, edit rng))
  var sheet = Sheet(start), plain = start
  sheet.suppose()
  for _ in 0..4 {
    var marks = careless_marks(puzzle, 0.3, 0.5, edit rng)
    if rng.chance(0.3) { marks = marks.map(it => it.erased()) }
    sheet.mark_all(marks)

    // The plain board takes every mark, and then gets its ordinary ones back.
    plain.mark_all(marks + start.marks())
    expect sheet.board() == plain
  }

  var kept = copy sheet
  kept.keep()
  sheet.take_back()
  expect kept == Sheet(plain) and sheet == Sheet(start)
}

test "a light that's only shared because of the trial is tentative too" {
  expect first_trial([link_between("3A", "3B"), link_between("2A", "2B")], [lit]).tentative()
    == [Mark.light(0, 4, :lit), lit]
  expect first_trial([lit], [link_between("3A", "3B")]).tentative()
    == [link_between("3A", "3B"), Mark.light(0, 4, :lit)]
  expect first_sheet([lit]).tentative().is_empty()
}

test "a room light is tentative only if it wouldn't show without the trial" {
  (walls, dark_3d) = (walls_around(:pair_at_4d), Mark.light(1, 7, :dark))
  expect first_trial(walls[..2], walls[2..]).tentative() == [walls[2], dark_3d]
  expect first_trial(walls, [lit]).tentative() == [lit]
  expect first_trial(walls, [dark_3d]).tentative() == [dark_3d]

  // Here the room is ordinary, but its only known light isn't.
  misted = tower("AA BB", ["dd ##"])
  expect supposing(misted, [wall(0, 2), wall(1, 3)], [:light(0, 0, :dark)]).tentative()
    == [Mark.light(0, 0, :dark), Mark.light(0, 1, :dark)]
}
