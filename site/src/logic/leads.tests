import random
import ../rules/board { Board, Mark }
import ../play/narrator { Narrator }
import ../rules/address { Address, Hour, Street }
import ../rules/lighting { Lighting }
import ../rules/review { is_solved }
import ../rules/samples {
  careless_marks, first_sheet, first_tower, first_trial, link, link_between, marked,
  random_progress, random_tower, supposing, tower, wall, wall_between,
}
import ../rules/sharing { with_shared_lights }
import ./brute_force { all_answers, is_true_of }
import ./generator
import ./trials { suppositions }

// Takes ordinary steps for as long as there are any, and returns the hint after them.
fn follow_steps(puzzle: Puzzle, edit sheet: Sheet) -> Lead {
  loop {
    lead = lead_for(puzzle, sheet) else panic("a trial always has a hint")
    narrator = Narrator { board: with_shared_lights(sheet.board()), hours: copy Hour.all }
    expect (narrator.lead(lead).offer is none) == (lead == :nothing_more)
    :ordinary(hint) = lead else return lead
    before = sheet.trial_marks().size
    lead.follow(edit sheet)
    expect hint is not :mistake(_) and sheet.trial_marks().size > before
  }
}

pub data Outcome { ruled_out: Mark, hints: Int }

// Takes the offer to try a mark, if that's the hint, and then every offer until it's ruled out.
pub fn run_trial(puzzle: Puzzle, board: Board) -> Outcome? {
  var sheet = Sheet(board), hints = 0
  some(:worth_trying(mark)) = lead_for(puzzle, sheet) else return none
  Lead.worth_trying(mark).follow(edit sheet)
  while sheet.trial is not none {
    lead = lead_for(puzzle, sheet) else panic("a trial always has a hint")
    expect sheet.supposition() == mark and lead is :ordinary(_) | :broken(_, true)
    expect not is_solved(Lighting(sheet.board()).shown)
    lead.follow(edit sheet)
    hints += 1
  }

  expect sheet == Sheet(marked(puzzle, board.marks() + [mark.opposite()]))
  Outcome { ruled_out: mark, hints }
}

test "a wrong supposition is followed to a broken rule, and ruled out" {
  (wrong, right) = each(
    (Mark.light(0, 5, :dark), Mark.light(0, 5, :lit)),
    (wall_between("4A", "4B"), link_between("4A", "4B")),
    (link_between("4A", "3A"), wall_between("4A", "3A")),
  )
  var sheet = first_trial([], [wrong])
  follow_steps(first_tower(), edit sheet).follow(edit sheet)
  expect sheet == first_sheet([right])
}

test "a supposition isn't blamed for the trial's other marks" {
  var sheet = first_trial([], [wall_between("4C", "4D"), link_between("4A", "3A")])
  expect lead_for(first_tower(), sheet) is some(:broken(_, false))
  rule_out(edit sheet)
  expect sheet.trial_marks() == [wall_between("4C", "4D"), link_between("4A", "3A")]
}

test "a trial with no marks has nothing to rule out, even if the board is broken" {
  expect lead_for(first_tower(), first_trial([link_between("4A", "3A")], []))
    is some(:broken(_, false))
}

test "nothing more follows where the marks leave two answers" {
  puzzle = tower("AA BB", ["## ##"])
  expect lead_for(puzzle, supposing(puzzle, [], [])) == Lead.nothing_more
}

test "a hint about room lights also marks a window that a link lights, but only in a trial" {
  (puzzle, marks) = (tower("AAAB", ["#LL."]), [link(0, 1), wall(2, 3)].list())
  var plain = Sheet(marked(puzzle, marks)), trial = supposing(puzzle, marks, [])
  (lead_for(puzzle, plain) else panic("no hint")).follow(edit plain)
  (lead_for(puzzle, trial) else panic("no hint")).follow(edit trial)
  expect plain.ordinary.marks() == marks + [Mark.light(0, 2, :lit)]
  expect trial.trial_marks() == [Mark.light(0, 1, :lit), Mark.light(0, 2, :lit)]
}

test "a trial of right marks gets the hints that ordinary marks would, but room lights in parts" (
  seed: u32,
) {
  var rng = random.new(seed)
  puzzle = random_tower(edit rng)
  var sheet =
    supposing(puzzle, random_progress(puzzle, edit rng), random_progress(puzzle, edit rng))
  while hint_for(puzzle, sheet.board()) is some(hint) {
    some(:ordinary(given)) = lead_for(puzzle, sheet) else panic("the trial has no step")
    if hint is :room_lights(fills, lights, _) {
      expect given is :room_lights(part, _, _)
        and part == [fills[0]]
        and given.marks().has(lights[0])
    } else {
      expect given == hint
    }

    sheet.mark_all(given.marks())
  }

  expect lead_for(puzzle, sheet) == Lead.nothing_more
}

test "a mark is ruled out only if no answer has it together with the ordinary marks" (seed: u32) {
  var rng = random.new(seed)
  puzzle = random_tower(edit rng)
  answers = all_answers(puzzle.clues)
  for _ in 0..8 {
    ordinary = random_progress(puzzle, edit rng) + careless_marks(puzzle, 0.02, 0.5, edit rng)
    var tried = careless_marks(puzzle, 0.1, 0.5, edit rng)
    rng.shuffle(edit tried)
    var sheet = supposing(puzzle, ordinary, tried)
    (start, supposed) = (copy sheet.ordinary.marks(), sheet.supposition() else continue)
    lead = follow_steps(puzzle, edit sheet)
    lead.follow(edit sheet)
    if lead is :broken(_, true) {
      expect not answers.any(answer => (start + [supposed]).all(it => is_true_of(answer, it)))
      expect sheet == Sheet(marked(puzzle, start + [supposed.opposite()]))
    } else {
      expect sheet.ordinary.marks() == start and (sheet.trial is none) == (lead is :broken(_, _))
    }
  }
}

test "when ordinary steps run out, a hint names a mark that no answer has, and can rule it out" (
  seed: u32,
) {
  var rng = random.new(seed)
  for _ in 0..4 {
    puzzle = random_tower(edit rng)
    answers = all_answers(puzzle.clues)
    var sheet = Sheet(marked(puzzle, []))
    while lead_for(puzzle, sheet) is some(lead) {
      start = copy sheet.ordinary.marks()
      lead.follow(edit sheet)
      :worth_trying(mark) = lead else continue
      expect sheet.trial_marks() == [mark] and not answers.any(it => is_true_of(it, mark))
      follow_steps(puzzle, edit sheet).follow(edit sheet)
      expect sheet == Sheet(marked(puzzle, start + [mark.opposite()]))
    }
  }
}

// Supposes a mark at random, on a board that may have wrong marks of its own.
fn expect_blame_to_follow_the_hints(puzzle: Puzzle, edit rng: random.Rng) {
  ordinary = random_progress(puzzle, edit rng) + careless_marks(puzzle, 0.01, 0.5, edit rng)
  choices = suppositions(marked(puzzle, ordinary))
  if choices.is_empty() { return }
  var sheet = supposing(puzzle, ordinary, [choices[rng.below(choices.size)]])
  is_to_blame = can_rule_out(sheet)
  end = follow_steps(puzzle, edit sheet)
  expect if is_to_blame { end is :broken(_, true) } else { end == :nothing_more }
}

test "a supposition can be ruled out exactly when hints alone lead from it to a broken rule" (
  seed: u32,
) {
  var rng = random.new(seed)
  puzzle = random_tower(edit rng)
  for _ in 0..8 { expect_blame_to_follow_the_hints(puzzle, edit rng) }
}

test "the same goes for a supposition on every street" {
  set_time_limit(120s)
  address = Address { street: each(Street.all), number: each(1, 2) }
  puzzle = generator.build(address)
  var rng = random.new(address.seed())
  for _ in 0..8 { expect_blame_to_follow_the_hints(puzzle, edit rng) }
}
