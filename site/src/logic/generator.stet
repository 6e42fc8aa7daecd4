// Builds the tower at an address. It proposes towers at random, and keeps one that the solver can
// finish without a guess. On Owl Court, that has to take trials.
import random { Rng }
import ../rules/address { Address, Street }
import ../rules/answers { allows, is_same_answer }
import ../rules/board { Board }
import ../rules/grid { Gap, Grid }
import ../rules/puzzle { Answer, Clues, Light, Puzzle, View, count_showing, obeys_rules, sizes_of }
import ../rules/review { first_problem, is_solved }
import ../rules/sharing { with_shared_lights }
import ./floor_plan { random_apartments }
import ./hints { deduce, is_wrong }
import ./shapes { catalog, catalog_covers, covers, fits, gaps_touching }
import ./solver { Patience, can_solve, exhaust }
import ./trials { soonest_refuted, suppositions }

data Recipe { largest: Int, mist_percent: Int, patience: Patience }

table recipe_for(street: Street) -> Recipe {
  :lantern  => Recipe { largest: 4, mist_percent: 25, patience: 1 }
  :vesper   => Recipe { largest: 5, mist_percent: 42, patience: 2 }
  :gloaming => Recipe { largest: 5, mist_percent: 52, patience: 3 }
  :nocturne => Recipe { largest: 6, mist_percent: 58, patience: 4 }
  :owl      => Recipe { largest: 5, mist_percent: 52, patience: 4 }
}

pub const most_apartments = 14

const fewest_trials = 3
const most_hints_in_a_trial = 8
const mists_for_each_plan = 6

// How many gaps and lights ordinary steps may leave undecided on Owl Court. With fewer, a tower
// seldom needs enough trials, and with more, it's slow to build.
const fewest_undecided = 24
const most_undecided = 48

pub fn build(address: Address) -> Puzzle {
  claim result.clues.grid == address.street.grid()
  claim result.clues.views.size == address.street.hours().size

  // Nobody can keep all the rules and end up with other walls or lights than the tower's own.
  claim every answer: Answer {
    if obeys_rules(result.clues, answer) { is_same_answer(answer, result.answer) }
  }

  // Matching lights really can mislead.
  claim has_lookalikes(result.clues.grid, result.answer)

  var rng = random.new(address.seed())
  recipe = recipe_for(address.street)
  grid = address.street.grid()
  shapes = catalog(grid, recipe.largest)
  loop {
    apartments = random_apartments(grid, shapes, edit rng) else continue
    pairs = apartments.count(it => it.size == 2)
    if apartments.size > most_apartments or 2 * pairs >= apartments.size { continue }
    lights = random_evening(grid, apartments, address.street.hours().size, edit rng)
    answer = Answer { apartments, lights }
    clear = clues_on_a_clear_night(grid, answer)
    if not is_interesting(grid, answer) or not is_fair(clear, shapes, recipe) { continue }

    misty = if address.street == :owl {
      roll_in_fiendish_mist(clear, answer, shapes, recipe, edit rng) else continue
    } else {
      roll_in_mist(clear, shapes, recipe, edit rng)
    }

    prove every other: Answer {
      if obeys_rules(misty, other) { covers(shapes, other) }
    } by {
      catalog_covers(shapes, recipe.largest, misty, other)
    }

    return Puzzle.of(misty, answer) else panic("the generator broke a rule")
  }
}

// Each household's evening is a bit for each hour. None is zero, so everyone is seen at home.
fn random_evening(
  grid: Grid,
  apartments: [List<Int>],
  hours: Int,
  edit rng: Rng,
) -> List<List<Light>> {
  claim result.size == hours

  var lights = List.filled(hours, List.filled(grid.size(), Light.dark))
  for apartment in apartments {
    evening = 1 + rng.below((1 << hours) - 1)
    for hour in 0..hours {
      if (evening >> hour) & 1 == 0 { continue }
      for window in apartment { lights[hour][window] = :lit }
    }
  }

  lights
}

// Some neighbors keep the very same hours, so that matching lights really can mislead. And no hour
// is nearly all lit or all dark.
fn is_interesting(grid: Grid, answer: Answer) -> Bool {
  claim if result { has_lookalikes(grid, answer) }

  walls = grid.gaps().filter(gap => not answer.are_together(gap.first, gap.second))
  unseen = walls.count(gap => answer.lights.all(it => it[gap.first] == it[gap.second]))
  lit_percents = answer.lights.map(lights => 100 * lights.count(it => it == :lit) / grid.size())
  1 <= unseen <= walls.size / 6 and lit_percents.all(it => 30 <= it <= 70)
}

// Two neighbors are in different apartments, and no hour tells them apart.
pub spec fn has_lookalikes(grid: Grid, answer: Answer) -> Bool {
  any gap: Gap {
    grid.has_gap(gap)
      and not answer.are_together(gap.first, gap.second)
      and (every lights in answer.lights { lights.get(gap.first) == lights.get(gap.second) })
  }
}

fn clues_on_a_clear_night(grid: Grid, answer: Answer) -> Clues {
  claim result.grid == grid and result.views.size == answer.lights.size
  claim is_permutation(result.sizes, sizes_of(answer.apartments))

  var views = List<View>()
  for seen in answer.lights {
    totals = List.filled_by(grid.floors, floor => count_showing(:lit, grid.windows_on(floor), seen))
    views.push(View { seen, totals })
  }

  Clues { grid, sizes: sizes_of(answer.apartments).sorted(), views }
}

fn is_fair(clues: Clues, shapes: [List<Int>], recipe: Recipe) -> Bool {
  claim if result { has_one_answer(clues, shapes) }

  board = Board(clues)
  prove every answer: Answer {
    if obeys_rules(clues, answer) { allows(board, answer) }
  }

  can_solve(board, shapes, recipe.patience)
}

// At most one answer can be made of these shapes.
spec fn has_one_answer(clues: Clues, shapes: [List<Int>]) -> Bool {
  every one: Answer {
    every other: Answer {
      if obeys_rules(clues, one)
          and covers(shapes, one)
          and obeys_rules(clues, other)
          and covers(shapes, other) {
        is_same_answer(one, other)
      }
    }
  }
}

// Hides short runs of windows, for as long as the tower can still be solved.
fn roll_in_mist(take clues: Clues, shapes: [List<Int>], recipe: Recipe, edit rng: Rng) -> Clues {
  proved require has_one_answer(clues, shapes)
  claim has_one_answer(result, shapes) and is_same_tower(result, old clues)

  enough = clues.grid.size() * recipe.mist_percent / 100
  for (hour, windows) in random_wisps(clues.grid, clues.views.size, edit rng) {
    if clues.views[hour].seen.count(it => it == :unknown) >= enough { continue }
    var mistier = clues
    for window in windows { mistier.views[hour].seen[window] = :unknown }
    if is_fair(mistier, shapes, recipe) { clues = mistier }
  }

  clues
}

// Tries a few mists, for one in which the hints need enough trials. Following them is slow, so
// quicker tests come first.
fn roll_in_fiendish_mist(
  clear: Clues,
  answer: Answer,
  shapes: [List<Int>],
  recipe: Recipe,
  edit rng: Rng,
) -> Clues? {
  claim if result is some(it) { has_one_answer(it, shapes) and is_same_tower(it, clear) }

  for _ in 0..mists_for_each_plan {
    misty = with_random_mist(copy clear, recipe, edit rng)
    stuck = exhaust(Board(copy misty), copy shapes, recipe.patience)
    undecided = suppositions(stuck).size / 2
    if not (fewest_undecided <= undecided <= most_undecided) { continue }
    if count_answers(stuck, shapes.filter(it => fits(stuck, it)), misty.sizes) != 1 { continue }
    if count_trials(misty, answer, copy shapes) is some(trials) and trials >= fewest_trials {
      return misty
    }
  }

  none
}

fn with_random_mist(take clues: Clues, recipe: Recipe, edit rng: Rng) -> Clues {
  claim is_same_tower(result, old clues)

  enough = clues.grid.size() * recipe.mist_percent / 100
  for (hour, windows) in random_wisps(clues.grid, clues.views.size, edit rng) {
    if clues.views[hour].seen.count(it => it == :unknown) >= enough { continue }
    for window in windows { clues.views[hour].seen[window] = :unknown }
  }

  clues
}

// A rough count, by trying each shape for the first window that's left. It stops once it's past
// one, and only saves time, since nothing that's proved rests on it.
fn count_answers(board: Board, shapes: [List<Int>], sizes: [Int]) -> Int {
  if sizes.is_empty() {
    return if can_solve(board, [], 1) { 1 } else { 2 }
  }

  first = shapes.map(it => it[0]).min() else return 0
  var count = 0
  for shape in shapes {
    if shape[0] != first or count > 1 { continue }
    at = sizes.find(shape.size) else continue
    var next = copy board
    for gap in gaps_touching(board.clues.grid, shape) {
      next.mark(:seam(gap, if gap.is_inside(shape) { :link } else { :wall }))
    }

    next = with_shared_lights(next)
    if first_problem(next) is not none { continue }
    apart = shapes.filter(other => not other.any(it => shape.has(it)))
    count += count_answers(next, apart, sizes[..at] + sizes[at + 1..])
  }

  count
}

// Takes the hints that a player would get from an empty board. It's none if they run out, or if a
// trial is too long. The answer only saves trying the marks that can't be refuted.
fn count_trials(clues: Clues, answer: Answer, take shapes: List<List<Int>>) -> Int? {
  claim if result is not none { has_one_answer(clues, old shapes) }

  var board = Board(clues), trials = 0
  loop {
    invariant every it: Answer {
      if obeys_rules(clues, it) and covers(old shapes, it) {
        allows(board, it) and covers(shapes, it)
      }
    }

    linked = with_shared_lights(copy board)
    if is_solved(linked) { return trials }
    shapes.retain(it => fits(linked, it))
    if deduce(linked, shapes) is some(hint) {
      board.mark_all(hint.marks())
    } else {
      wrong = suppositions(board).filter(it => is_wrong(answer, it))
      refuted = try soonest_refuted(board, wrong, shapes, most_hints: most_hints_in_a_trial)
      board.mark(refuted.opposite())
      trials += 1
    }
  }
}

spec fn is_same_tower(one: Clues, other: Clues) -> Bool {
  one.grid == other.grid and one.sizes == other.sizes and one.views.size == other.views.size
}

// Cuts every floor of every view into runs of up to three windows, and shuffles them.
fn random_wisps(grid: Grid, hours: Int, edit rng: Rng) -> List<(Int, List<Int>)> {
  var wisps = List<(Int, List<Int>)>()
  for hour in 0..hours {
    for floor in 0..grid.floors {
      var windows = grid.windows_on(floor)
      if rng.below(2) == 0 { windows.reverse() }
      for run in windows.chunks(2 + rng.below(2)) { wisps.push((hour, run)) }
    }
  }

  rng.shuffle(edit wisps)
  wisps
}
