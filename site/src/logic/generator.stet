// Builds the tower at an address. It proposes towers at random, and keeps one that the solver can
// finish without a guess.
import random { Rng }
import ../rules/address { Address, Street }
import ../rules/answers { allows, is_same_answer }
import ../rules/board { Board }
import ../rules/grid { Gap, Grid }
import ../rules/puzzle { Answer, Clues, Light, Puzzle, View, count_showing, obeys_rules, sizes_of }
import ./floor_plan { random_apartments }
import ./shapes { catalog, catalog_covers, covers }
import ./solver { Patience, can_solve }

data Recipe { largest: Int, mist_percent: Int, patience: Patience }

table recipe_for(street: Street) -> Recipe {
  :lantern  => Recipe { largest: 4, mist_percent: 25, patience: 1 }
  :vesper   => Recipe { largest: 5, mist_percent: 42, patience: 2 }
  :gloaming => Recipe { largest: 5, mist_percent: 52, patience: 3 }
  :nocturne => Recipe { largest: 6, mist_percent: 58, patience: 4 }
}

pub const most_apartments = 14

pub fn build(address: Address) -> Puzzle {
  claim result.clues.grid == address.street.grid()
  claim result.clues.views.size == address.street.hours().size

  // Nobody can keep all the rules and end up with other walls or lights than the tower's own.
  claim every answer: Answer {
    if obeys_rules(result.clues, answer) { is_same_answer(answer, result.answer) }
  }

  // Matching lights really can mislead.
  claim has_lookalikes(result.clues.grid, result.answer)

  var rng = random.new(address.seed())
  recipe = recipe_for(address.street)
  grid = address.street.grid()
  shapes = catalog(grid, recipe.largest)
  loop {
    apartments = random_apartments(grid, shapes, edit rng) else continue
    pairs = apartments.count(it => it.size == 2)
    if apartments.size > most_apartments or 2 * pairs >= apartments.size { continue }
    lights = random_evening(grid, apartments, address.street.hours().size, edit rng)
    answer = Answer { apartments, lights }
    clear = clues_on_a_clear_night(grid, answer)
    if not is_interesting(grid, answer) or not is_fair(clear, shapes, recipe) { continue }

    misty = roll_in_mist(clear, shapes, recipe, edit rng)
    prove every other: Answer {
      if obeys_rules(misty, other) { covers(shapes, other) }
    } by {
      catalog_covers(shapes, recipe.largest, misty, other)
    }

    return Puzzle.of(misty, answer) else panic("the generator broke a rule")
  }
}

// Each household's evening is a bit for each hour. None is zero, so everyone is seen at home.
fn random_evening(
  grid: Grid,
  apartments: [List<Int>],
  hours: Int,
  edit rng: Rng,
) -> List<List<Light>> {
  claim result.size == hours

  var lights = List.filled(hours, List.filled(grid.size(), Light.dark))
  for apartment in apartments {
    evening = 1 + rng.below((1 << hours) - 1)
    for hour in 0..hours {
      if (evening >> hour) & 1 == 0 { continue }
      for window in apartment { lights[hour][window] = :lit }
    }
  }

  lights
}

// Some neighbors keep the very same hours, so that matching lights really can mislead. And no hour
// is nearly all lit or all dark.
fn is_interesting(grid: Grid, answer: Answer) -> Bool {
  claim if result { has_lookalikes(grid, answer) }

  walls = grid.gaps().filter(gap => not answer.are_together(gap.first, gap.second))
  unseen = walls.count(gap => answer.lights.all(it => it[gap.first] == it[gap.second]))
  lit_percents = answer.lights.map(lights => 100 * lights.count(it => it == :lit) / grid.size())
  1 <= unseen <= walls.size / 6 and lit_percents.all(it => 30 <= it <= 70)
}

// Two neighbors are in different apartments, and no hour tells them apart.
pub spec fn has_lookalikes(grid: Grid, answer: Answer) -> Bool {
  any gap: Gap {
    grid.has_gap(gap)
      and not answer.are_together(gap.first, gap.second)
      and (every lights in answer.lights { lights.get(gap.first) == lights.get(gap.second) })
  }
}

fn clues_on_a_clear_night(grid: Grid, answer: Answer) -> Clues {
  claim result.grid == grid and result.views.size == answer.lights.size
  claim is_permutation(result.sizes, sizes_of(answer.apartments))

  var views = List<View>()
  for seen in answer.lights {
    totals = List.filled_by(grid.floors, floor => count_showing(:lit, grid.windows_on(floor), seen))
    views.push(View { seen, totals })
  }

  Clues { grid, sizes: sizes_of(answer.apartments).sorted(), views }
}

fn is_fair(clues: Clues, shapes: [List<Int>], recipe: Recipe) -> Bool {
  claim if result { has_one_answer(clues, shapes) }

  board = Board(clues)
  prove every answer: Answer {
    if obeys_rules(clues, answer) { allows(board, answer) }
  }

  can_solve(board, shapes, recipe.patience)
}

// At most one answer can be made of these shapes.
spec fn has_one_answer(clues: Clues, shapes: [List<Int>]) -> Bool {
  every one: Answer {
    every other: Answer {
      if obeys_rules(clues, one)
          and covers(shapes, one)
          and obeys_rules(clues, other)
          and covers(shapes, other) {
        is_same_answer(one, other)
      }
    }
  }
}

// Hides short runs of windows, for as long as the tower can still be solved.
fn roll_in_mist(take clues: Clues, shapes: [List<Int>], recipe: Recipe, edit rng: Rng) -> Clues {
  proved require has_one_answer(clues, shapes)
  claim has_one_answer(result, shapes) and is_same_tower(result, old clues)

  enough = clues.grid.size() * recipe.mist_percent / 100
  for (hour, windows) in random_wisps(clues.grid, clues.views.size, edit rng) {
    if clues.views[hour].seen.count(it => it == :unknown) >= enough { continue }
    var mistier = clues
    for window in windows { mistier.views[hour].seen[window] = :unknown }
    if is_fair(mistier, shapes, recipe) { clues = mistier }
  }

  clues
}

spec fn is_same_tower(one: Clues, other: Clues) -> Bool {
  one.grid == other.grid and one.sizes == other.sizes and one.views.size == other.views.size
}

// Cuts every floor of every view into runs of up to three windows, and shuffles them.
fn random_wisps(grid: Grid, hours: Int, edit rng: Rng) -> List<(Int, List<Int>)> {
  var wisps = List<(Int, List<Int>)>()
  for hour in 0..hours {
    for floor in 0..grid.floors {
      var windows = grid.windows_on(floor)
      if rng.below(2) == 0 { windows.reverse() }
      for run in windows.chunks(2 + rng.below(2)) { wisps.push((hour, run)) }
    }
  }

  rng.shuffle(edit wisps)
  wisps
}
