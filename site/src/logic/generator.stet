// Builds the tower at an address. It proposes towers at random, and keeps one that can be finished
// without a guess, in the way that its street's recipe asks for.
import random { Rng }
import ../rules/address { Address }
import ../rules/answers { is_same_answer }
import ../rules/grid { Gap, Grid }
import ../rules/puzzle { Answer, Clues, Light, Puzzle, View, count_showing, obeys_rules, sizes_of }
import ./fiendish { roll_in_fiendish_mist }
import ./floor_plan { random_apartments }
import ./mist { is_fair, roll_in_fair_mist }
import ./recipe { recipe_for }
import ./shapes { catalog, catalog_covers, covers }

pub const most_apartments = 14

pub fn build(address: Address) -> Puzzle {
  claim result.clues.grid == address.street.grid()
  claim result.clues.views.size == address.street.hours().size

  // Nobody can keep all the rules and end up with other walls or lights than the tower's own.
  claim every answer: Answer {
    if obeys_rules(result.clues, answer) { is_same_answer(answer, result.answer) }
  }

  // Matching lights really can mislead.
  claim has_lookalikes(result.clues.grid, result.answer)

  var rng = random.new(address.seed())
  recipe = recipe_for(address.street)
  grid = address.street.grid()
  shapes = catalog(grid, recipe.largest)
  loop {
    apartments = random_apartments(grid, shapes, edit rng) else continue
    if apartments.size > most_apartments or has_too_many_pairs(apartments) { continue }
    lights = random_evening(grid, apartments, address.street.hours().size, edit rng)
    answer = Answer { apartments, lights }
    clear = clues_on_a_clear_night(grid, answer)
    if not is_interesting(grid, answer) or not is_fair(clear, shapes, recipe) { continue }

    misty = if recipe.trials is some(trials) {
      roll_in_fiendish_mist(clear, answer, shapes, recipe, trials, edit rng) else continue
    } else {
      roll_in_fair_mist(clear, shapes, recipe, edit rng)
    }

    prove every other: Answer {
      if obeys_rules(misty, other) { covers(shapes, other) }
    } by {
      catalog_covers(shapes, recipe.largest, misty, other)
    }

    return Puzzle.of(misty, answer) else panic("the generator broke a rule")
  }
}

// Apartments of two windows fit into any corner, so random plans have a lot of them. Keeping them
// to under half of the list leaves it a variety of sizes to reason from.
fn has_too_many_pairs(apartments: [List<Int>]) -> Bool {
  2 * apartments.count(it => it.size == 2) >= apartments.size
}

// Each household's evening is a bit for each hour. None is zero, so everyone is seen at home.
fn random_evening(
  grid: Grid,
  apartments: [List<Int>],
  hours: Int,
  edit rng: Rng,
) -> List<List<Light>> {
  claim result.size == hours

  var lights = List.filled(hours, List.filled(grid.size(), Light.dark))
  for apartment in apartments {
    evening = 1 + rng.below((1 << hours) - 1)
    for hour in 0..hours {
      if (evening >> hour) & 1 == 0 { continue }
      for window in apartment { lights[hour][window] = :lit }
    }
  }

  lights
}

// Some neighbors keep the very same hours, so that matching lights really can mislead. And no hour
// is nearly all lit or all dark.
fn is_interesting(grid: Grid, answer: Answer) -> Bool {
  claim if result { has_lookalikes(grid, answer) }

  walls = grid.gaps().filter(gap => not answer.are_together(gap.first, gap.second))
  unseen = walls.count(gap => answer.lights.all(it => it[gap.first] == it[gap.second]))
  lit_percents = answer.lights.map(lights => 100 * lights.count(it => it == :lit) / grid.size())
  1 <= unseen <= walls.size / 6 and lit_percents.all(it => 30 <= it <= 70)
}

// Two neighbors are in different apartments, and no hour tells them apart.
pub spec fn has_lookalikes(grid: Grid, answer: Answer) -> Bool {
  any gap: Gap {
    grid.has_gap(gap)
      and not answer.are_together(gap.first, gap.second)
      and (every lights in answer.lights { lights.get(gap.first) == lights.get(gap.second) })
  }
}

fn clues_on_a_clear_night(grid: Grid, answer: Answer) -> Clues {
  claim result.grid == grid and result.views.size == answer.lights.size
  claim is_permutation(result.sizes, sizes_of(answer.apartments))

  var views = List<View>()
  for seen in answer.lights {
    totals = List.filled_by(grid.floors, floor => count_showing(:lit, grid.windows_on(floor), seen))
    views.push(View { seen, totals })
  }

  Clues { grid, sizes: sizes_of(answer.apartments).sorted(), views }
}
