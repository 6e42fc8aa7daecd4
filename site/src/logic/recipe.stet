// The settings that make each street's towers as hard as they are. A change here moves towers.
import ../rules/address { Street }
import ./solver { Patience }

// Without `trials`, ordinary steps have to solve the tower.
pub data Recipe { largest: Int, mist_percent: Int, patience: Patience, trials: Trials? = none }

pub data Trials {
  fewest: Int,
  most_hints_each: Int,

  // How many mists to try on one floor plan, before giving it up.
  mists_for_each_plan: Int,

  // How many gaps and lights ordinary steps may leave undecided. With fewer, a tower seldom needs
  // enough trials, and with more, it's slow to build.
  fewest_undecided: Int,
  most_undecided: Int,
}

pub table recipe_for(street: Street) -> Recipe {
  :lantern  => Recipe { largest: 4, mist_percent: 25, patience: 1 }
  :vesper   => Recipe { largest: 5, mist_percent: 42, patience: 2 }
  :gloaming => Recipe { largest: 5, mist_percent: 52, patience: 3 }
  :nocturne => Recipe { largest: 6, mist_percent: 58, patience: 4 }
  :owl      => Recipe { largest: 5, mist_percent: 52, patience: 4, trials: a_few_short_trials }
}

const a_few_short_trials = Trials {
  fewest: 3,
  most_hints_each: 8,
  mists_for_each_plan: 6,
  fewest_undecided: 24,
  most_undecided: 48,
}
