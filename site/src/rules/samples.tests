// Small towers for tests, written as text with a space between floors.
import random
import ./board { Board, Mark }
import ./grid { Gap, Grid }
import ./puzzle { Answer, Clues, Light, Puzzle, View }

// A plan has a letter for each apartment. In a view, # is lit and . is dark, while L and d are lit
// and dark behind the mist. Nothing here checks the rules.
pub fn sketch(plan: Str, views: [Str]) -> (Clues, Answer) {
  floors = plan.words().list()
  grid = Grid { floors: floors.size, columns: floors[0].size }
  var homes = Map<u8, List<Int>>()
  for window, letter in plan.replace(" ", "").bytes { homes.get_or_insert(letter, []).push(window) }
  apartments = homes.values().map(it => grid.in_walking_order(it))
  clues = Clues {
    grid,
    sizes: apartments.map(it => Int(it.size)).sorted(),
    views: views.map(view_of),
  }

  (
    clues,
    Answer {
      apartments,
      lights: views.map(it => lights_of(it.replace("L", "#").replace("d", "."))),
    },
  )
}

pub fn tower(plan: Str, views: [Str]) -> Puzzle {
  (clues, answer) = sketch(plan, views)
  Puzzle.of(clues, answer) else panic("the sample breaks a rule")
}

// Most tests use this one.
pub fn small_tower() -> Puzzle { tower("AAB CAB CDD", ["#L. .#d .##", "..# Ld# #LL"]) }

// The tower at 1 Lantern Lane. Apartments C and D keep the same hours.
pub fn first_tower() -> Puzzle {
  tower("AAAB CADB CDDD EEEE", [
    "#### dL.# ..dd ####",
    ".... #.Ld ###L ###L",
    "...# ...# dd.. LL##",
  ])
}

pub fn lights_of(text: Str) -> List<Light> {
  text.replace(" ", "").bytes.map(letter => match letter {
    '#' => Light.lit
    '.' => Light.dark
    else => Light.unknown
  })
}

fn view_of(text: Str) -> View {
  totals = text.words().list().map(floor => Int(floor.bytes.count(it => it is '#' | 'L')))
  View { seen: lights_of(text), totals }
}

pub fn wall(a: Int, b: Int) -> Mark { :seam(Gap.between(a, b), :wall) }

pub fn link(a: Int, b: Int) -> Mark { :seam(Gap.between(a, b), :link) }

pub fn marked(puzzle: Puzzle, marks: [Mark]) -> Board {
  var board = Board(puzzle.clues)
  board.mark_all(marks)
  board
}

pub fn true_walls(puzzle: Puzzle) -> List<Mark> {
  gaps = puzzle.clues.grid.gaps().filter(it => not puzzle.answer.are_together(it.first, it.second))
  gaps.map(gap => Mark.seam(gap, :wall))
}

const plans = [
  "AABB CCBD CEED", "ABBA AAAA CCDD", "AABC ADBC DDEE", "AAB AAB CDD CCD", "AAAB CCBB DDDE",
]

fn random_view(plan: Str, edit rng: random.Rng) -> Text {
  is_lit = List.filled_by(5, _ => rng.chance(0.5))
  var view = ""
  for letter in plan.bytes {
    if letter == ' ' {
      view.add(" ")
    } else {
      choices = if is_lit[letter - 'A'] { "#L" } else { ".d" }
      view.push(choices[rng.below(2)])
    }
  }

  view
}

// Many of these towers have several answers, which is when a guess would show.
pub fn random_tower(edit rng: random.Rng) -> Puzzle {
  plan = plans[rng.below(plans.size)]
  (early, late) = (random_view(plan, edit rng), random_view(plan, edit rng))
  tower(plan, [early, late])
}

// Marks that are all right: some apartments walled in, which leaves the others sharing rooms, and a
// few stray walls, links and lights.
pub fn random_progress(puzzle: Puzzle, edit rng: random.Rng) -> List<Mark> {
  var marks = List<Mark>(), walled = List<List<Int>>()
  for apartment in puzzle.answer.apartments {
    if rng.chance(0.5) { walled.push(apartment) }
  }

  for gap in puzzle.clues.grid.gaps() {
    if walled.any(it => it.has(gap.first) != it.has(gap.second)) or rng.chance(0.1) {
      is_link = puzzle.answer.are_together(gap.first, gap.second)
      marks.push(:seam(gap, if is_link { :link } else { :wall }))
    }
  }

  for hour, lights in puzzle.answer.lights {
    for window, light in lights {
      if rng.chance(0.1) { marks.push(:light(hour, window, light)) }
    }
  }

  marks
}
