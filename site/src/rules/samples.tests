// Small towers for tests, written as text with a space between floors.
import random
import ./address { Street }
import ./board { Board, Mark }
import ./grid { Gap, Grid }
import ./puzzle { Answer, Clues, Light, Puzzle, View }
import ./sheet { Sheet }

// A plan has a letter for each apartment. In a view, # is lit and . is dark, while L and d are lit
// and dark behind the mist. Nothing here checks the rules.
pub fn sketch(plan: Str, views: [Str]) -> (Clues, Answer) {
  floors = plan.words().list()
  grid = Grid { floors: floors.size, columns: floors[0].size }
  var homes = Map<u8, List<Int>>()
  for window, letter in plan.replace(" ", "").bytes { homes.get_or_insert(letter, []).push(window) }
  apartments = homes.values().map(it => grid.in_walking_order(it))
  clues = Clues {
    grid,
    sizes: apartments.map(it => Int(it.size)).sorted(),
    views: views.map(view_of),
  }

  (
    clues,
    Answer {
      apartments,
      lights: views.map(it => lights_of(it.replace("L", "#").replace("d", "."))),
    },
  )
}

pub fn tower(plan: Str, views: [Str]) -> Puzzle {
  (clues, answer) = sketch(plan, views)
  Puzzle.of(clues, answer) else panic("the sample breaks a rule")
}

// Most tests use this one.
pub fn small_tower() -> Puzzle { tower("AAB CAB CDD", ["#L. .#d .##", "..# Ld# #LL"]) }

// The tower at 1 Lantern Lane. Apartments C and D keep the same hours.
pub fn first_tower() -> Puzzle {
  tower("AAAB CADB CDDD EEEE", [
    "#### dL.# ..dd ####",
    ".... #.Ld ###L ###L",
    "...# ...# dd.. LL##",
  ])
}

// A window on Lantern Lane, by the name that the page gives it, such as "3B".
pub fn window_named(name: Str) -> Int {
  grid = Street.lantern.grid()
  List.filled_by(grid.size(), it => grid.name_of(it)).find(name) else panic("there's no {name}")
}

pub fn gap_between(a: Str, b: Str) -> Gap { Gap.between(window_named(a), window_named(b)) }

pub fn wall_between(a: Str, b: Str) -> Mark { :seam(gap_between(a, b), :wall) }

pub fn link_between(a: Str, b: Str) -> Mark { :seam(gap_between(a, b), :link) }

// The apartments of 1 Lantern Lane that tests wall in.
pub table Home | windows: Str {
  floor_1      | "1A 1B 1C 1D"
  pair_at_4d   | "4D 3D"
  pair_at_3a   | "3A 2A"
}

pub fn walls_around(home: Home) -> List<Mark> {
  inside = home.windows.words().list().map(window_named)
  edge = Street.lantern.grid().gaps().filter(it => inside.has(it.first) != inside.has(it.second))
  edge.map(gap => Mark.seam(gap, :wall))
}

pub fn lights_of(text: Str) -> List<Light> {
  text.replace(" ", "").bytes.map(letter => match letter {
    '#' => Light.lit
    '.' => Light.dark
    else => Light.unknown
  })
}

fn view_of(text: Str) -> View {
  totals = text.words().list().map(floor => Int(floor.bytes.count(it => it is '#' | 'L')))
  View { seen: lights_of(text), totals }
}

pub fn wall(a: Int, b: Int) -> Mark { :seam(Gap.between(a, b), :wall) }

pub fn link(a: Int, b: Int) -> Mark { :seam(Gap.between(a, b), :link) }

pub fn marked(puzzle: Puzzle, marks: [Mark]) -> Board {
  var board = Board(puzzle.clues)
  board.mark_all(marks)
  board
}

pub fn supposing(puzzle: Puzzle, ordinary: [Mark], trial: [Mark]) -> Sheet {
  var sheet = Sheet(marked(puzzle, ordinary))
  sheet.suppose()
  sheet.mark_all(trial)
  sheet
}

// Sheets for 1 Lantern Lane, with no trial and with one.
pub fn first_sheet(ordinary: [Mark]) -> Sheet { Sheet(marked(first_tower(), ordinary)) }

pub fn first_trial(ordinary: [Mark], trial: [Mark]) -> Sheet {
  supposing(first_tower(), ordinary, trial)
}

pub fn true_walls(puzzle: Puzzle) -> List<Mark> {
  gaps = puzzle.clues.grid.gaps().filter(it => not puzzle.answer.are_together(it.first, it.second))
  gaps.map(gap => Mark.seam(gap, :wall))
}

const plans = [
  "AABB CCBD CEED", "ABBA AAAA CCDD", "AABC ADBC DDEE", "AAB AAB CDD CCD", "AAAB CCBB DDDE",
]

// From one floor to six, but with few enough windows for the brute-force search.
const outlines = [(1, 6), (2, 3), (2, 4), (2, 5), (2, 6), (3, 3), (3, 4), (4, 2), (4, 3), (6, 2)]

// Starts with each window on its own, and knocks walls down. Unlike the generator's, these plans
// have apartments of one window, and some that are larger than any on the streets.
fn random_plan(edit rng: random.Rng) -> Text {
  (floors, columns) = outlines[rng.below(outlines.size)]
  grid = Grid { floors, columns }
  largest = 2 + rng.below(6)
  var letters = List.filled_by(grid.size(), window => 'A' + u8(window)), gaps = grid.gaps()
  rng.shuffle(edit gaps)
  for gap in gaps {
    (kept, lost) = (letters[gap.first], letters[gap.second])
    joined = letters.map(it => if it == lost { kept } else { it })
    height = joined.chunks(columns).list().count(it => it.has(kept))
    if height <= 2 and joined.count(it => it == kept) <= largest and rng.chance(0.8) {
      letters = joined
    }
  }

  letters.chunks(columns).map(it => it.utf8_lossy()).join(" ")
}

fn random_view(plan: Str, edit rng: random.Rng) -> Text {
  is_lit = List.filled_by(26, _ => rng.chance(0.5))
  mist = [0.1, 0.5, 0.5, 0.9][rng.below(4)]
  var view = ""
  for letter in plan.bytes {
    if letter == ' ' {
      view.add(" ")
    } else {
      choices = if is_lit[letter - 'A'] { "#L" } else { ".d" }
      view.push(choices[if rng.chance(mist) { 1 } else { 0 }])
    }
  }

  view
}

// Many of these towers have several answers, which is when a guess would show.
pub fn random_tower(edit rng: random.Rng) -> Puzzle {
  plan = if rng.chance(0.25) { plans[rng.below(plans.size)].text() } else { random_plan(edit rng) }
  hours = 1 + rng.below(4)
  views = List.filled_by(hours, _ => random_view(plan, edit rng))
  tower(plan, views.map(it => it[..]))
}

// Marks that are all right: some apartments walled in, which leaves the others sharing rooms, and a
// few or many stray walls, links and lights.
pub fn random_progress(puzzle: Puzzle, edit rng: random.Rng) -> List<Mark> {
  var marks = List<Mark>(), walled = List<List<Int>>()
  walled_share = [0.0, 0.5, 0.5, 0.8][rng.below(4)]
  stray_share = [0.0, 0.1, 0.1, 0.4][rng.below(4)]
  for apartment in puzzle.answer.apartments {
    if rng.chance(walled_share) { walled.push(apartment) }
  }

  for gap in puzzle.clues.grid.gaps() {
    if walled.any(it => it.has(gap.first) != it.has(gap.second)) or rng.chance(stray_share) {
      is_link = puzzle.answer.are_together(gap.first, gap.second)
      marks.push(:seam(gap, if is_link { :link } else { :wall }))
    }
  }

  for hour, lights in puzzle.answer.lights {
    for window, light in lights {
      if rng.chance(stray_share) { marks.push(:light(hour, window, light)) }
    }
  }

  marks
}

// Walls, links and lights anywhere on the tower, each of which is wrong with the given chance.
pub fn careless_marks(puzzle: Puzzle, share: F64, slips: F64, edit rng: random.Rng) -> List<Mark> {
  var marks = List<Mark>()
  for gap in puzzle.clues.grid.gaps() {
    is_link = puzzle.answer.are_together(gap.first, gap.second) != rng.chance(slips)
    if rng.chance(share) {
      marks.push(:seam(gap, if is_link { :link } else { :wall }))
    }
  }

  for hour, lights in puzzle.answer.lights {
    for window, light in lights {
      is_lit = (light == :lit) != rng.chance(slips)
      if rng.chance(share) {
        marks.push(:light(hour, window, if is_lit { :lit } else { :dark }))
      }
    }
  }

  marks
}
