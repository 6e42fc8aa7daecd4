// The marks that a player, or the solver, has made on a tower.
import json { Json }
import ./answers { agrees, allows }
import ./grid { Gap, Grid }
import ./puzzle { Answer, Clues, Light }

// What's marked in a gap. A link is a note that two windows share an apartment.
pub type Seam = blank | wall | link
Seam is Json

pub type Mark = seam(gap: Gap, seam: Seam) | light(hour: Int, window: Int, light: Light)
Mark is Json

// What rubs this mark out. Two marks are in the same place if that's the same for both.
pub fn Mark.erased(self) -> Mark {
  match self {
    :seam(gap, _) => :seam(gap, :blank)
    :light(hour, window, _) => :light(hour, window, :unknown)
  }
}

// Dark for lit, a link for a wall, and the reverse.
pub fn Mark.opposite(self) -> Mark {
  match self {
    :seam(gap, :wall) => :seam(gap, :link)
    :seam(gap, :link) => :seam(gap, :wall)
    :light(hour, window, :lit) => :light(hour, window, :dark)
    :light(hour, window, :dark) => :light(hour, window, :lit)
    else => self
  }
}

pub type Board {
  pub readonly clues: Clues,
  pub readonly lights: List<List<Light>>,

  // Each window has a slot for the gap to its right, and then one for the gap below it.
  seams: List<Seam>,
}
  claim @seams.size == 2 * @clues.grid.size()
  claim every slot, seam in @seams {
    seam == :blank or @clues.grid.has_gap(gap_in(@clues.grid, slot))
  }
  claim @lights.size == @clues.views.size
  claim every lights in @lights { lights.size == @clues.grid.size() }

  // A window that's in plain view always shows what was seen there.
  claim every hour, view in @clues.views {
    every window, seen in view.seen { seen == :unknown or @lights[hour][window] == seen }
  }

pub fn Board.new(take clues: Clues) -> Board {
  claim identical(result.clues, old clues)
  claim every mark: Mark { not result.shows(mark) }

  seams = List.filled(2 * clues.grid.size(), Seam.blank)
  lights = clues.views.map(view => view.seen)
  Board { clues, lights, seams }
}

fn slot_of(gap: Gap) -> Int {
  2 * gap.first + (if gap.second == gap.first + 1 { 0 } else { 1 })
}

spec fn gap_in(grid: Grid, slot: Int) -> Gap {
  Gap { first: slot / 2, second: slot / 2 + (if slot % 2 == 0 { 1 } else { grid.columns }) }
}

pub fn Board.hours(self) -> Int { @lights.size }

// There's always a wall between windows that aren't neighbors.
pub fn Board.seam(self, gap: Gap) -> Seam {
  if @clues.grid.has_gap(gap) { @seams[slot_of(gap)] } else { :wall }
}

pub fn Board.is_in_mist(self, hour: Int, window: Int) -> Bool {
  view = @clues.views.get(hour) else return false
  view.seen.get(window) == Light.unknown
}

// The wall, link or light is there, and somebody marked it. What's in plain view isn't a mark.
pub spec fn Board.shows(self, mark: Mark) -> Bool {
  match mark {
    :seam(gap, seam) => @clues.grid.has_gap(gap) and seam != :blank and @seam(gap) == seam
    :light(hour, window, light) =>
      @is_in_mist(hour, window) and light != :unknown and @lights[hour][window] == light
  }
}

// A board remembers nothing but its clues and its marks.
pub proof fn is_decided_by_marks(one: Board, other: Board) {
  require identical(one.clues, other.clues)
  require every mark: Mark { one.shows(mark) == other.shows(mark) }
  claim identical(one, other)

  prove every slot, seam in one.seams { seam == other.seams[slot] } by {
    spec gap = gap_in(one.clues.grid, slot)
    prove slot_of(gap) == slot
    prove one.shows(:seam(gap, seam)) == other.shows(:seam(gap, seam))
    prove one.shows(:seam(gap, other.seams[slot])) == other.shows(:seam(gap, other.seams[slot]))
  }

  prove every hour, lights in one.lights { lights == other.lights[hour] } by {
    prove every window, light in lights { light == other.lights[hour][window] } by {
      spec theirs = Mark.light(hour, window, other.lights[hour][window])
      prove one.shows(:light(hour, window, light)) == other.shows(:light(hour, window, light))
      prove one.shows(theirs) == other.shows(theirs)
    }
  }
}

// A mark that's off the tower, or on a window in plain view, changes nothing.
pub fn Board.mark(edit self, mark: Mark) {
  claim identical(@clues, old @clues)

  // The mark is made, and nothing else changes.
  claim every gap: Gap {
    @seam(gap) == match mark {
      :seam(marked, seam) if marked == gap and @clues.grid.has_gap(gap) => seam
      else => (old self).seam(gap)
    }
  }

  claim every hour in 0..@lights.size {
    every window in 0..@clues.grid.size() {
      @lights[hour][window] == match mark {
        :light(at, marked, light)
          if at == hour and marked == window and @is_in_mist(hour, window) => light
        else => (old @lights)[hour][window]
      }
    }
  }

  // A right mark never rules an answer out.
  claim every answer: Answer {
    if allows(old self, answer) and agrees(answer, mark) { allows(self, answer) }
  }

  match mark {
    :seam(gap, seam) => if @clues.grid.has_gap(gap) { @seams[slot_of(gap)] = seam }
    :light(hour, window, light) => if @is_in_mist(hour, window) { @lights[hour][window] = light }
  }
}

pub fn Board.mark_all(edit self, marks: [Mark]) {
  claim identical(@clues, old @clues)
  claim every answer: Answer {
    if allows(old self, answer) and (every mark in marks { agrees(answer, mark) }) {
      allows(self, answer)
    }
  }

  // Marks that don't contradict each other are all made, and no others.
  claim every source: Board {
    if is_part_of(old self, marks, source) {
      every mark: Mark { @shows(mark) == ((old self).shows(mark) or marks.has(mark)) }
    }
  }

  for at, mark in marks {
    invariant every source: Board {
      if is_part_of(old self, marks, source) {
        every it: Mark { @shows(it) == ((old self).shows(it) or marks[..at].has(it)) }
      }
    }

    @mark(mark)
  }
}

pub spec fn is_part_of(board: Board, marks: [Mark], source: Board) -> Bool {
  identical(board.clues, source.clues)
    and (every mark: Mark {
      if board.shows(mark) or marks.has(mark) { source.shows(mark) }
    })
}

// The marks that would turn a new board into this one.
pub fn Board.marks(self) -> List<Mark> {
  claim every mark: Mark { result.has(mark) == @shows(mark) }

  var marks = List<Mark>()
  gaps = @clues.grid.gaps()
  for at, gap in gaps {
    invariant every mark: Mark {
      marks.has(mark) == (@shows(mark) and mark is :seam(it, _) and gaps[..at].has(it))
    }

    if @seam(gap) != :blank { marks.push(:seam(gap, @seam(gap))) }
  }

  for hour, lights in @lights {
    invariant every mark: Mark {
      marks.has(mark) == (@shows(mark) and comes_before(mark, hour, 0))
    }

    for window, light in lights {
      invariant every mark: Mark {
        marks.has(mark) == (@shows(mark) and comes_before(mark, hour, window))
      }

      if light != :unknown and @is_in_mist(hour, window) { marks.push(:light(hour, window, light)) }
    }
  }

  marks
}

spec fn comes_before(mark: Mark, hour: Int, window: Int) -> Bool {
  :light(its_hour, its_window, _) = mark else return true
  its_hour < hour or (its_hour == hour and its_window < window)
}
