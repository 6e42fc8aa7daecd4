// The answers that a board still allows. Only claims use this. A deduction is sound if it's true of
// every one of them, and so can't rest on the hidden answer or on a guess.
import ./board { Board, Mark }
import ./grid { Gap }
import ./puzzle { Answer, Clues, Light, is_connected, obeys_rules, switches_together }
import ./regions { are_all_apart, has_all_ways_out, is_reached_in_order, is_region }

pub spec fn agrees(answer: Answer, mark: Mark) -> Bool {
  match mark {
    :seam(gap, :wall) => not answer.are_together(gap.first, gap.second)
    :seam(gap, :link) => answer.are_together(gap.first, gap.second)
    :seam(_, :blank) => true
    :light(hour, window, light) =>
      0 <= hour < answer.lights.size and answer.lights[hour].get(window) == light
  }
}

// The answer obeys the rules, and has every light, wall and link that the board shows.
pub spec fn allows(board: Board, answer: Answer) -> Bool {
  has_its_lights(board, answer)
    and (every gap: Gap {
      if board.clues.grid.has_gap(gap) { agrees(answer, :seam(gap, board.seam(gap))) }
    })
}

pub spec fn is_impossible(board: Board) -> Bool {
  every answer: Answer { not allows(board, answer) }
}

pub spec fn has_its_lights(board: Board, answer: Answer) -> Bool {
  obeys_rules(board.clues, answer)
    and (every hour, shown in board.lights { fills_in(shown, answer.lights[hour]) })
}

pub spec fn fills_in(shown: [Light], full: [Light]) -> Bool {
  shown.size == full.size
    and (every window, light in full {
      light != :unknown and (shown[window] == :unknown or shown[window] == light)
    })
}

// The same windows, in any order.
pub spec fn is_same(one: [Int], other: [Int]) -> Bool {
  one.size == other.size
    and (every window in one { other.has(window) })
    and (every window in other { one.has(window) })
}

pub spec fn is_among(windows: [Int], shapes: [List<Int>]) -> Bool {
  any shape in shapes { is_same(shape, windows) }
}

// The same walls and lights, however the apartments are listed.
pub spec fn is_same_answer(one: Answer, other: Answer) -> Bool {
  one.lights == other.lights
    and (every a: Int {
      every b: Int { one.are_together(a, b) == other.are_together(a, b) }
    })
}

pub spec fn home_of(answer: Answer, window: Int) -> [Int] {
  answer.apartments.first_where(it => it.has(window)) else []
}

pub spec fn is_all_right(board: Board, answer: Answer) -> Bool {
  every mark: Mark {
    if board.shows(mark) { agrees(answer, mark) }
  }
}

// Only a wrong mark rules an answer out.
pub proof fn is_allowed_by_right_marks(board: Board, answer: Answer) {
  require obeys_rules(board.clues, answer)
  claim allows(board, answer) == is_all_right(board, answer)

  if is_all_right(board, answer) {
    prove every hour, shown in board.lights {
      every window, light in shown {
        if board.shows(:light(hour, window, light)) { agrees(answer, :light(hour, window, light)) }
      }
    }
  }
}

// What the rules say about the floor plan, in the form that proofs use.
pub proof fn apartments_tile(clues: Clues, answer: Answer) {
  require obeys_rules(clues, answer)
  claim are_all_apart(answer.apartments)
  claim every window in 0..clues.grid.size() {
    any it in answer.apartments { it.has(window) }
  }

  claim every apartment in answer.apartments { apartment.all_distinct(it => it) }
  claim every apartment in answer.apartments {
    every window in apartment { clues.grid.has(window) }
  }

  prove every i, one in answer.apartments {
    every j, other in answer.apartments {
      every window in one {
        if i != j { not other.has(window) }
      }
    }
  } by {
    one_home(answer.apartments, i, j, window)
  }
}

proof fn one_home(apartments: [List<Int>], i: Int, j: Int, window: Int) {
  require 0 <= i < apartments.size and 0 <= j < apartments.size and i != j
  claim if apartments[i].has(window) and apartments[j].has(window) {
    apartments.count(it => it.has(window)) >= 2
  }
}

// Links never lead out of an apartment.
pub proof fn group_is_inside(board: Board, answer: Answer, group: [Int], apartment: [Int]) {
  require allows(board, answer) and answer.apartments.has(apartment)
  require is_reached_in_order(board, :group, group)
  claim every window in group { apartment.has(window) == apartment.has(group[0]) }

  apartments_tile(board.clues, answer)
  regions.is_all_in_or_all_out(board, :group, group, apartment)
}

pub proof fn group_switches_together(board: Board, answer: Answer, group: [Int]) {
  require allows(board, answer) and is_region(board, :group, group)
  claim every lights in answer.lights { switches_together(group, lights) }

  apartments_tile(board.clues, answer)
  group_is_inside(board, answer, group, home_of(answer, group[0]))
}

// An apartment never reaches past the walls around a room.
pub proof fn apartment_is_inside(board: Board, answer: Answer, apartment: [Int], room: [Int]) {
  require allows(board, answer) and answer.apartments.has(apartment)
  require every window in room { has_all_ways_out(board, :room, room, window) }
  claim every window in apartment { room.has(window) == room.has(apartment[0]) }

  prove is_connected(board.clues.grid, apartment)

  regions.is_all_in_or_all_out(board, :room, apartment, room)
}
