// Judges a board by the clues alone. Nothing here looks at the hidden answer.
import ./answers {
  allows, apartment_is_inside, apartments_tile, fills_in, group_is_inside, has_its_lights, home_of,
  is_among, is_impossible, is_same, is_same_answer,
}
import ./board { Board }
import ./grid { Gap }
import ./puzzle {
  Answer, Light, count_showing, is_solution, is_too_tall, obeys_rules, switches_together,
}
import ./regions { is_region }
import ./sharing { is_never_mixed, mixed_hour }

part proofs/review

pub fn drawn_answer(board: Board) -> Answer {
  claim result.lights == board.lights
  claim every room in result.apartments { is_region(board, :room, room) }
  claim regions.are_all_apart(result.apartments)
  claim every window in 0..board.clues.grid.size() { result.are_together(window, window) }

  Answer { apartments: regions.all(board, :room), lights: board.lights }
}

pub fn is_solved(board: Board) -> Bool {
  claim result == obeys_rules(board.clues, drawn_answer(board))

  // Nobody wins while a window is left in the mist.
  claim if result {
    every lights in board.lights { not lights.has(:unknown) }
  }

  // A solved board leaves room for no answer but the one that it shows.
  claim every answer: Answer {
    if result and allows(board, answer) { is_same_answer(answer, drawn_answer(board)) }
  } by {
    no_room_hides_a_wall(board, drawn_answer(board), answer)
  }

  // Nobody who has drawn an answer in full is refused the win.
  claim every answer: Answer {
    if shows_all_of(board, answer) { result }
  } by {
    full_drawing_obeys_rules(board, drawn_answer(board), answer)
  }

  is_solution(board.clues, drawn_answer(board))
}

// Every wall and light is there, no mark is wrong, and no apartment is without a window.
pub spec fn shows_all_of(board: Board, answer: Answer) -> Bool {
  allows(board, answer)
    and board.lights == answer.lights
    and (every gap: Gap {
      board.seam(gap) == :wall or answer.are_together(gap.first, gap.second)
    })
    and (every apartment in answer.apartments { apartment.size > 0 })
}

// How many of a floor's unknown windows must be lit, and how many dark, to meet its total.
pub data Shortfall { lit: Int, dark: Int }

pub fn shortfall(board: Board, hour: Int, floor: Int) -> Shortfall {
  require 0 <= hour < board.hours() and 0 <= floor < board.clues.grid.floors
  spec row = board.clues.grid.windows_on(floor)
  claim every answer: Answer {
    if has_its_lights(board, answer) {
      result.lit == turning(:lit, row, board.lights[hour], answer.lights[hour]).size
        and result.dark == turning(:dark, row, board.lights[hour], answer.lights[hour]).size
    }
  } by {
    unknowns_make_up_the_total(row, board.lights[hour], answer.lights[hour])
  }

  windows = board.clues.grid.windows_on(floor)
  lit = board.clues.views[hour].totals[floor] - count_showing(:lit, windows, board.lights[hour])
  Shortfall { lit, dark: count_showing(:unknown, windows, board.lights[hour]) - lit }
}

// The windows that are unknown on the board, and turn out to have this light.
pub spec fn turning(light: Light, windows: [Int], shown: [Light], full: [Light]) -> [Int] {
  windows.filter(it => shown.get(it) == Light.unknown and full.get(it) == light)
}

pub type Tally = open | met | broken

pub fn Shortfall.tally(self) -> Tally {
  if @lit < 0 or @dark < 0 { :broken } else if @lit + @dark == 0 { :met } else { :open }
}

// A size from the list, and the room that's been drawn for it so far.
pub data Listing { size: Int, room: List<Int>? = none }

// A room only counts if it could be an apartment. That doesn't make it the right one.
pub fn listings(board: Board) -> List<Listing> {
  claim every it in result {
    if it.room is some(room) {
      regions.all(board, :room).has(room) and is_never_mixed(board, room)
    }
  }

  claim if match_the_list(board, regions.all(board, :room)) {
    every room in regions.all(board, :room) {
      any it in result { it.room == room }
    }
  }

  var listed = board.clues.sizes.map(size => Listing { size })
  rooms = regions.all(board, :room)
  spec is_match = match_the_list(board, rooms)
  for done, room in rooms {
    invariant if is_match {
      every other in rooms[..done] {
        any it in listed { it.room == other }
      }
    }

    invariant if is_match {
      every size: Int {
        unticked(listed, size) + of_size(rooms[..done], size) == of_size(rooms, size)
      }
    }

    prove of_size(rooms[..done], room.size) < of_size(rooms, room.size)
    if shape_problem(board, room) is not none { continue }
    at = listed.find_where(it => it.size == room.size and it.room is none) else continue
    listed[at].room = room
  }

  listed
}

pub fn unknown_count(board: Board) -> Int {
  board.lights.sum(lights => lights.count(light => light == :unknown))
}

pub type Problem =
  | too_many_lit(hour: Int, floor: Int)
  | too_few_lit(hour: Int, floor: Int)
  | mixed(hour: Int, windows: List<Int>)
  | too_tall(windows: List<Int>)
  | unlisted(windows: List<Int>)
  // The rest take a closer look, and only a hint in a trial points them out.
  | divided(windows: List<Int>, wall: Gap)
  | unfillable(room: List<Int>)
  | homeless(window: Int)
  | crowded(size: Int, needed: Int, places: Int)

// A rule that the board plainly breaks.
pub fn first_problem(board: Board) -> Problem? {
  claim result is none or is_impossible(board)

  group_problem(board) else total_problem(board) else room_problem(board)
}

pub fn shape_problem(board: Board, windows: [Int]) -> Problem? {
  // No part of a real apartment has one.
  claim every answer: Answer {
    if allows(board, answer) and is_in_one_apartment(windows, answer) { result is none }
  }

  if mixed_hour(board, windows) is some(hour) { return Problem.mixed(hour, windows) }
  if is_too_tall(board.clues.grid, windows) { Problem.too_tall(windows) } else { none }
}

pub spec fn is_in_one_apartment(windows: [Int], answer: Answer) -> Bool {
  any apartment in answer.apartments {
    every window in windows { apartment.has(window) }
  }
}

fn group_problem(board: Board) -> Problem? {
  claim result is none or is_impossible(board)

  for group in regions.all(board, :group) {
    prove every answer: Answer {
      if allows(board, answer) {
        is_in_one_apartment(group, answer)
          and (any size in board.clues.sizes { size >= group.size })
      }
    } by {
      group_has_a_home(board, answer, group)
    }

    if shape_problem(board, group) is some(problem) { return problem }
    if board.clues.sizes.all(size => size < group.size) { return Problem.unlisted(group) }
  }

  none
}

fn total_problem(board: Board) -> Problem? {
  claim result is none or is_impossible(board)

  for hour in 0..board.hours() {
    for floor in 0..board.clues.grid.floors {
      missing = shortfall(board, hour, floor)
      if missing.lit < 0 { return Problem.too_many_lit(hour, floor) }
      if missing.dark < 0 { return Problem.too_few_lit(hour, floor) }
    }
  }

  none
}

// Until there are enough rooms, one that doesn't fit may just be waiting for another wall.
fn room_problem(board: Board) -> Problem? {
  claim result is none or is_impossible(board)

  rooms = regions.all(board, :room)
  if rooms.size < board.clues.sizes.size { return none }
  prove every answer: Answer {
    if allows(board, answer) { match_the_list(board, rooms) }
  } by {
    enough_rooms_match_the_list(board, answer, rooms)
  }

  listed = listings(board)
  misfit = try rooms.first_where(room => not listed.any(it => it.room == room))
  shape_problem(board, misfit) else Problem.unlisted(misfit)
}
