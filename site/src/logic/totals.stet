// Holds room lights up against the floors' totals. A green room's lights can be wrong when every
// mark is right, so they only count as certain if the list makes that room one apartment.
import ../rules/answers { allows, is_impossible }
import ../rules/board { Board }
import ../rules/lighting { Lighting, green_rooms }
import ../rules/puzzle { Answer }
import ../rules/review { Tally, first_problem, shortfall }
import ../rules/sharing { apartments_may_share, share_within_each }
import ./breaches { Breach }
import ./rooms { judge_rooms }

// The lights that links share, and the room lights that are certain.
pub fn certain_lights(lighting: Lighting) -> Board {
  // They never rule an answer out, or hide a wrong mark.
  claim every answer: Answer { allows(result, answer) == allows(lighting.linked, answer) }

  whole = judge_rooms(lighting.linked).whole
  rooms = green_rooms(lighting.linked).filter(it => whole.has(it))
  var board = copy lighting.linked
  share_within_each(edit board, rooms)
  prove every answer: Answer { allows(board, answer) == allows(lighting.linked, answer) } by {
    apartments_may_share(lighting.linked, board, rooms, answer)
  }

  board
}

// Any room light can meet a total, but only a certain one can break it.
pub fn tally_of(lighting: Lighting, hour: Int, floor: Int) -> Tally {
  claim result != :broken or is_impossible(lighting.linked)

  tally = shortfall(lighting.shown, hour, floor).tally()
  if tally == :broken { shortfall(certain_lights(lighting), hour, floor).tally() } else { tally }
}

// What the page points out unasked. Without the room lights, a tower could have every room green
// and no mist, and be unsolved for no stated reason.
pub fn warning_for(lighting: Lighting) -> Breach? {
  claim result is none or is_impossible(lighting.linked)

  if first_problem(lighting.linked) is some(problem) { return Breach { problem } }
  problem = try first_problem(certain_lights(lighting))
  rooms = judge_rooms(lighting.linked)
  Breach { problem, grounds: rooms.grounds(lighting.linked, rooms.whole) }
}
