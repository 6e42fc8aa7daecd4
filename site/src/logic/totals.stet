// Holds room lights up against the floors' totals. A green room's lights can be wrong when every
// mark is right, so they only count as certain if the list makes that room one apartment.
import ../rules/board { Board }
import ../rules/lighting { Lighting, green_rooms }
import ../rules/review { Tally, first_problem, shortfall }
import ../rules/sharing { share_within }
import ./breaches { Breach }
import ./rooms { judge_rooms }

// The lights that links share, and the room lights that are certain.
pub fn certain_lights(lighting: Lighting) -> Board {
  var board = copy lighting.linked
  green = green_rooms(lighting.linked)
  for room in judge_rooms(lighting.linked).whole {
    if green.has(room) { share_within(edit board, room) }
  }

  board
}

// Any room light can meet a total, but only a certain one can break it.
pub fn tally_of(lighting: Lighting, hour: Int, floor: Int) -> Tally {
  tally = shortfall(lighting.shown, hour, floor).tally()
  if tally == :broken { shortfall(certain_lights(lighting), hour, floor).tally() } else { tally }
}

// What the page points out unasked. Without the room lights, a tower could have every room green
// and no mist, and be unsolved for no stated reason.
pub fn warning_for(lighting: Lighting) -> Breach? {
  if first_problem(lighting.linked) is some(problem) { return Breach { problem } }
  problem = try first_problem(certain_lights(lighting))
  rooms = judge_rooms(lighting.linked)
  largest = rooms.whole.map(it => it.size).max()
  Breach { problem, grounds: largest.map(size => rooms.grounds(lighting.linked, size)) }
}
