// Holds room lights up against the floors' totals, without ever raising a false alarm.
import ../rules/answers { is_impossible }
import ../rules/lighting { Lighting }
import ../rules/review { Tally, first_problem, shortfall }
import ./breaches { Breach }
import ./certain { certain_lights }
import ./rooms { judge_rooms }

// Any room light can meet a total, but only a certain one can break it.
pub fn tally_of(lighting: Lighting, hour: Int, floor: Int) -> Tally {
  claim result != :broken or is_impossible(lighting.linked)

  tally = shortfall(lighting.shown, hour, floor).tally()
  if tally == :broken { shortfall(certain_lights(lighting), hour, floor).tally() } else { tally }
}

// Whether this floor shows a room light that isn't certain.
pub fn has_uncertain_light(lighting: Lighting, hour: Int, floor: Int) -> Bool {
  shortfall(lighting.shown, hour, floor) != shortfall(certain_lights(lighting), hour, floor)
}

// What the page points out unasked. Without the room lights, a tower could have every room green
// and no mist, and be unsolved for no stated reason.
pub fn warning_for(lighting: Lighting) -> Breach? {
  claim result is none or is_impossible(lighting.linked)

  if first_problem(lighting.linked) is some(problem) { return Breach { problem } }
  problem = try first_problem(certain_lights(lighting))
  rooms = judge_rooms(lighting.linked)
  Breach { problem, grounds: rooms.grounds(lighting.linked, rooms.whole) }
}
