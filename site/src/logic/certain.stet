// Works out the room lights that are certain, for hints and totals alike. A green room's lights can
// be wrong when every mark is right, so they only count if the list makes that room one apartment.
import ../rules/answers { agrees, allows, is_among }
import ../rules/board { Board, Mark }
import ../rules/lighting { Lighting, green_rooms }
import ../rules/puzzle { Answer, Light }
import ../rules/sharing { common_light, is_mixed }
import ./rooms { are_apartments, judge_rooms }

// At one hour, a room's known windows agree on a light, and so these windows of it get that light.
pub data Fill { room: List<Int>, hour: Int, light: Light, windows: List<Int> }

pub fn Fill.marks(self) -> List<Mark> { @windows.map(window => Mark.light(@hour, window, @light)) }

pub fn marks_of(fills: [Fill]) -> List<Mark> { fills.flat_map(it => it.marks()) }

// What these rooms give their windows that have no light yet, by room and then by hour.
pub fn fills_for(board: Board, rooms: [List<Int>]) -> List<Fill> {
  claim every mark: Mark {
    marks_of(result).has(mark) == (any room in rooms { is_room_light(board, room, mark) })
  }

  claim every answer: Answer {
    if allows(board, answer) and are_apartments(rooms, answer) {
      every fill in result { is_true_fill(fill, answer) }
    }
  }

  var fills = List<Fill>()
  for room in rooms {
    for hour, lights in board.lights {
      light = common_light(room, lights) else continue
      windows = room.filter(it => lights[it] != light)
      if not windows.is_empty() { fills.push(Fill { room, hour, light, windows }) }
    }
  }

  fills
}

// The lights that links share, and the room lights that are certain.
pub fn certain_lights(lighting: Lighting) -> Board {
  // They never rule an answer out, or hide a wrong mark.
  claim every answer: Answer { allows(result, answer) == allows(lighting.linked, answer) }

  // A wrong mark can keep a whole room from being green, and then none of its lights show. Hints
  // needn't ask which are green, since they point out a wrong mark or a broken rule first.
  whole = judge_rooms(lighting.linked).whole
  rooms = green_rooms(lighting.linked).filter(it => whole.has(it))
  var board = copy lighting.linked
  board.mark_all(marks_of(fills_for(lighting.linked, rooms)))
  board
}

// It's a room light, and the list makes its room one apartment.
pub spec fn is_certain(board: Board, mark: Mark) -> Bool {
  any room in judge_rooms(board).whole { is_room_light(board, room, mark) }
}

// It gives a window that has no light the one that the known windows of its room agree on.
spec fn is_room_light(board: Board, room: [Int], mark: Mark) -> Bool {
  :light(hour, window, light) = mark else return false
  lights = board.lights.get(hour) else return false
  room.has(window)
    and lights.get(window) == Light.unknown
    and light != :unknown
    and (any other in room { lights.get(other) == light })
    and not is_mixed(room, lights)
}

// The room is an apartment, all of which has that light.
pub spec fn is_true_fill(fill: Fill, answer: Answer) -> Bool {
  is_among(fill.room, answer.apartments)
    and (every window in fill.room { agrees(answer, :light(fill.hour, window, fill.light)) })
    and (every window in fill.windows { fill.room.has(window) })
}
