// Works out the room lights that are certain, for hints and totals alike. A green room's lights can
// be wrong when every mark is right, so they only count if the list makes that room one apartment.
import ../rules/answers { agrees, allows, is_among }
import ../rules/board { Board, Mark }
import ../rules/lighting { Lighting, green_rooms }
import ../rules/puzzle { Answer, Light }
import ../rules/sharing { common_light, has_same_seams, is_mixed, keeps_lights }
import ./rooms { are_apartments, judge_rooms }

// At one hour, a room's known windows agree on a light, and some of its others have none yet.
pub data Fill { room: List<Int>, hour: Int, light: Light }

// This marks the whole room.
pub fn Fill.marks(self) -> List<Mark> { @room.map(window => Mark.light(@hour, window, @light)) }

// They come by room, and then by hour.
pub fn fills_for(board: Board, rooms: [List<Int>]) -> List<Fill> {
  claim every fill: Fill {
    result.has(fill) == (rooms.has(fill.room) and is_fill(board, fill))
  }

  // No room light is left out.
  claim every room in rooms {
    every mark: Mark {
      if is_room_light(board, room, mark) {
        mark is :light(hour, _, light) and result.has(Fill { room, hour, light })
      }
    }
  }

  claim every answer: Answer {
    if allows(board, answer) and are_apartments(rooms, answer) {
      every fill in result { is_true_fill(fill, answer) }
    }
  }

  var fills = List<Fill>()
  for room in rooms {
    spec earlier = fills
    for hour, lights in board.lights {
      invariant every fill: Fill {
        fills.has(fill)
          == (earlier.has(fill)
            or (fill.room == room and fill.hour < hour and is_fill(board, fill)))
      }

      light = common_light(room, lights) else continue
      if room.any(it => lights[it] != light) { fills.push(Fill { room, hour, light }) }
    }
  }

  fills
}

// This marks only the windows that have no light yet, which are the room lights.
pub fn new_lights(board: Board, fills: [Fill]) -> List<Mark> {
  claim every mark: Mark {
    result.has(mark) == (any fill in fills { is_new_light(board, fill, mark) })
  }

  var marks = List<Mark>()
  for fill in fills {
    unknown = fill.room.filter(it => board.lights[fill.hour][it] == :unknown)
    marks += unknown.map(window => Mark.light(fill.hour, window, fill.light))
  }

  marks
}

// The lights that links share, and the room lights that are certain.
pub fn certain_lights(lighting: Lighting) -> Board {
  // They never rule an answer out, or hide a wrong mark.
  claim every answer: Answer { allows(result, answer) == allows(lighting.linked, answer) }

  // A wrong mark can keep a whole room from being green, and then none of its lights show. Hints
  // needn't ask which are green, since they point out a wrong mark or a broken rule first.
  whole = judge_rooms(lighting.linked).whole
  rooms = green_rooms(lighting.linked).filter(it => whole.has(it))
  var board = copy lighting.linked
  for mark in new_lights(lighting.linked, fills_for(lighting.linked, rooms)) {
    invariant has_same_seams(board, lighting.linked) and keeps_lights(lighting.linked, board)
    invariant every answer: Answer {
      if allows(lighting.linked, answer) { allows(board, answer) }
    }

    board.mark(mark)
  }

  board
}

// It's a room light, and the list makes its room one apartment.
pub spec fn is_certain(board: Board, mark: Mark) -> Bool {
  any room in judge_rooms(board).whole { is_room_light(board, room, mark) }
}

// It gives a window that has no light the one that the known windows of its room agree on.
spec fn is_room_light(board: Board, room: [Int], mark: Mark) -> Bool {
  :light(hour, window, light) = mark else return false
  lights = board.lights.get(hour) else return false
  room.has(window)
    and lights.get(window) == Light.unknown
    and light != :unknown
    and (any other in room { lights.get(other) == light })
    and not is_mixed(room, lights)
}

spec fn is_fill(board: Board, fill: Fill) -> Bool {
  any window in fill.room {
    is_room_light(board, fill.room, :light(fill.hour, window, fill.light))
  }
}

spec fn is_new_light(board: Board, fill: Fill, mark: Mark) -> Bool {
  :light(hour, window, _) = mark else return false
  is_about_fill(fill, mark) and board.lights.get(hour)?.get(window) == Light.unknown
}

// It gives one of the room's windows the fill's light, at the fill's hour.
pub spec fn is_about_fill(fill: Fill, mark: Mark) -> Bool {
  :light(hour, window, light) = mark else return false
  hour == fill.hour and light == fill.light and fill.room.has(window)
}

// The room is an apartment, all of which has that light.
pub spec fn is_true_fill(fill: Fill, answer: Answer) -> Bool {
  is_among(fill.room, answer.apartments)
    and (every window in fill.room { agrees(answer, :light(fill.hour, window, fill.light)) })
}
