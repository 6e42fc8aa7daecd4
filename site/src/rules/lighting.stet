// A green room fills in its own lights. It may still be parts of several apartments, so those are
// kept apart from the lights that follow from the marks.
import ./board { Board, Mark }
import ./review { listings }
import ./sharing { share_within, with_shared_lights }

// It's worked out afresh from the marks, so a room's lights go as soon as it stops being green.
pub type Lighting {
  // The marks, and the lights that links share. This decides which rooms are green.
  pub readonly linked: Board,

  // The same with the room lights, which is what the player sees.
  pub readonly shown: Board,
}

pub fn Lighting.new(take board: Board) -> Lighting {
  linked = with_shared_lights(board)
  Lighting { linked, shown: with_room_lights(linked) }
}

pub fn green_rooms(board: Board) -> List<List<Int>> { listings(board).filter_map(it => it.room) }

fn with_room_lights(take board: Board) -> Board {
  for room in green_rooms(board) { share_within(edit board, room) }
  board
}

pub fn Lighting.is_from_room(self, hour: Int, window: Int) -> Bool {
  @shown.lights[hour][window] != @linked.lights[hour][window]
}

pub fn Lighting.room_lights(self) -> List<Mark> {
  @shown.marks().filter(it => it is :light(hour, window, _) and @is_from_room(hour, window))
}
