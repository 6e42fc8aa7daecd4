// A green room fills in its own lights. It may still be parts of several apartments, so those are
// kept apart from the lights that follow from the marks.
import ./answers { allows, home_of, is_among, is_same_answer }
import ./board { Board, Mark }
import ./puzzle { Answer }
import ./regions { are_all_apart, is_region }
import ./review { drawn_answer, enough_rooms_match_the_list, is_solved, listings, shows_all_of }
import ./sharing {
  apartments_may_share, is_never_mixed, keeps_lights, share_within_each, shares_just_within,
  with_shared_lights,
}

// It's worked out afresh from the marks, so a room's lights go as soon as it stops being green.
pub type Lighting {
  // The marks, and the lights that links share. This decides which rooms are green, and is what
  // hints argue from.
  pub readonly linked: Board,

  // The same with the room lights, which is what the player sees.
  pub readonly shown: Board,
}
  // Each green room shares what's known of it, and nothing else is filled in.
  claim shares_just_within(green_rooms(@linked), @linked, @shown)

pub fn Lighting.new(take board: Board) -> Lighting {
  claim identical(result.linked, with_shared_lights(old board))

  // A room light never replaces a window in plain view, a mark, or a light from a link.
  claim keeps_lights(old board, result.shown) and keeps_lights(result.linked, result.shown)

  linked = with_shared_lights(board)
  var shown = linked
  share_within_each(edit shown, green_rooms(linked))
  Lighting { linked, shown }
}

// The rooms that have ticked a size off the list.
pub fn green_rooms(board: Board) -> List<List<Int>> {
  claim every room: List<Int> {
    result.has(room) == listings(board).any(it => it.room == room)
  }

  claim are_all_apart(result) and (every room in result { is_region(board, :room, room) })

  // Their lights never disagree, so one known window is enough to fill in an hour.
  claim every room in result { is_never_mixed(board, room) }

  listed = listings(board)
  regions.all(board, :room).filter(room => listed.any(it => it.room == room))
}

// However two boards came by the same marks, they show the same lights.
pub proof fn order_does_not_matter(one: Board, other: Board) {
  require identical(one.clues, other.clues)
  require every mark: Mark { one.shows(mark) == other.shows(mark) }
  claim identical(Lighting(one), Lighting(other))

  board.is_decided_by_marks(one, other)
}

// Room lights never cost a win, and one that they bring leaves no other answer open.
pub proof fn wins_are_fair(lighting: Lighting, answer: Answer) {
  claim if shows_all_of(lighting.linked, answer) { is_solved(lighting.shown) }
  claim if is_solved(lighting.shown) and allows(lighting.linked, answer) {
    is_same_answer(answer, drawn_answer(lighting.shown))
  }

  if shows_all_of(lighting.linked, answer) {
    prove every hour, lights in lighting.linked.lights {
      lighting.shown.lights[hour] == lights
    } by {
      prove every window, light in lights { lighting.shown.lights[hour][window] == light }
    }

    prove shows_all_of(lighting.shown, answer)
  }

  // A win has as many rooms as sizes, so each room is an apartment, and its lights are right.
  if is_solved(lighting.shown) and allows(lighting.linked, answer) {
    spec (linked, drawn) = (lighting.linked, drawn_answer(lighting.shown))
    prove every room in drawn.apartments { is_region(linked, :room, room) }
    enough_rooms_match_the_list(linked, answer, drawn.apartments)
    prove every room in green_rooms(linked) { is_among(room, answer.apartments) } by {
      prove drawn.are_together(room[0], room[0])
      spec same = home_of(drawn, room[0])
      regions.overlap_is_whole(linked, :room, room, same)
    }

    apartments_may_share(linked, lighting.shown, green_rooms(linked), answer)
  }
}

pub fn Lighting.is_from_room(self, hour: Int, window: Int) -> Bool {
  @shown.lights[hour][window] != @linked.lights[hour][window]
}

pub fn Lighting.room_lights(self) -> List<Mark> {
  @shown.marks().filter(it => it is :light(hour, window, _) and @is_from_room(hour, window))
}
