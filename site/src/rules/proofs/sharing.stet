// Why linked windows, or those of one apartment, may share their lights.
part of sharing

spec fn is_unchanged(group: [Int], before: [Light], after: [Light]) -> Bool {
  every window in group { after.get(window) == before.get(window) }
}

// Sharing loses no answer in which each of these sets switches together.
proof fn sharing_is_sound(before: Board, after: Board, sets: [List<Int>], answer: Answer) {
  require shares_just_within(sets, before, after)
  require if allows(before, answer) {
    every set in sets {
      every lights in answer.lights { switches_together(set, lights) }
    }
  }

  claim allows(after, answer) == allows(before, answer)

  prove keeps_lights(before, after)

  if allows(before, answer) {
    prove every hour, shown in after.lights { fills_in(shown, answer.lights[hour]) }
  }
}

pub proof fn apartments_may_share(before: Board, after: Board, rooms: [List<Int>], answer: Answer) {
  require shares_just_within(rooms, before, after)
  require if allows(before, answer) {
    every room in rooms { is_among(room, answer.apartments) }
  }

  claim allows(after, answer) == allows(before, answer)

  if allows(before, answer) {
    prove every room in rooms {
      every lights in answer.lights { switches_together(room, lights) }
    }
  }

  sharing_is_sound(before, after, rooms, answer)
}
