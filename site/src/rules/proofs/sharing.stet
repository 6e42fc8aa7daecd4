// Why linked windows may share their lights.
part of sharing

spec fn is_unchanged(group: [Int], before: [Light], after: [Light]) -> Bool {
  every window in group { after.get(window) == before.get(window) }
}

proof fn sharing_is_sound(before: Board, after: Board, groups: [List<Int>], answer: Answer) {
  require has_same_seams(after, before)
  require every group in groups { is_region(before, :group, group) }
  require every window in 0..before.clues.grid.size() {
    any group in groups { group.has(window) }
  }

  require every group in groups {
    every hour, lights in before.lights { is_shared(group, lights, after.lights[hour]) }
  }

  claim allows(after, answer) == allows(before, answer)

  prove every hour, lights in before.lights {
    every window, light in lights { light == :unknown or after.lights[hour][window] == light }
  }

  if allows(before, answer) {
    prove every group in groups {
      every lights in answer.lights { switches_together(group, lights) }
    } by {
      group_switches_together(before, answer, group)
    }

    prove every hour, shown in after.lights { fills_in(shown, answer.lights[hour]) }
  }
}
