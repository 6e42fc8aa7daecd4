// An apartment switches all its lights together, so linked windows share what's known of them.
import ./answers { allows, fills_in, group_switches_together, is_among }
import ./board { Board }
import ./grid { Gap }
import ./puzzle { Answer, Light, switches_together }
import ./regions { are_all_apart, is_region }

part proofs/sharing

// The light that the known ones among these windows agree on, or none if they disagree.
pub fn common_light(windows: [Int], lights: [Light]) -> Light? {
  has_lit = windows.any(it => lights[it] == :lit)
  has_dark = windows.any(it => lights[it] == :dark)
  match (has_lit, has_dark) {
    (true, true) => none
    (true, false) => Light.lit
    (false, true) => Light.dark
    (false, false) => Light.unknown
  }
}

pub spec fn is_mixed(windows: [Int], lights: [Light]) -> Bool {
  (any window in windows { lights.get(window) == Light.lit })
    and (any window in windows { lights.get(window) == Light.dark })
}

pub spec fn is_never_mixed(board: Board, windows: [Int]) -> Bool {
  every lights in board.lights { not is_mixed(windows, lights) }
}

// The first hour at which one of these windows is lit and another is dark.
pub fn mixed_hour(board: Board, windows: [Int]) -> Int? {
  claim (result is none) == (every lights in board.lights { not is_mixed(windows, lights) })
  claim if result is some(hour) {
    0 <= hour < board.hours() and is_mixed(windows, board.lights[hour])
  }

  board.lights.find_where(lights => common_light(windows, lights) is none)
}

// Fills in each unknown window from its group. The result is worked out afresh from the player's
// own marks, so that taking a link away also takes away the lights that it brought.
pub fn with_shared_lights(take board: Board) -> Board {
  spec start = old board
  claim has_same_seams(result, start) and keeps_lights(start, result)
  claim every group in regions.all(start, :group) {
    every hour, lights in start.lights { is_shared(group, lights, result.lights[hour]) }
  }

  // Sharing never rules an answer out, and never hides a wrong mark.
  claim every answer: Answer { allows(result, answer) == allows(start, answer) }

  groups = regions.all(board, :group)
  share_within_each(edit board, groups)
  prove every answer: Answer { allows(board, answer) == allows(start, answer) } by {
    if allows(start, answer) {
      prove every group in groups {
        every lights in answer.lights { switches_together(group, lights) }
      } by {
        group_switches_together(start, answer, group)
      }
    }

    sharing_is_sound(start, board, groups, answer)
  }

  board
}

// Shares lights within each of these sets of windows, and leaves all other windows alone.
pub fn share_within_each(edit board: Board, sets: [List<Int>]) {
  spec start = old board
  proved require are_all_apart(sets)
  proved require every set in sets {
    every window in set { board.clues.grid.has(window) }
  }

  claim shares_just_within(sets, start, board)

  for at, set in sets {
    invariant every i, other in sets {
      every hour, lights in start.lights {
        if i < at {
          is_shared(other, lights, board.lights[hour])
        } else {
          is_unchanged(other, lights, board.lights[hour])
        }
      }
    }

    share_within(edit board, set)
  }
}

pub spec fn shares_just_within(sets: [List<Int>], before: Board, after: Board) -> Bool {
  has_same_seams(after, before)
    and (every set in sets {
      every hour, lights in before.lights { is_shared(set, lights, after.lights[hour]) }
    })
    and (every hour, lights in before.lights {
      every window, light in lights {
        sets.any(it => it.has(window)) or after.lights[hour][window] == light
      }
    })
}

// Every light that was known is still there.
pub spec fn keeps_lights(before: Board, after: Board) -> Bool {
  every hour, lights in before.lights {
    every window, light in lights { light == :unknown or after.lights[hour][window] == light }
  }
}

fn share_within(edit board: Board, group: [Int]) {
  spec start = old board
  proved require every window in group { board.clues.grid.has(window) }
  claim has_same_seams(board, start)
  claim every hour, lights in start.lights { is_shared(group, lights, board.lights[hour]) }
  claim every hour, lights in start.lights {
    every window, light in lights { group.has(window) or board.lights[hour][window] == light }
  }

  for hour in 0..board.hours() {
    invariant every when, lights in start.lights {
      every window, light in lights {
        (when < hour and group.has(window)) or board.lights[when][window] == light
      }
    }

    light = common_light(group, board.lights[hour]) else continue
    spec before = board
    for at, window in group {
      invariant every when, lights in before.lights {
        every other, was in lights {
          board.lights[when][other]
            == if when == hour and group[..at].has(other) { light } else { was }
        }
      }

      board.mark(:light(hour, window, light))
    }
  }
}

pub spec fn has_same_seams(one: Board, other: Board) -> Bool {
  identical(one.clues, other.clues) and (every gap: Gap { one.seam(gap) == other.seam(gap) })
}

// An unknown window is lit if some of its group is lit and none of it is dark, and likewise dark.
// Every other window stays as it was.
pub spec fn is_shared(group: [Int], before: [Light], after: [Light]) -> Bool {
  has_lit = any window in group { before.get(window) == Light.lit }
  has_dark = any window in group { before.get(window) == Light.dark }
  every window in group {
    after.get(window)
      == if has_lit == has_dark {
        before.get(window)
      } else if has_lit {
        some(Light.lit)
      } else {
        some(Light.dark)
      }
  }
}
