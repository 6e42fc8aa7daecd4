// What a warning or a hint says about a broken rule.
part of narrator

pub fn Narrator.breach(self, breach: Breach) -> Advice {
  advice = @with_grounds(@problem(breach.problem), breach.grounds)
  is_about_sizes = breach.problem is :unfillable(_) | :homeless(_) | :crowded(_, _, _)
  if is_about_sizes { @with_doubts(advice, breach.doubtful) } else { advice }
}

pub fn Narrator.problem(self, problem: Problem) -> Advice {
  advice = match problem {
    :too_many_lit(hour, floor) =>
      @about_total(hour, @board.clues.grid.windows_on(floor), "Your marks light more than that.")
    :too_few_lit(hour, floor) =>
      @about_total(hour, @board.clues.grid.windows_on(floor), "Your marks leave too many dark.")
    :mixed(hour, windows) => Advice {
      text: "The {@region(windows)} can't be one apartment. At {@time(hour)}, only part of it would be lit.",
      hour,
      windows,
    }
    :too_tall(windows) => Advice {
      text: "The {@region(windows)} can't be one apartment. It would span more than two floors.",
      windows,
    }
    :unlisted(windows) => Advice {
      text: "The list has no apartment of {windows.size} to spare for the {@region(windows)}.",
      windows,
    }
    :divided(windows, wall) => Advice {
      text: "The {@region(windows)} has to be one apartment, but it has a wall between {@names(ends(wall))}.",
      windows: ends(wall),
    }
    :unfillable(room) => Advice {
      text: "The {@region(room)} has {room.size.with_noun("window", "windows")}, and no sizes left on the list add up to that.",
      windows: room,
    }
    :homeless(window) => Advice {
      text: "No apartment left on the list can hold {@names([window])}.",
      windows: [window],
    }
    :crowded(size, needed, places) => @crowded(size, needed, places)
  }

  Advice { ..advice, is_warning: true }
}

fn Narrator.crowded(self, size: Int, needed: Int, places: Int) -> Advice {
  wanted = if needed == 1 { "an apartment" } else { "{needed} apartments" }
  left = match places {
    0 => "no place fits"
    1 => "only 1 place fits"
    else => "only {places} places fit"
  }

  Advice { text: "The list still needs {wanted} of {size}, and {left}." }
}

// A room or a linked group can have dozens of windows, so it goes by its first.
fn Narrator.region(self, windows: [Int]) -> Text {
  is_linked = windows.size > 1 and regions.around(@board, :group, windows[0]).size == windows.size
  kind = if is_linked { "linked group" } else { "room" }
  "{kind} with {@names([windows[0]])}"
}
