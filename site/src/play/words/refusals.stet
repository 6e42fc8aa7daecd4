// What the page says about a move that it doesn't make.
part of narrator

// Why a tap changed nothing.
pub fn Narrator.refusal(self, refusal: Refusal) -> Advice {
  match refusal {
    :held_by_link(window) => Advice {
      text: "{@names([window])} takes its light from a linked window that's in plain view. Tap a link to remove it.",
    }
    :in_plain_view(hour, window) => Advice {
      text: "{@names([window])} is in plain view at {@time(hour)}. Only a window in the mist can be switched.",
      windows: [window],
    }
    :uncertain_lights => Advice {
      text: "Tapping a circle fills its floor when that leaves no choice. It doesn't count the lights of a green room that might still be several apartments.",
    }
    :nothing_to_fill => Advice {
      text: "A circle counts its floor's lit windows, mist and all. Tapping it fills the floor when that leaves no choice.",
    }
  }
}

// Why a trial refuses this mark.
pub fn Narrator.lock(self, refused: Mark) -> Advice {
  why =
    "was marked before this trial, so it can't be changed until you keep the trial or take it back."
  match refused {
    :seam(gap, _) => Advice {
      text: "The {@board.seam(gap).name} between {@names(ends(gap))} {why}",
      windows: ends(gap),
    }
    :light(hour, window, _) => Advice {
      text: "{@names([window])} at {@time(hour)} {why}",
      windows: [window],
    }
  }
}
