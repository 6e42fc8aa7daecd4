// A message for the player, and what to point at on the tower while it shows.
import ../rules/board { Mark }

pub data Advice {
  text: Text,
  is_warning: Bool = false,

  // The hour to look at, and the floor whose total matters then.
  hour: Int? = none,
  floor: Int? = none,
  windows: List<Int> = [],

  // The possible apartments, which are shown in turn.
  shapes: List<List<Int>> = [],

  // What the page offers to mark for the player.
  marks: List<Mark> = [],

  // The words on the button that takes a hint's offer.
  offer: Text? = none,
}
