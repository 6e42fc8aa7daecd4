// What an argument starts from. Hints, broken rules and Compare share these sentences.
part of narrator

fn Narrator.contrast(self, hour: Int, lit: Int, dark: Int) -> Text {
  "At {@time(hour)}, {@names([lit])} is lit and {@names([dark])} is dark"
}

fn Narrator.about_total(self, hour: Int, windows: [Int], conclusion: Str) -> Advice {
  floor = @board.clues.grid.floor_of(windows[0])
  total = @board.clues.views[hour].totals[floor].with_noun("lit window", "lit windows")
  text = "At {@time(hour)}, floor {@board.clues.grid.floor_number(floor)} has {total}. {conclusion}"
  Advice { text, hour, floor, windows }
}

fn Narrator.with_grounds(self, take advice: Advice, grounds: read Grounds?) -> Advice {
  if grounds is some(why) { advice.text = "{@why_whole(why)} {advice.text}" }
  advice
}

fn Narrator.why_whole(self, grounds: Grounds) -> Text {
  count = @board.clues.sizes.size
  match grounds {
    :as_many_rooms_as_sizes =>
      "There are {count} rooms and {count} sizes on the list, so each room is one apartment."
    :indivisible(sizes) => {
      totals = series(sizes.map(size => "{size}"), "or")
      "No smaller sizes left on the list add up to {totals}, so a room of that size is one apartment."
    }
  }
}

// An argument from the list would seem wrong to someone who has ticked a size off it too soon.
fn Narrator.with_doubts(self, take advice: Advice, doubtful: [List<Int>]) -> Advice {
  if not doubtful.is_empty() {
    rooms = if doubtful is [room] { "{room.size}" } else { "rooms" }
    places = @names(doubtful.map(it => it[0]))
    advice.text.add(" (This doesn't count the {rooms} at {places} as found yet.)")
  }

  advice
}
