// Links and saved marks only name an address, so its tower must never change. These describe towers
// for the tests that pin them, and for slow/every_tower.stet. The page doesn't use them.
import codec
import sha256 { sha256 }
import ../rules/puzzle { Puzzle }

// The plan and then each view, as samples.sketch reads them. The totals and sizes follow from
// these.
pub fn picture(puzzle: Puzzle) -> List<Text> {
  grid = puzzle.clues.grid
  var rows = List.filled(1 + puzzle.clues.views.size, List.filled(grid.size(), u8(0)))
  for at, apartment in puzzle.answer.apartments {
    for window in apartment { rows[0][window] = 'A' + u8(at) }
  }

  for hour, view in puzzle.clues.views {
    for window, light in puzzle.answer.lights[hour] {
      letters = if view.seen[window] == :unknown { "Ld" } else { "#." }
      rows[1 + hour][window] = letters[if light == :lit { 0 } else { 1 }]
    }
  }

  rows.map(row => row.chunks(grid.columns).map(it => it.utf8_lossy()).join(" "))
}

pub fn fingerprint(pictures: [List<Text>]) -> Text {
  codec.hex(sha256(pictures.map(it => it.join("/")).join("\n"))[..8])
}
