// Builds the tower at every address, to see that none has moved and that hints alone finish each.
// It takes ten minutes or so, and the gate leaves it out. Run it after a change to rules/ or
// logic/:
//
//     stet build slow/every_tower.stet && tmp/every_tower
import parallel
import ../site/src/logic/generator { build }
import ../site/src/logic/hints { hint_for }
import ../site/src/logic/pins { fingerprint, picture }
import ../site/src/rules/address { Address, Street }
import ../site/src/rules/board { Board }
import ../site/src/rules/puzzle { Puzzle }
import ../site/src/rules/review { is_solved }
import ../site/src/rules/sharing { with_shared_lights }

table pinned(street: Street) -> Str {
  :lantern  => "3803cf7e827aa741"
  :vesper   => "5491be14c695a84b"
  :gloaming => "fe1b082cf7081735"
  :nocturne => "44401114431fd05e"
}

fn hints_finish(puzzle: Puzzle) -> Bool {
  var board = Board(puzzle.clues)
  while not is_solved(with_shared_lights(copy board)) {
    hint = hint_for(puzzle, board) else return false
    before = board.marks().size
    board.mark_all(hint.marks())
    if board.marks().size <= before { return false }
  }

  true
}

fn main() -> u8 {
  var status: u8 = 0
  for street in Street.all {
    addresses = List.filled_by(9999, it => Address { street, number: it + 1 })
    towers = parallel.map(addresses, build)
    found = fingerprint(towers.map(picture))
    if found != pinned(street) {
      Console.print("{street.title}: a tower has moved, and the fingerprint is now {found}")
      status = 1
    } else if parallel.find_where(towers, it => not hints_finish(it)) is some(at) {
      Console.print("{addresses[at].title()}: the hints get stuck")
      status = 1
    } else {
      Console.print("{street.title}: every tower is as it was, and hints finish it")
    }
  }

  status
}
