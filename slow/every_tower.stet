// Builds the tower at every address, to see that none has moved and that hints alone finish each,
// by three or more short trials on Owl Court and by none elsewhere. It takes a quarter of an hour
// or so, and the gate leaves it out. Run it after a change to rules/ or logic/:
//
//     stet build slow/every_tower.stet && tmp/every_tower
import parallel
import ../site/src/logic/generator { build }
import ../site/src/logic/leads { lead_for }
import ../site/src/logic/pins { fingerprint, picture }
import ../site/src/rules/address { Address, Street }
import ../site/src/rules/board { Board }
import ../site/src/rules/lighting { Lighting }
import ../site/src/rules/puzzle { Puzzle }
import ../site/src/rules/review { is_solved }
import ../site/src/rules/sheet { Sheet }

table pinned(street: Street) -> Str {
  :lantern  => "3803cf7e827aa741"
  :vesper   => "5491be14c695a84b"
  :gloaming => "fe1b082cf7081735"
  :nocturne => "44401114431fd05e"
  :owl      => "ec575be21e71213b"
}

fn hints_finish(street: Street, puzzle: Puzzle) -> Bool {
  var sheet = Sheet(Board(puzzle.clues)), trials = 0, hints_in_trial = 0
  while not is_solved(Lighting(sheet.board()).shown) {
    lead = lead_for(puzzle, sheet) else return false
    hints_in_trial = if sheet.trial is none { 0 } else { hints_in_trial + 1 }
    before = (sheet.ordinary.marks().size, sheet.trial_marks().size)
    lead.follow(edit sheet)
    if (sheet.ordinary.marks().size, sheet.trial_marks().size) <= before or hints_in_trial > 8 {
      return false
    }

    if lead is :worth_trying(_) { trials += 1 }
  }

  sheet.trial is none and (if street == :owl { trials >= 3 } else { trials == 0 })
}

fn main() -> u8 {
  var status: u8 = 0
  for street in Street.all {
    addresses = List.filled_by(9999, it => Address { street, number: it + 1 })
    towers = parallel.map(addresses, build)
    found = fingerprint(towers.map(picture))
    if found != pinned(street) {
      Console.print("{street.title}: a tower has moved, and the fingerprint is now {found}")
      status = 1
    } else if parallel.find_where(towers, it => not hints_finish(street, it)) is some(at) {
      Console.print("{addresses[at].title()}: the hints don't finish it as they should")
      status = 1
    } else {
      Console.print("{street.title}: every tower is as it was, and hints finish it")
    }
  }

  status
}
