// Builds the tower at every address, to see that each has one and that none has moved. It takes
// some minutes, so the gate leaves it out. Run it after any change to site/src/logic or rules:
//
//     stet build slow/every_tower.stet && tmp/every_tower
import parallel
import ../site/src/logic/generator { build }
import ../site/src/logic/pins { fingerprint, picture }
import ../site/src/rules/address { Address, Street }

table pinned(street: Street) -> Str {
  :lantern  => "3803cf7e827aa741"
  :vesper   => "5491be14c695a84b"
  :gloaming => "fe1b082cf7081735"
  :nocturne => "44401114431fd05e"
}

fn main() -> u8 {
  var status: u8 = 0
  for street in Street.all {
    addresses = List.filled_by(9999, it => Address { street, number: it + 1 })
    found = fingerprint(parallel.map(addresses, it => picture(build(it))))
    if found == pinned(street) {
      Console.print("{street.title}: every tower is as it was")
    } else {
      Console.print("{street.title}: A TOWER HAS MOVED, and the fingerprint is now {found}")
      status = 1
    }
  }

  status
}
