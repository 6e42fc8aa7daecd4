// The tower that's open, and the player's marks on it.
import router
import ../logic/generator
import ../rules/address { Address }
import ../rules/board { Board }

pub var address = Address.parse(router.query("at") else "") else Address {}
pub var board = Board(generator.build(@address).clues)

pub live hours = @address.street.hours()
