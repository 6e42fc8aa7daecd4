import ../rules/review { is_solved }
import ../rules/samples { first_tower, wall }

test "a solved tower comes back solved, and stays ticked while it's solved again" {
  var progress = Progress {}
  progress.record(Address {}, [wall(2, 3)], true)
  expect is_solved(progress.board_for(Address {}, first_tower()))
  progress.record(Address {}, [], false)
  expect progress.board_for(Address {}, first_tower()).marks().is_empty()
  expect progress.standing(Address {}) == :solved
}

test "a street grows as its towers are solved" {
  var progress = Progress {}
  for number in 2..=8 { progress.record(Address { number }, [], true) }
  expect progress.doors(:lantern).size == 8 and progress.next_on(:lantern) == Address { number: 1 }
  progress.record(Address { number: 1 }, [], true)
  expect progress.doors(:lantern).size == 16 and progress.next_on(:lantern) == Address { number: 9 }
  expect progress.doors(:vesper).size == 8
}
