import ../rules/review { is_solved }
import ../rules/samples { first_tower, first_trial, wall_between }

test "a solved tower comes back solved, and stays ticked while it's solved again" {
  var progress = Progress {}
  progress.record(Address {}, [wall_between("4C", "4D")], true)
  expect is_solved(progress.board_for(Address {}, first_tower()))
  progress.record(Address {}, [], false)
  expect progress.board_for(Address {}, first_tower()).marks().is_empty()
  expect progress.standing(Address {}) == :solved
}

test "a trial comes back with its marks in order, and only its marks start a tower" {
  var progress = Progress {}
  far = Address { number: 500 }
  for marks in [[wall_between("3A", "2A"), wall_between("4A", "4B")].list(), []] {
    progress.record(far, [], false, trial: marks)
    expect progress.sheet_for(far, first_tower()) == first_trial([], marks)
    expect progress.standing(far) == if marks.is_empty() { Standing.new } else { Standing.started }
    expect progress.doors(:lantern).has(far) != marks.is_empty()
  }

  progress.record(far, [], false)
  expect progress.sheet_for(far, first_tower()).trial is none
}

test "a win in a trial counts, and leaves no trial behind" {
  var progress = Progress {}
  for is_won in [false, true] {
    progress.record(Address {}, [], is_won, trial: [wall_between("4C", "4D")])
  }

  sheet = progress.sheet_for(Address {}, first_tower())
  expect progress.standing(Address {}) == :solved
    and sheet.trial is none
    and is_solved(sheet.ordinary)
}

test "a street grows as its towers are solved" {
  var progress = Progress {}
  street = each(Street.lantern, Street.owl)
  for number in 2..=8 { progress.record(Address { street, number }, [], true) }
  expect numbers_on(progress, street) == up_to(8)
    and progress.next_on(street) == Address { street, number: 1 }
  progress.record(Address { street, number: 1 }, [], true)
  expect numbers_on(progress, street) == up_to(16)
    and progress.next_on(street) == Address { street, number: 9 }
  expect progress.doors(:vesper).size == 8
}

fn numbers_on(progress: Progress, street: Street) -> List<Int> {
  progress.doors(street).map(it => Int(it.number))
}

fn up_to(last: Int) -> List<Int> { List.filled_by(last, it => it + 1) }

test "a solved tower beyond the rows is listed once, and opens no row" {
  var progress = Progress {}
  progress.record(Address { number: 12 }, [], true)
  expect numbers_on(progress, :lantern) == up_to(8) + [12]
  expect progress.next_on(:lantern) == Address { number: 1 }
  for number in 1..=8 { progress.record(Address { number }, [], true) }
  expect numbers_on(progress, :lantern) == up_to(16)
  expect progress.next_on(:lantern) == Address { number: 9 }
}

test "a save's odd names list no tower that it can't open" {
  var progress = Progress { solved: ["050-lantern", "0-lantern", "10000-lantern", "9-mars", ""] }
  progress.drafts["+60-lantern"] = [wall_between("4C", "4D")]
  expect numbers_on(progress, :lantern) == up_to(8)
}

type Play = mark | clear | solve | solve_its_row
type Near = Int where 1 <= it <= 24
type House = near(Near) | far(HouseNumber)

test "the doors agree with a plain model, whatever is played" (plays: List<(Bool, House, Play)>) {
  var progress = Progress {}, marked = Set<Int>(), solved = Set<Int>()
  for (is_here, house, play) in plays {
    street = if is_here { Street.lantern } else { Street.vesper }
    number = match house {
      :near(it) => Int(it)
      :far(it) => Int(it)
    }

    row = up_to(8).map(it => (number - 1) / 8 * 8 + it).filter(it => it <= 9999)
    for it in if play == :solve_its_row { row } else { [number] } {
      is_won = play is :solve | :solve_its_row
      marks: List<Mark> = if play == :clear { [] } else { [wall_between("4C", "4D")] }
      progress.record(Address { street, number: it }, marks, is_won)
      if not is_here { continue }
      if is_won { solved.add(it) }
      if play == :mark { marked.add(it) } else { marked.swap_remove(it) }
    }
  }

  next = up_to(9999).first_where(it => not solved.has(it)) else panic("all are solved")
  rows_end = next.ceil_div(8) * 8
  expect numbers_on(progress, :lantern)
    == up_to(9999).filter(it => it <= rows_end or marked.has(it) or solved.has(it))
  expect progress.next_on(:lantern) == Address { number: next }
}
