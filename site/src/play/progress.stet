// What's kept between visits. Towers are known by their slugs.
import json { Json }
import ../rules/address { Address, HouseNumber, Street, slug_reads_back }
import ../rules/board { Board, Mark }
import ../rules/puzzle { Puzzle }
import ../rules/sheet { Sheet, are_free }

// A solved tower needs no draft, unless it's being solved again. A draft has the ordinary marks,
// and an open trial has its own, oldest first.
pub data Progress {
  drafts: Map<Text, List<Mark>> = Map(),
  solved: List<Text> = [],
  trials: Map<Text, List<Mark>> = Map(),
}

Progress is Json

pub type Standing = new | started | solved

pub fn Progress.standing(self, address: Address) -> Standing {
  if @solved.has(address.slug()) { return :solved }
  if has_marks(@drafts, address) or has_marks(@trials, address) { :started } else { :new }
}

fn has_marks(saved: Map<Text, List<Mark>>, address: Address) -> Bool {
  saved.get(address.slug()) is some(marks) and not marks.is_empty()
}

pub fn Progress.record(
  edit self,
  address: Address,
  marks: [Mark],
  is_solved: Bool,
  trial: List<Mark>? = none,
) {
  // Nothing that a player does takes a solved tower away from them.
  claim every slug in old @solved { @solved.has(slug) }

  // Only a win adds to them, and a move on one tower leaves the others' marks alone.
  claim every slug in @solved {
    (old @solved).has(slug) or (is_solved and slug == address.slug())
  }

  claim every slug: Text {
    slug == address.slug()
      or (@drafts.get(slug) == (old @drafts).get(slug)
        and @trials.get(slug) == (old @trials).get(slug))
  }

  claim if is_solved { @solved.has(address.slug()) } else { @drafts.get(address.slug()) == marks }
  claim @trials.get(address.slug()) == if is_solved { none } else { trial }

  if not is_solved and trial is some(tried) {
    @trials[address.slug()] = tried
  } else {
    _ = @trials.swap_remove(address.slug())
  }

  if is_solved {
    _ = @drafts.swap_remove(address.slug())
    if not @solved.has(address.slug()) { @solved.push(address.slug()) }
  } else {
    @drafts[address.slug()] = marks
  }
}

pub fn Progress.board_for(self, address: Address, puzzle: Puzzle) -> Board {
  claim identical(result.clues, puzzle.clues)

  // A board whose marks were saved comes back with just those marks.
  claim every saved: Board {
    if identical(saved.clues, puzzle.clues)
        and @drafts.get(address.slug()) is some(marks)
        and (every mark: Mark { marks.has(mark) == saved.shows(mark) }) {
      every mark: Mark { result.shows(mark) == saved.shows(mark) }
    }
  }

  var board = Board(puzzle.clues)
  if @drafts.get(address.slug()) is some(marks) {
    board.mark_all(marks)
  } else if @solved.has(address.slug()) {
    mark_the_answer(edit board, puzzle)
  }

  board
}

pub fn Progress.sheet_for(self, address: Address, puzzle: Puzzle) -> Sheet {
  spec saved = @trials.get(address.slug())
  claim identical(result.ordinary, @board_for(address, puzzle))
    and (result.trial is none) == (saved is none)

  // A trial comes back with its marks in order, and so with the same supposition.
  claim if saved is some(marks) and are_free(result.ordinary, marks) {
    result.trial_marks() == marks
  }

  var sheet = Sheet(@board_for(address, puzzle))
  if @trials.get(address.slug()) is some(marks) {
    sheet.suppose()
    sheet.mark_all(marks)
  }

  sheet
}

fn mark_the_answer(edit board: Board, puzzle: Puzzle) {
  claim identical(board.clues, old board.clues)

  for gap in puzzle.clues.grid.gaps() {
    if not puzzle.answer.are_together(gap.first, gap.second) { board.mark(:seam(gap, :wall)) }
  }

  for hour, lights in puzzle.answer.lights {
    for window, light in lights { board.mark(:light(hour, window, light)) }
  }
}

const doors_per_row = 8

// The towers to offer on a street: its open rows, and then any other that has been played.
pub fn Progress.doors(self, street: Street) -> List<Address> {
  // Nobody's work is ever out of reach.
  claim every number: HouseNumber {
    if is_played(self, Address { street, number }) { result.has(Address { street, number }) }
  }

  // Nothing else is listed but the open rows, and each door comes once, in order.
  claim every door in @open_rows(street) { result.has(door) }
  claim every door in result {
    door.street == street and (@open_rows(street).has(door) or is_played(self, door))
  }

  claim every at in 1..result.size { result[at - 1].number < result[at].number }

  offered = @open_rows(street) + @played(street)
  Set.of(offered.map(it => it.number)).keys().sorted().map(number => Address { street, number })
}

// A tower can come more than once.
fn Progress.played(self, street: Street) -> List<Address> {
  claim every address: Address {
    result.has(address) == (address.street == street and is_played(self, address))
  } by {
    slug_reads_back(address)
  }

  saved = (@drafts.keys() + @trials.keys() + @solved).filter_map(it => Address.parse(it))
  saved.filter(it => it.street == street and @standing(it) != :new)
}

spec fn is_played(progress: Progress, address: Address) -> Bool {
  progress.solved.has(address.slug())
    or (progress.drafts.get(address.slug()) is some(marks) and marks.size > 0)
    or (progress.trials.get(address.slug()) is some(tried) and tried.size > 0)
}

// Another row opens once those before it are all solved.
fn Progress.open_rows(self, street: Street) -> List<Address> {
  claim every door in result { door.street == street }

  var doors = List<Address>()
  while HouseNumber.of(doors.size + 1) is some(number) {
    if doors.size % doors_per_row == 0 and doors.any(it => @standing(it) != :solved) { break }
    doors.push(Address { street, number })
  }

  doors
}

pub fn Progress.next_on(self, street: Street) -> Address? {
  @open_rows(street).first_where(it => @standing(it) != :solved)
}
