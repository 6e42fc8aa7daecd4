// Why the deductions from the list of sizes are true.
part of by_sizes

proof fn found_means_settled(board: Board, answer: Answer, found: [List<Int>]) {
  require every group in found { is_finished(board, group) }
  require every group: List<Int> {
    if is_finished(board, group) { is_among(group, found) }
  }

  claim every size: Int {
    unfound(answer, found, size).size == left_to_find(board, answer, size)
  } by {
    count_same(
      answer.apartments,
      it => it.size == size and not is_among(it, found),
      it => it.size == size and not is_settled(board, it),
    )
  }

  prove every it in answer.apartments { is_among(it, found) == is_settled(board, it) }
}

// A group that has an exit isn't finished, so if it were a whole apartment, its size would be left.
proof fn grows_through_its_exit(board: Board, answer: Answer, group: [Int], exit: Gap) {
  require allows(board, answer) and is_region(board, :group, group)
  require left_to_find(board, answer, group.size) == 0
  require every gap: Gap { is_exit(board, group, gap) == (gap == exit) }
  claim home_of(answer, group[0]).size > group.size
  claim answer.are_together(exit.first, exit.second)

  spec home = home_of(answer, group[0])
  apartments_tile(board.clues, answer)
  group_is_inside(board, answer, group, home)
  pigeonhole(group, it => it, home)
  prove every other: List<Int> {
    if is_finished(board, other) { not is_exit(board, other, exit) }
  }

  prove if is_same(home, group) { is_exit(board, home, exit) and not is_settled(board, home) }
  prove not (every window in home { group.has(window) }) by {
    if every window in home { group.has(window) } { pigeonhole(home, it => it, group) }
  }

  leads_out(board.clues.grid, home, group)
  prove every a in home {
    every b in home {
      if group.has(a) and not group.has(b) and board.clues.grid.are_neighbors(a, b) {
        Gap.between(a, b) == exit
      }
    }
  } by {
    prove answer.are_together(a, b)
    prove not regions.can_cross(board, :group, a, b)
    prove agrees(answer, :seam(Gap.between(a, b), board.seam(Gap.between(a, b))))
    prove is_exit(board, group, Gap.between(a, b))
  }
}

// An apartment that's partly in a group has two neighbors on either side of its edge.
proof fn leads_out(grid: Grid, apartment: [Int], group: [Int]) {
  require is_connected(grid, apartment)
  claim (every window in apartment { group.has(window) == group.has(apartment[0]) })
    or (any a in apartment {
      any b in apartment {
        group.has(a) and not group.has(b) and grid.are_neighbors(a, b)
      }
    })

  if apartment.size > 1 { leads_out(grid, apartment[..apartment.size - 1], group) }
}

proof fn finished_has_no_exit(board: Board, group: [Int], gap: Gap) {
  require is_finished(board, group)
  claim not is_exit(board, group, gap)
}

pub spec fn has_the_rest(possible: [List<Int>], answer: Answer, found: [List<Int>]) -> Bool {
  every apartment in answer.apartments {
    apartment.size == 0 or is_among(apartment, found) or is_among(apartment, possible)
  }
}

spec fn is_clear_of(shape: [Int], found: [List<Int>]) -> Bool {
  every group in found { are_apart(shape, group) }
}

pub proof fn unfound_is_possible(
  board: Board,
  answer: Answer,
  found: [List<Int>],
  needed: [Int],
  fitting: [List<Int>],
  possible: [List<Int>],
) {
  require allows(board, answer)
    and covers(fitting, answer)
    and lists_the_rest(needed, answer, found)
  require every group in found { is_finished(board, group) }
  require every shape in fitting {
    if needed.has(shape.size) and is_clear_of(shape, found) { possible.has(shape) }
  }

  claim has_the_rest(possible, answer, found)

  apartments_tile(board.clues, answer)
  prove every group in found { is_among(group, answer.apartments) } by {
    finished_is_an_apartment(board, answer, group)
  }
}

pub proof fn home_is_possible(
  board: Board,
  answer: Answer,
  found: [List<Int>],
  possible: [List<Int>],
  window: Int,
) {
  require allows(board, answer) and has_the_rest(possible, answer, found)
  require board.clues.grid.has(window) and (every group in found { not group.has(window) })
  claim is_among(home_of(answer, window), possible.filter(it => it.has(window)))

  apartments_tile(board.clues, answer)
}

spec fn is_only_place(step: Step, possible: [List<Int>], needed: [Int], count: Int) -> Bool {
  :only_place(shape, said) = step.reason else return false
  said == count
    and possible.has(shape)
    and needed.count(it => it == shape.size) == count
    and possible.filter(it => it.size == shape.size).size == count
    and (every mark in step.marks { outlines(mark, shape) })
}

// Each apartment that's left takes a place of its own, so with no more places than that, none is
// spare.
proof fn each_place_is_taken(
  board: Board,
  answer: Answer,
  found: [List<Int>],
  possible: [List<Int>],
  needed: [Int],
  count: Int,
  step: Step,
) {
  require allows(board, answer) and has_the_rest(possible, answer, found)
  require lists_the_rest(needed, answer, found) and is_only_place(step, possible, needed, count)
  require every size: Int { needed.count_of(size) == left_to_find(board, answer, size) }
  claim is_true(step, board, answer)

  if step.reason is :only_place(shape, _) {
    apartments_tile(board.clues, answer)
    spec rest = unfound(answer, found, shape.size)
    spec places = possible.filter(it => it.size == shape.size)
    prove places.has(shape)
    prove rest.size == count and count > 0
    if shape.size > 0 {
      prove are_all_apart(rest)

      none_is_spare(rest, places)
    }

    prove is_among(shape, rest)
    prove is_among(shape, answer.apartments)
    prove every mark in step.marks { agrees(answer, mark) }
  }
}

proof fn none_is_spare(apartments: [List<Int>], places: [List<Int>]) {
  require are_all_apart(apartments) and apartments.size == places.size
  require every apartment in apartments { apartment.size > 0 and is_among(apartment, places) }
  claim every place in places { is_among(place, apartments) }

  pigeonhole_in_range(apartments, it => position(it, places), 0, places.size)
}

spec fn position(apartment: [Int], places: [List<Int>]) -> Int {
  places.find_where(it => is_same(it, apartment)) else -1
}

// Each apartment that's left needs a place of its own.
pub proof fn has_enough_places(
  board: Board,
  answer: Answer,
  found: [List<Int>],
  possible: [List<Int>],
  size: Int,
) {
  require allows(board, answer) and has_the_rest(possible, answer, found) and size > 0
  claim unfound(answer, found, size).size <= possible.count(it => it.size == size)

  apartments_tile(board.clues, answer)
  spec rest = unfound(answer, found, size)
  spec places = possible.filter(it => it.size == size)
  prove are_all_apart(rest)
  each_has_a_place(rest, places)
}

proof fn each_has_a_place(apartments: [List<Int>], places: [List<Int>]) {
  require are_all_apart(apartments)
  require every apartment in apartments { apartment.size > 0 and is_among(apartment, places) }
  claim apartments.size <= places.size

  pigeonhole_in_range(apartments, it => position(it, places), 0, places.size)
}
