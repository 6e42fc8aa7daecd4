// What it means for a list to have the sizes that are still to be found. Only claims use this.
import ../rules/answers {
  allows, apartment_is_inside, apartments_tile, group_is_inside, home_of, is_among, is_same,
}
import ../rules/board { Board }
import ../rules/grid { Gap }
import ../rules/puzzle { Answer, Clues, obeys_rules, sizes_of }
import ../rules/regions { are_apart, has_all_ways_out, is_region }

// The list has one size for each of the answer's apartments, apart from those that were found.
pub spec fn lists_the_rest(sizes: [Int], answer: Answer, found: [List<Int>]) -> Bool {
  every size: Int { sizes.count_of(size) == unfound(answer, found, size).size }
}

pub spec fn unfound(answer: Answer, found: [List<Int>], size: Int) -> [List<Int>] {
  answer.apartments.filter(it => it.size == size and not is_among(it, found))
}

// The group is both linked up and walled in.
pub spec fn is_finished(board: Board, group: [Int]) -> Bool {
  is_region(board, :group, group)
    and (every window in group { has_all_ways_out(board, :room, group, window) })
}

pub spec fn is_exit(board: Board, group: [Int], gap: Gap) -> Bool {
  board.seam(gap) == :blank and group.has(gap.first) != group.has(gap.second)
}

pub spec fn is_settled(board: Board, apartment: [Int]) -> Bool {
  any group: List<Int> { is_finished(board, group) and is_same(group, apartment) }
}

// How many apartments of this size the answer has that aren't finished on the board.
pub spec fn left_to_find(board: Board, answer: Answer, size: Int) -> Int {
  answer.apartments.count(it => it.size == size and not is_settled(board, it))
}

pub proof fn finished_is_an_apartment(board: Board, answer: Answer, group: [Int]) {
  require allows(board, answer) and is_finished(board, group)
  claim is_among(group, answer.apartments)

  spec home = home_of(answer, group[0])
  apartments_tile(board.clues, answer)
  group_is_inside(board, answer, group, home)
  apartment_is_inside(board, answer, home, group)
  pigeonhole(group, it => it, home)
  pigeonhole(home, it => it, group)
  prove is_same(home, group)
}

pub proof fn nothing_is_found_at_first(clues: Clues, answer: Answer) {
  require obeys_rules(clues, answer)
  claim lists_the_rest(clues.sizes, answer, [])

  prove every size: Int { clues.sizes.count_of(size) == unfound(answer, [], size).size } by {
    permutation_count_of(sizes_of(answer.apartments), clues.sizes, size)
  }
}

// Finding another apartment takes its size off the list.
pub proof fn strike_off(
  clues: Clues,
  answer: Answer,
  sizes: [Int],
  found: [List<Int>],
  windows: List<Int>,
) {
  require obeys_rules(clues, answer) and lists_the_rest(sizes, answer, found)
  require windows.size > 0 and is_among(windows, answer.apartments)
  require every other in found { are_apart(windows, other) }
  claim sizes.has(windows.size)
  claim every at, size in sizes {
    if size == windows.size { lists_the_rest(sizes.without(at), answer, found + [windows]) }
  }

  apartments_tile(clues, answer)
  spec home = answer.apartments.find_where(it => is_same(it, windows)) else 0
  prove is_same(answer.apartments[home], windows)
  prove answer.apartments[home].has(windows[0])

  prove every size: Int {
    unfound(answer, found + [windows], size).size
      == unfound(answer, found, size).size - Int(size == windows.size)
  } by {
    count_differs_at(
      answer.apartments,
      home,
      it => it.size == size and not is_among(it, found),
      it => it.size == size and not is_among(it, found + [windows]),
    )
  }
}
