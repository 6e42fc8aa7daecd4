// Why the deductions from the list of sizes are true.
part of by_sizes

proof fn found_means_settled(board: Board, answer: Answer, found: [List<Int>]) {
  require every group in found { is_finished(board, group) }
  require every group: List<Int> {
    if is_finished(board, group) { is_among(group, found) }
  }

  claim every size: Int {
    unfound(answer, found, size).size == left_to_find(board, answer, size)
  } by {
    count_same(
      answer.apartments,
      it => it.size == size and not is_among(it, found),
      it => it.size == size and not is_settled(board, it),
    )
  }

  prove every it in answer.apartments { is_among(it, found) == is_settled(board, it) }
}

// A group that has an exit isn't finished, so if it were a whole apartment, its size would be left.
proof fn grows_through_its_exit(board: Board, answer: Answer, group: [Int], exit: Gap) {
  require allows(board, answer) and is_region(board, :group, group)
  require left_to_find(board, answer, group.size) == 0
  require every gap: Gap { is_exit(board, group, gap) == (gap == exit) }
  claim home_of(answer, group[0]).size > group.size
  claim answer.are_together(exit.first, exit.second)

  spec home = home_of(answer, group[0])
  apartments_tile(board.clues, answer)
  group_is_inside(board, answer, group, home)
  pigeonhole(group, it => it, home)
  prove is_exit(board, group, exit)
  prove if home.size == group.size { is_same(home, group) }
  prove every other: List<Int> {
    if is_finished(board, other) { not is_exit(board, other, exit) }
  } by {
    finished_has_no_exit(board, other, exit)
  }

  prove if is_same(home, group) { is_exit(board, home, exit) and not is_settled(board, home) }
  prove home.size > group.size
  prove not (every window in home { group.has(window) }) by {
    if every window in home { group.has(window) } { pigeonhole(home, it => it, group) }
  }

  prove is_connected(board.clues.grid, home)
  leads_out(board.clues.grid, home, group)
  prove every a in home {
    every b in home {
      if group.has(a) and not group.has(b) and board.clues.grid.are_neighbors(a, b) {
        Gap.between(a, b) == exit
      }
    }
  } by {
    prove answer.are_together(a, b)
    prove not regions.can_cross(board, :group, a, b)
    prove agrees(answer, :seam(Gap.between(a, b), board.seam(Gap.between(a, b))))
    prove is_exit(board, group, Gap.between(a, b))
  }
}

// An apartment that's partly in a group has two neighbors on either side of its edge.
proof fn leads_out(grid: Grid, apartment: [Int], group: [Int]) {
  require is_connected(grid, apartment)
  claim (every window in apartment { group.has(window) == group.has(apartment[0]) })
    or (any a in apartment {
      any b in apartment {
        group.has(a) and not group.has(b) and grid.are_neighbors(a, b)
      }
    })

  if apartment.size > 1 { leads_out(grid, apartment[..apartment.size - 1], group) }
}

proof fn finished_has_no_exit(board: Board, group: [Int], gap: Gap) {
  require is_finished(board, group)
  claim not is_exit(board, group, gap)

  if board.seam(gap) == :blank {
    prove regions.can_cross(board, :room, gap.first, gap.second)
    prove regions.can_cross(board, :room, gap.second, gap.first)
  }
}
