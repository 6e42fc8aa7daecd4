// Finds the sets of windows that a board's walls enclose, and those that its links tie together.
import ./board { Board }
import ./grid { Gap }

// A room spreads until it meets walls, while a group only follows links.
pub type Region = room | group

pub fn can_cross(board: Board, kind: Region, from: Int, to: Int) -> Bool {
  seam = board.seam(Gap.between(from, to))
  if kind == :room { seam != :wall } else { seam == :link }
}

pub spec fn is_reached_in_order(board: Board, kind: Region, windows: [Int]) -> Bool {
  every at in 1..windows.size {
    any earlier in 0..at { can_cross(board, kind, windows[earlier], windows[at]) }
  }
}

pub spec fn has_all_ways_out(board: Board, kind: Region, windows: [Int], from: Int) -> Bool {
  every to: Int {
    if can_cross(board, kind, from, to) { windows.has(to) }
  }
}

// Every window that can be reached from the first, each once, and no other.
pub spec fn is_region(board: Board, kind: Region, windows: [Int]) -> Bool {
  windows.size > 0
    and windows.all_distinct(it => it)
    and (every window in windows { board.clues.grid.has(window) })
    and is_reached_in_order(board, kind, windows)
    and (every window in windows { has_all_ways_out(board, kind, windows, window) })
}

pub spec fn are_apart(one: [Int], other: [Int]) -> Bool {
  every window in one { not other.has(window) }
}

pub spec fn are_all_apart(regions: [List<Int>]) -> Bool {
  every i, one in regions {
    every j, other in regions { i == j or are_apart(one, other) }
  }
}

// A region can't be partly inside something that has no way out.
pub proof fn is_all_in_or_all_out(board: Board, kind: Region, windows: [Int], closed: [Int]) {
  require is_reached_in_order(board, kind, windows)
  require every window in closed { has_all_ways_out(board, kind, closed, window) }
  claim every window in windows { closed.has(window) == closed.has(windows[0]) }

  if windows.size > 1 {
    is_all_in_or_all_out(board, kind, windows[..windows.size - 1], closed)
  }
}

pub fn around(board: Board, kind: Region, start: Int) -> List<Int> {
  require board.clues.grid.has(start)
  claim result.first() == start
  claim is_region(board, kind, result)

  var found: List<Int> = [start], explored = 0
  while explored < found.size {
    invariant found.all_distinct(it => it)
    invariant every at in 0..explored { has_all_ways_out(board, kind, found, found[at]) }

    from = found[explored]
    way_out = board.clues.grid.neighbors(from)
      .first_where(to => can_cross(board, kind, from, to) and not found.has(to))
    if way_out is some(to) { found.push(to) } else { explored += 1 }
  }

  found
}

// The regions come in the order of their first windows.
pub fn all(board: Board, kind: Region) -> List<List<Int>> {
  claim every region in result { is_region(board, kind, region) }

  // Each window is in just one of them.
  claim every window in 0..board.clues.grid.size() {
    any region in result { region.has(window) }
  }

  claim are_all_apart(result)

  var regions = List<List<Int>>(), is_taken = List.filled(board.clues.grid.size(), false)
  for start in 0..board.clues.grid.size() {
    invariant every window, taken in is_taken { taken == regions.any(it => it.has(window)) }

    if is_taken[start] { continue }
    region = around(board, kind, start)
    prove every other in regions { are_apart(region, other) and are_apart(other, region) } by {
      is_all_in_or_all_out(board, kind, region, other)
    }

    spec was_taken = is_taken
    for at, window in region {
      invariant every other, taken in is_taken {
        taken == (was_taken[other] or region[..at].has(other))
      }

      is_taken[window] = true
    }

    regions.push(region)
  }

  regions
}

// Two regions that share a window share them all.
pub proof fn overlap_is_whole(board: Board, kind: Region, one: [Int], other: [Int]) {
  require is_region(board, kind, one) and is_region(board, kind, other)
  require not are_apart(one, other)
  claim every window in one { other.has(window) }
  claim every window in other { one.has(window) }
  claim one.size == other.size

  is_all_in_or_all_out(board, kind, one, other)
  is_all_in_or_all_out(board, kind, other, one)
  pigeonhole(one, it => it, other)
  pigeonhole(other, it => it, one)
}
