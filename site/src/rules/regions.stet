// Finds the sets of windows that a board's walls enclose, and those that its links tie together.
import ./board { Board }
import ./grid { Gap }

// A room spreads until it meets walls, while a group only follows links.
pub type Region = room | group

pub fn can_cross(board: Board, kind: Region, from: Int, to: Int) -> Bool {
  seam = board.seam(Gap.between(from, to))
  if kind == :room { seam != :wall } else { seam == :link }
}

pub spec fn is_reached_in_order(board: Board, kind: Region, windows: [Int]) -> Bool {
  every at in 1..windows.size {
    any earlier in 0..at { can_cross(board, kind, windows[earlier], windows[at]) }
  }
}

spec fn has_all_ways_out(board: Board, kind: Region, windows: [Int], from: Int) -> Bool {
  every to: Int {
    if can_cross(board, kind, from, to) { windows.has(to) }
  }
}

// Every window that can be reached from `start`, and no other.
pub fn around(board: Board, kind: Region, start: Int) -> List<Int> {
  require board.clues.grid.has(start)
  claim result.first() == start
  claim every window in result { board.clues.grid.has(window) }
  claim is_reached_in_order(board, kind, result)
  claim every window in result { has_all_ways_out(board, kind, result, window) }

  var found: List<Int> = [start], explored = 0
  while explored < found.size {
    invariant 0 <= explored <= found.size and found.first() == start
    invariant every window in found { board.clues.grid.has(window) }
    invariant is_reached_in_order(board, kind, found)
    invariant every at in 0..explored { has_all_ways_out(board, kind, found, found[at]) }

    from = found[explored]
    way_out = board.clues.grid.neighbors(from)
      .first_where(to => can_cross(board, kind, from, to) and not found.has(to))
    if way_out is some(to) { found.push(to) } else { explored += 1 }
  }

  found
}

// The regions come in the order of their first windows.
pub fn all(board: Board, kind: Region) -> List<List<Int>> {
  var regions = List<List<Int>>(), is_taken = List.filled(board.clues.grid.size(), false)
  for start in 0..board.clues.grid.size() {
    if is_taken[start] { continue }
    region = around(board, kind, start)
    for window in region { is_taken[window] = true }
    regions.push(region)
  }

  regions
}
