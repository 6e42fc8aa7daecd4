// The face of a tower. Windows are numbered from 0 in reading order, so floor 0 is the top one.
import json { Json }

pub type Floors = Int where 1 <= it <= 9
pub type Columns = Int where 2 <= it <= 6

pub data Grid { floors: Floors, columns: Columns }

// The brickwork between two neighboring windows, where a wall may be hidden.
pub data Gap { first: Int, second: Int }
Gap is Json

pub fn Gap.between(a: Int, b: Int) -> Gap { Gap { first: min(a, b), second: max(a, b) } }

pub fn Gap.is_inside(self, windows: [Int]) -> Bool { windows.has(@first) and windows.has(@second) }

pub fn Grid.size(self) -> Int { @floors * @columns }

pub fn Grid.has(self, window: Int) -> Bool { 0 <= window < @size() }

pub fn Grid.floor_of(self, window: Int) -> Int { window / @columns }

pub fn Grid.column_of(self, window: Int) -> Int { window % @columns }

pub fn Grid.window_at(self, floor: Int, column: Int) -> Int? {
  if 0 <= floor < @floors and 0 <= column < @columns { floor * @columns + column } else { none }
}

pub fn Grid.windows_on(self, floor: Int) -> List<Int> {
  require 0 <= floor < @floors
  claim every window in result { @has(window) }
  claim every window: Int {
    result.has(window) == (@has(window) and @floor_of(window) == floor)
  }

  claim result.size == @columns and result.all_distinct(it => it)

  List.filled_by(@columns, column => floor * @columns + column)
}

pub fn Grid.has_gap(self, gap: Gap) -> Bool {
  if not @has(gap.first) or not @has(gap.second) { return false }
  is_beside = gap.second == gap.first + 1 and @column_of(gap.second) > 0
  is_beside or gap.second == gap.first + @columns
}

// Windows that only touch at a corner aren't neighbors.
pub fn Grid.are_neighbors(self, a: Int, b: Int) -> Bool { @has_gap(Gap.between(a, b)) }

pub proof fn neighbors_are_one_step_apart(grid: Grid, a: Int, b: Int) {
  spec down = (grid.floor_of(a) - grid.floor_of(b)).abs()
  spec across = (grid.column_of(a) - grid.column_of(b)).abs()
  claim grid.are_neighbors(a, b) == (grid.has(a) and grid.has(b) and down + across == 1)
}

pub fn Grid.neighbors(self, window: Int) -> List<Int> {
  require @has(window)
  claim every other: Int { result.has(other) == @are_neighbors(window, other) }

  around = [window - @columns, window - 1, window + 1, window + @columns]
  around.filter(other => @are_neighbors(window, other))
}

pub fn Grid.gaps(self) -> List<Gap> {
  claim every gap: Gap { result.has(gap) == @has_gap(gap) }

  var gaps = List<Gap>()
  for first in 0..@size() {
    invariant every gap: Gap { gaps.has(gap) == (@has_gap(gap) and gap.first < first) }

    for second in [first + 1, first + @columns] {
      if @has_gap(Gap { first, second }) { gaps.push(Gap { first, second }) }
    }
  }

  gaps
}

// Reorders windows so that each is next to an earlier one, as far as that can be done.
pub fn Grid.in_walking_order(self, windows: [Int]) -> List<Int> {
  claim is_permutation(result, windows)

  var left = windows.list(), walked = List<Int>()
  while not left.is_empty() {
    invariant is_permutation(walked + left, windows)

    next = left.find_where(a => walked.any(b => @are_neighbors(a, b))) else 0
    walked.push(left.remove(next))
  }

  walked
}

// People count floors upward, from 1.
pub fn Grid.floor_number(self, floor: Int) -> Int { @floors - floor }

pub fn column_letter(column: Int) -> Str { ["A", "B", "C", "D", "E", "F"][column] }

// What the page calls a window, such as "3B".
pub fn Grid.name_of(self, window: Int) -> Text {
  "{@floor_number(@floor_of(window))}{column_letter(@column_of(window))}"
}
