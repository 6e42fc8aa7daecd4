const grid = Grid { floors: 2, columns: 3 }

expect grid.neighbors(1) == [0, 2, 4]
expect grid.gaps().size == 7
expect grid.windows_on(1) == [3, 4, 5]
expect grid.name_of(0) == "2A" and grid.name_of(5) == "1C"
expect grid.window_at(1, 2) == 5 and grid.window_at(0, 3) is none

test "the end of a floor isn't next to the start of the one below" {
  expect not grid.are_neighbors(2, 3)
}

test "neighbors are one step apart" (tower: Grid) {
  for a in 0..tower.size() {
    for b in 0..tower.size() {
      across = (tower.column_of(a) - tower.column_of(b)).abs()
      down = (tower.floor_of(a) - tower.floor_of(b)).abs()
      expect tower.are_neighbors(a, b) == (across + down == 1)
    }
  }
}
