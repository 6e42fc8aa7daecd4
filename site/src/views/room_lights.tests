import test_tabs { BrowserTab, css }
import ../driver { color, drag, let_it_paint, open, painted_lights, progress, saved, tap }
import ../rules/board { Mark }
import ../rules/samples { wall }

with test_tabs

const walls_above_floor_1: List<Mark> = [wall(8, 12), wall(9, 13), wall(10, 14), wall(11, 15)]

fn wall_in_floor_1(tab: BrowserTab) { drag(tab, 0, [(0.0, 3.0), (4.0, 3.0)]) }

fn expect_floor_1_filled_in(tab: BrowserTab) {
  expect painted_lights(tab, 1) == ".... #.?? ###? ####"
  expect painted_lights(tab, 2) == "...# ...# ??.. ####"
  expect progress(tab) == "1 of 5 walled in · 9 windows in the mist"
}

// What a screen reader is told of 1D at 8 pm. The cursor is then moved out of the way.
fn told_of_1d(tab: BrowserTab) -> Text {
  for key in ["2", "down", "down", "down", "right", "right", "right"] {
    tab.press_in(css(".panorama"), key)
  }

  told = tab.texts(css(".cursor")).join("")
  tab.press("up")
  told
}

test "a green room fills itself in, with no mark and no step of Undo" {
  set_time_limit(120s)
  tab = open()
  wall_in_floor_1(tab)
  expect_floor_1_filled_in(tab)
  expect told_of_1d(tab)
    == "1D at 8 pm: lit, from its room, in the mist, wall above. This floor has 4 lit."
  expect saved(tab).board().marks() == walls_above_floor_1

  tab.press("ctrl+z")
  expect progress(tab) == "0 of 5 walled in · 12 windows in the mist"
  expect painted_lights(tab, 1) == ".... #.?? ###? ###?" and tab.is_disabled("Start over")
}

test "a room light is there after a reload, and goes when a wall does" {
  set_time_limit(120s)
  tab = open()
  drag(tab, 0, [(3.0, 0.0), (3.0, 2.0), (4.0, 2.0)])
  for _ in 0..2 {
    expect painted_lights(tab, 1) == ".... #.?. ###? ###?"
    expect progress(tab) == "1 of 5 walled in · 11 windows in the mist"
    tab.reload()
  }

  tap(tab, 0, 3.0, 0.5)
  expect painted_lights(tab, 1) == ".... #.?? ###? ###?"
  expect progress(tab) == "0 of 5 walled in · 12 windows in the mist"
}

test "a room that isn't green fills in nothing" {
  tab = open()
  drag(tab, 0, [(0.0, 3.0), (3.0, 3.0), (3.0, 4.0)])
  expect saved(tab).board().marks().size == 4
  expect painted_lights(tab, 2) == "...# ...# ??.. ??##"
  expect progress(tab) == "0 of 5 walled in · 12 windows in the mist"
}

test "taps mark a room light lit, then dark, and then leave it to its room" {
  set_time_limit(120s)
  tab = open()
  wall_in_floor_1(tab)
  tap(tab, 1, 3.5, 3.5)
  expect_floor_1_filled_in(tab)
  expect told_of_1d(tab) == "1D at 8 pm: lit, in the mist, wall above. This floor has 4 lit."

  tap(tab, 1, 3.5, 3.5)
  expect painted_lights(tab, 1) == ".... #.?? ###? ###."
  expect painted_lights(tab, 2) == "...# ...# ??.. ??##"
  expect progress(tab) == "0 of 5 walled in · 11 windows in the mist"

  tap(tab, 1, 3.5, 3.5)
  expect_floor_1_filled_in(tab)
  expect saved(tab).board().marks() == walls_above_floor_1
}

// Whether the middle of this window stands out from its glass.
fn wears_a_house(tab: BrowserTab, hour: Int, across: F64, down: F64) -> Bool {
  let_it_paint()
  (middle, edge) = (color(tab, hour, across, down), color(tab, hour, across - 0.17, down + 0.18))
  (middle.r - edge.r).abs() > 100
}

test "a room light differs in shape from a marked one, whether it's lit or dark" {
  set_time_limit(120s)
  tab = open()
  wall_in_floor_1(tab)
  drag(tab, 0, [(3.0, 0.0), (3.0, 2.0), (4.0, 2.0)])
  expect wears_a_house(tab, 1, 3.5, 3.5) and wears_a_house(tab, 1, 3.5, 1.5)
  for down in [3.5, 1.5, 1.5] { tap(tab, 1, 3.5, down) }
  expect painted_lights(tab, 1) == ".... #.?. ###? ####"
  expect not wears_a_house(tab, 1, 3.5, 3.5) and not wears_a_house(tab, 1, 3.5, 1.5)
}

test "an hour stays misted until one of the room's windows is known, and the dots show it all" {
  set_time_limit(120s)
  tab = open("/?at=2-lantern")
  expect progress(tab) == "0 of 5 walled in · 12 windows in the mist"
  drag(tab, 0, [(0.0, 1.0), (1.0, 1.0), (1.0, 3.0), (0.0, 3.0)])
  expect [0, 1, 2].map(hour => painted_lights(tab, hour))
    == ["##?? #?.. ###. ##..", "..## ??## ?..# ?.##", "..## #.## #??? ...."]
  expect progress(tab) == "1 of 5 walled in · 10 windows in the mist"

  for _ in 0..2 { tap(tab, 1, 0.5, 1.5) }
  expect painted_lights(tab, 1) == "..## .?## ...# ?.##"
  expect progress(tab) == "1 of 5 walled in · 8 windows in the mist"

  tab.resize(360, 740)
  let_it_paint()
  expect [0.34, 0.5, 0.66].map(across => color(tab, 0, across, 2.27).r) == [255, 5, 255]
}
