import test_tabs
import ../driver { color, drag, let_it_paint, message, open, painted_seam, tap }

with test_tabs

test "a hint shows the hour that separates two windows, and can mark the wall" {
  tab = open()
  tab.click("Hint")
  expect message(tab) == "At 8 pm, 3A is lit and 4A is dark, so a wall runs between them."
  let_it_paint()
  expect [0, 1, 2].map(hour => color(tab, hour, 2.4, 3.6).r > 220) == [false, true, false]
  tab.click("Mark it")
  expect painted_seam(tab, 0, 0.5, 1.0) == "wall" and not tab.is_visible("Mark it")
}

test "a hint lapses when the board changes" {
  tab = open()
  tab.click("Hint")
  expect tab.is_visible("Mark it")
  tap(tab, 0, 3.0, 0.5)
  expect not tab.is_visible("Mark it")
}

test "a hint finds a wrong wall, and can rub it out" {
  tab = open()
  tap(tab, 0, 1.0, 0.5)
  tab.click("Hint")
  expect message(tab) == "There's no wall between 4A and 4B."
  tab.click("Rub it out")
  expect painted_seam(tab, 0, 1.0, 0.5) == "blank"
}

test "a broken rule is pointed out at once" {
  tab = open()
  tap(tab, 2, 0.5, 2.5)
  expect message(tab) == "At 10 pm, floor 2 has 0 lit windows. Your marks light more than that."
  tab.click("Undo")
  drag(tab, 0, [(2.5, 0.5), (3.5, 0.5)])
  expect message(tab)
    == "These windows can't be one apartment. At 10 pm, only part of it would be lit."
}

test "comparing two windows names the hour that separates them, and marks nothing" {
  tab = open()
  tab.click("Compare")
  tap(tab, 0, 0.5, 0.5)
  tap(tab, 1, 3.5, 1.5)
  expect message(tab) == "At 10 pm, 3D is lit and 4A is dark, so they're in different apartments."
  expect tab.is_disabled("Undo")
}

test "matching windows get the same answer, whether or not they share an apartment" {
  tab = open()
  for (across, names) in [(0.5, "2A and 2B"), (2.5, "2B and 2C")] {
    tab.click("Compare")
    tap(tab, 1, 1.5, 2.5)
    tap(tab, 1, across, 2.5)
    expect message(tab)
      == "So far, no hour separates {names}. That proves nothing: two households can keep the same hours."
  }
}

test "a comparison that's given up leaves taps as they were" {
  tab = open()
  tab.click("Compare")
  tap(tab, 0, 0.5, 0.5)
  tab.click("Compare")
  tap(tab, 0, 1.5, 0.5)
  expect message(tab) == "4B is in plain view at 6 pm. Only a window in the mist can be switched."
}
