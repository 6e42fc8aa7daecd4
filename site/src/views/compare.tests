import test_tabs
import ../driver { message, open, tap_gap, tap_window }

with test_tabs

test "comparing two windows names the hour that separates them, and marks nothing" {
  tab = open()
  tab.click("Compare")
  tap_window(tab, 0, "4A")
  tap_window(tab, 1, "3D")
  expect message(tab) == "At 10 pm, 3D is lit and 4A is dark, so they're in different apartments."
  expect tab.is_disabled("Undo")
}

test "matching windows get the same answer, whether or not they share an apartment" {
  tab = open()
  for (other, names) in [("2A", "2A and 2B"), ("2C", "2B and 2C")] {
    tab.click("Compare")
    tap_window(tab, 1, "2B")
    tap_window(tab, 1, other)
    expect message(tab)
      == "So far, no hour separates {names}. That proves nothing: two households can keep the same hours."
  }
}

test "a comparison that's given up leaves taps as they were" {
  tab = open()
  tab.click("Compare")
  tap_window(tab, 0, "4A")
  tab.click("Compare")
  tap_window(tab, 0, "4B")
  expect message(tab) == "4B is in plain view at 6 pm. Only a window in the mist can be switched."
}

test "picking a window twice starts the comparison again, and a tap on bricks does nothing" {
  prompt = "Pick any two windows, to look for an hour that separates them."
  tab = open()
  tab.click("Compare")
  expect message(tab) == prompt
  tap_window(tab, 0, "4A")
  expect message(tab) == "Now pick the other window."
  tap_window(tab, 0, "4A")
  expect message(tab) == prompt
  tap_gap(tab, "4C", "4D")
  expect message(tab) == prompt and tab.is_disabled("Undo")
}
