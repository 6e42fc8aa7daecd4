import test_tabs { css }
import ../driver { canvas, color, let_it_paint, open, painted_lights, pixel, tap }

with test_tabs

test "a phone shows one hour at a time, and a hint turns to its own" {
  tab = open()
  tab.resize(360, 740)
  expect tab.count(css("canvas")) == 1 and not tab.overflows_horizontally(css("html"))
  tab.click("10 pm")
  tap(tab, 0, 0.5, 3.5)
  expect painted_lights(tab, 0) == "...# ...# ??.. #?##"
  tab.click("Hint")
  expect painted_lights(tab, 0) == ".... #.?? ###? ###?"
}

test "on a phone, dots on each window give its whole evening" {
  tab = open()
  tab.resize(390, 800)
  let_it_paint()
  expect [3.34, 3.5, 3.66].map(across => color(tab, 0, across, 0.27).r > 220) == [true, false, true]
}

test "a finger still works after the phone was turned in the middle of a stroke" {
  tab = open()
  tab.resize(844, 600)
  (x, y) = pixel(tab, 2, 3.0, 0.1)
  tab.finger_down(canvas(2), x, y)
  tab.resize(390, 844)
  tab.finger_up()
  (left, lower) = pixel(tab, 0, 0.5, 1.5)
  tab.finger_down(canvas(0), left, lower)
  tab.finger_up()
  expect painted_lights(tab, 0) == "#### #?.# ..?? ####"
}
