// What Hint says and does outside a trial. screen_sizes.tests sees that its words fit.
import test_tabs { BrowserTab }
import ../driver {
  color, drag, let_it_paint, liven, message, open, open_after_hints, painted_seam, saved, tap_gap,
  tap_window, wall_in,
}
import ../rules/address { Address }

with test_tabs

test "a hint shows the hour that separates two windows, and can mark the wall" {
  tab = open()
  tab.click("Hint")
  expect message(tab) == "At 8 pm, 3A is lit and 4A is dark, so a wall runs between them."
  let_it_paint()
  expect [0, 1, 2].map(hour => color(tab, hour, 2.4, 3.6).r > 220) == [false, true, false]
  tab.click("Mark it")
  expect painted_seam(tab, "4A", "3A") == "wall" and not tab.is_visible("Mark it")
}

test "a hint calls a walled room one apartment only with a reason from the list" {
  tab = open()
  wall_in(tab, :floor_1)
  tab.click("Hint")
  expect message(tab) == "At 8 pm, 3A is lit and 4A is dark, so a wall runs between them."
  wall_in(tab, :pair_at_4d)
  tab.click("Hint")
  expect message(tab)
    == "No smaller sizes left on the list add up to 2 or 4, so a room of that size is one apartment. That settles the 4 lights filled in by the rooms with 4D and 1A."
}

test "the windows that a hint names are those that it leaves unshaded" {
  tab = open_after_hints(Address {}, 24)
  liven(tab)
  before = brightness(tab)
  tab.click("Hint")
  expect message(tab).contains("can be in is 3A and 2A.")
  let_it_paint()
  after = brightness(tab)
  expect List.filled_by(16, it => Int(it)).filter(it => 4 * after[it] > 3 * before[it]) == [4, 8]
}

fn brightness(tab: BrowserTab) -> List<Int> {
  List
    .filled_by(16, it => color(tab, 0, F64(it % 4) + 0.33, F64(it / 4) + 0.68))
    .map(it => it.r + it.g + it.b)
}

test "a hint lapses when the board changes" {
  tab = open()
  tab.click("Hint")
  expect tab.is_visible("Mark it")
  tap_gap(tab, "4C", "4D")
  expect not tab.is_visible("Mark it")
}

test "a hint finds a wrong wall, and can rub it out" {
  tab = open()
  tap_gap(tab, "4A", "4B")
  tab.click("Hint")
  expect message(tab) == "There's no wall between 4A and 4B."
  tab.click("Rub it out")
  expect painted_seam(tab, "4A", "4B") == "blank"
}

test "hints rub out a wrong link and then a wrong light, and leave no mark" {
  tab = open(pace: :calm)
  drag(tab, 0, [(0.5, 2.5), (1.5, 2.5)])
  tap_window(tab, 0, "3A")
  for words in ["2A and 2B aren't in the same apartment.", "3A isn't lit at 6 pm."] {
    tab.click("Hint")
    expect message(tab) == words
    tab.click("Rub it out")
  }

  expect saved(tab).board().marks().is_empty()
}
