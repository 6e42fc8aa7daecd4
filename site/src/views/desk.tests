import test_tabs { BrowserTab, css }
import ../driver { canvas, color, drag, let_it_paint, message, open, tap_window }

with test_tabs

const caveat = "A tick only means the room could fit."

// It's all on the screen, and clear of the list and the advice.
pub fn shows_the_caveat(tab: BrowserTab, width: Int, height: Int) -> Bool {
  box = tab.bounding_box(css(".caveat"))
  tab.is_visible(caveat)
    and not tab.overflows_horizontally(css(".caveat"))
    and box.x + box.width <= F64(width)
    and box.y + box.height <= F64(height)
    and not tab.bounding_boxes(css(".sizes li, .progress, .message")).any(it => it.overlaps(box))
}

test "a right room and a wrong one are ticked alike, with words that say what a tick means" {
  set_time_limit(120s)
  (width, height) = each((1280, 800), (920, 740), (360, 740))
  tab = open()
  tab.resize(width, height)
  tower = tab.bounding_box(canvas(0))
  expect not tab.is_visible(caveat)

  // Floor 1 is an apartment, and floor 2 is parts of two.
  for down in [3.0, 2.0] { drag(tab, 0, [(0.0, down), (4.0, down)]) }
  let_it_paint()
  expect tab.texts(css(".walled")) == ["4", "4"]
  bricks = [0.5, 2.5, 3.5].map(down => color(tab, 0, 1.0, down))
  expect bricks.map(it => it.g > it.r) == [false, true, true]
  ticked = "4 windows, walled in. {caveat}"
  expect [3, 4, 5].map(it => tab.name_of(css(".sizes li:nth-child({it})")))
    == [ticked, ticked, "4 windows, still to find"]
  expect shows_the_caveat(tab, width, height)

  tab.click("Hint")
  expect tab.is_visible("Rub it out") and shows_the_caveat(tab, width, height)
  expect tab.bounding_box(canvas(0)) == tower
  tab.click("Start over")
  expect not tab.is_visible(caveat)
}

test "a broken rule is pointed out at once" {
  tab = open()
  tap_window(tab, 2, "2A")
  expect message(tab) == "At 10 pm, floor 2 has 0 lit windows. Your marks light more than that."
  tab.click("Undo")
  drag(tab, 0, [(2.5, 0.5), (3.5, 0.5)])
  expect message(tab)
    == "The linked group with 4C can't be one apartment. At 10 pm, only part of it would be lit."
}
