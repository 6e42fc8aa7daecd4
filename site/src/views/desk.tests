import test_tabs { BrowserTab, css }
import ../driver { canvas, color, drag, let_it_paint, message, open, progress, tap_window, wall_in }

with test_tabs

const caveat = "A tick only means the room could fit."

// It's all on the screen, and clear of the list and the advice.
pub fn shows_the_caveat(tab: BrowserTab, width: Int, height: Int) -> Bool {
  box = tab.bounding_box(css(".caveat"))
  tab.is_visible(caveat)
    and not tab.overflows_horizontally(css(".caveat"))
    and box.x + box.width <= F64(width)
    and box.y + box.height <= F64(height)
    and not tab.bounding_boxes(css(".sizes li, .progress, .message")).any(it => it.overlaps(box))
}

// Whether the bricks at each of these places are green.
fn are_green(tab: BrowserTab, places: [(F64, F64)]) -> List<Bool> {
  let_it_paint()
  places.map(((across, down)) => color(tab, 0, across, down)).map(it => it.g > it.r)
}

test "a right room and a wrong one are ticked alike, with words that say what a tick means" {
  set_time_limit(120s)
  (width, height) = each((1280, 800), (920, 740), (360, 740))
  tab = open()
  tab.resize(width, height)
  tower = tab.bounding_box(canvas(0))
  expect not tab.is_visible(caveat)

  // Floor 1 is an apartment, and floor 2 is parts of two.
  for down in [3.0, 2.0] { drag(tab, 0, [(0.0, down), (4.0, down)]) }
  expect tab.texts(css(".walled")) == ["4", "4"]
  expect are_green(tab, [(1.0, 0.5), (1.0, 2.5), (1.0, 3.5)]) == [false, true, true]
  ticked = "4 windows, walled in. {caveat}"
  expect [3, 4, 5].map(it => tab.name_of(css(".sizes li:nth-child({it})")))
    == [ticked, ticked, "4 windows, still to find"]
  expect shows_the_caveat(tab, width, height)

  tab.click("Hint")
  expect tab.is_visible("Rub it out") and shows_the_caveat(tab, width, height)
  expect tab.bounding_box(canvas(0)) == tower
  tab.click("Start over")
  expect not tab.is_visible(caveat)
}

test "a third room of 2 can take the green from an older one, with no warning" {
  set_time_limit(120s)
  tab = open()

  // These are the bricks between 4D and 3D, 3A and 2A, and 4A and 4B.
  bricks = [(3.5, 1.0), (0.5, 2.0), (1.0, 0.5)]
  wall_in(tab, :pair_at_4d)
  wall_in(tab, :pair_at_3a)
  expect progress(tab) == "2 of 5 walled in · 9 windows in the mist"
  expect are_green(tab, bricks) == [true, true, false]

  drag(tab, 0, [(2.0, 0.0), (2.0, 1.0), (1.0, 1.0)])
  expect progress(tab) == "2 of 5 walled in · 11 windows in the mist"
  expect are_green(tab, bricks) == [true, false, true]
  expect message(tab).starts_with("Find this tower's apartments.")
}

test "a broken rule is pointed out at once" {
  tab = open()
  tap_window(tab, 2, "2A")
  expect message(tab) == "At 10 pm, floor 2 has 0 lit windows. Your marks light more than that."
  tab.click("Undo")
  drag(tab, 0, [(2.5, 0.5), (3.5, 0.5)])
  expect message(tab)
    == "The linked group with 4C can't be one apartment. At 10 pm, only part of it would be lit."
}
