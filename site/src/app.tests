import test_tabs { css }
import ./driver {
  canvas, color, drag, is_revealed, open, painted_lights, painted_seam, pixel, point, progress,
  tap_gap, tap_total, tap_window, wall_in,
}

with test_tabs

test "the first screen has each hour's view, and the list of sizes" {
  tab = open()
  expect tab.texts(css("figcaption")) == ["6 pm", "8 pm", "10 pm"]
  expect painted_lights(tab, 0) == "#### ??.# ..?? ####"
  expect painted_lights(tab, 1) == ".... #.?? ###? ###?"
  expect painted_lights(tab, 2) == "...# ...# ??.. ??##"
  expect tab.texts(css(".sizes li")) == ["2", "2", "4", "4", "4"]
  expect progress(tab) == "0 of 5 walled in · 12 windows in the mist"
}

test "the README's example solves 1 Lantern Lane" {
  set_time_limit(120s)
  tab = open()
  expect [0, 1, 2].map(hour => tab.name_of(canvas(hour)).cut_text(": ").1?.text())
    == [some("4, 2, 0, 4"), some("0, 2, 4, 4"), some("1, 1, 0, 4")]
  wall_in(tab, :floor_1)
  expect progress(tab) == "1 of 5 walled in · 9 windows in the mist"
  wall_in(tab, :pair_at_4d)
  expect painted_lights(tab, 1) == ".... #.?. ###? ####"
  tap_window(tab, 1, "3C")
  expect painted_lights(tab, 1) == ".... #.#. ###? ####"
  drag(tab, 1, [(0.0, 1.0), (1.0, 1.0), (1.0, 2.0), (2.0, 2.0), (2.0, 1.0), (3.0, 1.0)])
  expect tab.texts(css(".walled")) == ["2", "4", "4"] and not is_revealed(tab)
  tap_gap(tab, "2A", "2B")
  expect is_revealed(tab)
}

test "a wall shows at every hour, ticks off a size, and is undone in one step" {
  tab = open()
  wall_in(tab, :pair_at_4d)
  expect painted_seam(tab, "4C", "4D", hour: 2) == "wall"
    and painted_seam(tab, "3D", "2D", hour: 1) == "wall"
  expect tab.texts(css(".walled")) == ["2"]
  tab.click("Undo")
  expect painted_seam(tab, "4C", "4D", hour: 2) == "blank" and tab.is_disabled("Undo")
  tab.click("Redo")
  expect progress(tab) == "1 of 5 walled in · 11 windows in the mist"
}

test "a tap switches a misted window at its own hour, and never one in plain view" {
  tab = open()
  tap_window(tab, 0, "4A")
  expect tab.is_disabled("Undo")
  tap_window(tab, 0, "2D")
  expect painted_lights(tab, 0) == "#### ??.# ..?# ####"
  point(tab, 1, 2.5, 1.5)
  tab.right_click(canvas(1))
  expect painted_lights(tab, 1) == ".... #..? ###? ###?"
}

test "a total is gold while it's open, dim when it's met and red when it's broken" {
  tab = open()
  tap_total(tab, 0, 2)
  tap_window(tab, 2, "2A")
  expect painted_lights(tab, 0) == "#### ??.# .... ####"
  expect [0, 1, 2].map(hour => color(tab, hour, 4.16, 2.5).r) == [26, 255, 229]
}

test "a tap on a total that leaves a choice marks nothing, and says what a circle is for" {
  tab = open()
  tap_total(tab, 0, 3)
  expect tab.is_disabled("Undo")
  expect driver.message(tab)
    == "A circle counts its floor's lit windows, mist and all. Tapping it fills the floor when that leaves no choice."
}

// The same figure on the same floor is painted with the same pixels, whatever the font.
test "each view shows its own totals" {
  tab = open()
  expect tab.name_of(canvas(1)) == "8 pm. Lit windows on each floor, from the top: 0, 2, 4, 4"
  driver.let_it_paint()
  figures =
    [0, 1, 2].map(hour => [4.24, 4.27, 4.3, 4.33].map(across => color(tab, hour, across, 2.53).r))
  expect figures[0] == figures[2] and figures[0] != figures[1]
}

test "a link brings lights with it, and takes them away again" {
  tab = open()
  drag(tab, 1, [(0.5, 3.5), (3.5, 3.5)])
  expect painted_seam(tab, "1B", "1C") == "link"
  expect painted_lights(tab, 2) == "...# ...# ??.. ####"
  expect progress(tab) == "0 of 5 walled in · 9 windows in the mist"
  tap_gap(tab, "1B", "1C")
  expect painted_lights(tab, 2) == "...# ...# ??.. ??##"
}

test "a tap on a light that a link holds says why, and keeps the player's own mark" {
  tab = open()
  tap_window(tab, 2, "1B")
  drag(tab, 2, [(1.5, 3.5), (2.5, 3.5)])
  tap_window(tab, 2, "1B")
  expect driver.message(tab).starts_with("1B takes its light from a linked window")
  tap_gap(tab, "1B", "1C", hour: 2)
  expect painted_lights(tab, 2) == "...# ...# ??.. ?###"
}

test "a tap on a link removes it, even if the hand slips a pixel or two" {
  tab = open()
  drag(tab, 0, [(0.5, 0.5), (1.5, 0.5)])
  drag(tab, 0, [(1.0, 0.48), (1.0, 0.52)])
  expect painted_seam(tab, "4A", "4B") == "blank"
}

test "starting over can be undone" {
  tab = open()
  tap_gap(tab, "3A", "3B")
  tab.click("Start over")
  expect painted_seam(tab, "3A", "3B") == "blank"
  tab.click("Undo")
  expect painted_seam(tab, "3A", "3B") == "wall"
}

test "an interrupted stroke leaves nothing" {
  tab = open()
  (x, top) = pixel(tab, 0, 3.0, 0.1)
  (_, lower) = pixel(tab, 0, 3.0, 1.7)
  tab.finger_down(canvas(0), x, top)
  tab.finger_move(canvas(0), x, lower)
  expect painted_seam(tab, "3C", "3D") == "wall"
  tab.cancel_touch()
  expect painted_seam(tab, "3C", "3D") == "blank" and tab.is_disabled("Undo")
}

test "the rules are a click away" {
  tab = open()
  tab.click("How to play")
  expect tab.is_visible("Matching lights prove nothing.")
  expect tab.is_visible("A tick isn't a verdict.") and tab.has_text(css("dialog"), "turns green")
  tab.press("escape")
  expect tab.count(css("dialog")) == 0
}

test "the rules say that a green room fills itself in" {
  tab = open()
  tab.click("How to play")
  expect tab.is_visible("A green room fills itself in.")
}

test "the rules teach supposing, and list its keys" {
  tab = open()
  for control in ["How to play", "Keyboard"] { tab.click(control) }
  expect tab.has_text(css("dialog"), "at 1 Lantern Lane, suppose a wall between 4A and 4B.")
  expect ["Suppose, which starts a trial", "Keep the trial", "Take the trial back"].all(
    it => tab.is_visible(it)
  )
}

test "random use never breaks the page" {
  set_time_limit(120s)
  tab = open(pace: :calm)
  tab.run_random_steps(30)
  expect tab.count(css("canvas")) > 0
}
