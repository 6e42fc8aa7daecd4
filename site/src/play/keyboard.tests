import test_tabs { css }
import ../driver { message, open, painted_lights, painted_seam, point }

with test_tabs

test "the keys draw walls, links and lights, and the cursor is read out" {
  tab = open()
  tab.focus(css(".panorama"))
  for key in ["up", "right", "shift+down", "a", "right", "2", "space", "4"] { tab.press(key) }
  expect painted_seam(tab, "4B", "3B") == "link" and painted_seam(tab, "3A", "3B") == "wall"
  expect painted_lights(tab, 1) == ".... #.#? ###? ###?"
  for key in ["left", "1"] { tab.press(key) }
  expect tab.texts(css(".cursor"))
    == ["3B at 6 pm: lit, in the mist, link above, wall left. This floor has 2 lit."]
}

test "Enter takes a misted window through lit, dark and unmarked" {
  tab = open()
  tab.focus(css(".panorama"))
  tab.press("down")
  for light in ["#", ".", "?"] {
    tab.press("enter")
    expect painted_lights(tab, 0) == "#### {light}?.# ..?? ####"
  }
}

test "shortcuts ask for a hint, take it and undo it" {
  tab = open()
  tab.press("h")
  expect message(tab).starts_with("At 8 pm")
  tab.press("m")
  expect painted_seam(tab, "4A", "3A") == "wall"
  tab.press("ctrl+z")
  expect painted_seam(tab, "4A", "3A") == "blank"
}

test "Escape abandons a stroke" {
  tab = open()
  point(tab, 0, 3.0, 0.0)
  tab.pointer_down()
  point(tab, 0, 3.0, 2.0)
  tab.press("escape")
  tab.pointer_up()
  expect tab.is_disabled("Undo")
}

test "the keys work after a click on the tower, where it shows one hour at a time" {
  tab = open()
  tab.resize(500, 800)
  driver.tap_window(tab, 0, "3A")
  tab.press("s")
  expect painted_seam(tab, "4A", "3A") == "wall"
}

test "every stop of Tab that holds the tower plays it, and loses its cursor with the focus" {
  tab = open()
  tab.resize(each(500, 1280), 800)
  tab.focus("How to play")
  tab.press("tab")
  while not tab.is_focused("Hint") {
    if tab.count(css(":focus canvas")) > 0 {
      tab.press("s")
      expect tab.texts(css(".cursor")) == ["4A at 6 pm: lit, wall below. This floor has 4 lit."]
      tab.press("ctrl+z")
    }

    tab.press("tab")
    expect tab.texts(css(".cursor")) == [""]
  }

  expect tab.is_enabled("Redo")
}

test "the arrow keys on the hours' tabs pick an hour, and leave the tower alone" {
  tab = open()
  tab.resize(500, 800)
  tab.press_in("6 pm", "right")
  expect tab.is_focused("8 pm") and tab.texts(css(".cursor")) == [""]
}
