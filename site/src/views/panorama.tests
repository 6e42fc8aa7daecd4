import test_tabs { BrowserTab, css }
import ../driver {
  canvas, color, let_it_paint, open, painted_lights, painted_seam, pixel, point, save_text,
  save_win, tap_window,
}

with test_tabs

test "a phone shows one hour at a time, and a hint turns to its own" {
  tab = open()
  tab.resize(360, 740)
  expect tab.count(css("canvas")) == 1 and not tab.overflows_horizontally(css("html"))
  tab.click("10 pm")
  tap_window(tab, 0, "1A")
  expect painted_lights(tab, 0) == "...# ...# ??.. #?##"
  tab.click("Hint")
  expect painted_lights(tab, 0) == ".... #.?? ###? ###?"
}

test "on a phone, dots on each window give its whole evening" {
  tab = open()
  tab.resize(390, 800)
  let_it_paint()
  expect [3.34, 3.5, 3.66].map(across => color(tab, 0, across, 0.27).r > 220) == [true, false, true]
}

test "a finger still works after the phone was turned in the middle of a stroke" {
  tab = open()
  tab.resize(844, 600)
  (x, y) = pixel(tab, 2, 3.0, 0.1)
  tab.finger_down(canvas(2), x, y)
  tab.resize(390, 844)
  tab.finger_up()
  (left, lower) = pixel(tab, 0, 0.5, 1.5)
  tab.finger_down(canvas(0), left, lower)
  tab.finger_up()
  expect painted_lights(tab, 0) == "#### #?.# ..?? ####"
}

type Interruption = wider_screen | hour_key | hint | solved_elsewhere | going_back

fn interrupt(tab: BrowserTab, how: Interruption) {
  match how {
    :wider_screen => tab.resize(700, 800)
    :hour_key => for key in ["2", "1"] { tab.press_in(css(".panorama"), key) }
    :hint => for key in ["h", "escape", "1"] { tab.press_in(css(".panorama"), key) }
    :solved_elsewhere => {
      save_win(tab)
      save_text(tab, "\{}")
    }
    :going_back => {
      tab.back()
      tab.forward()
    }
  }
}

test "whatever takes a canvas away ends the stroke on it, and leaves the tower ready for the next" {
  set_time_limit(120s)
  tab = open("/?at=2-lantern")
  tab.resize(500, 800)
  for link in ["2 Lantern Lane", "1 Lantern Lane, new"] { tab.click(link) }
  point(tab, 0, 3.0, 0.1)
  tab.pointer_down()
  point(tab, 0, 3.0, 1.0)
  expect painted_seam(tab, "4C", "4D") == "wall"

  interrupt(tab, each(Interruption.all))
  tab.point_at(css("h1"), 5.0, 5.0)
  tab.pointer_up()
  expect painted_seam(tab, "4C", "4D") == "blank" and tab.is_disabled("Undo")

  (x, y) = pixel(tab, 0, 0.5, 1.5)
  tab.finger_down(canvas(0), x, y)
  tab.finger_up()
  expect painted_lights(tab, 0) == "#### #?.# ..?? ####"
}

type Perch = window | bricks | total | sky | another_hour | message | disabled_button

fn touch(tab: BrowserTab, perch: Perch, finger: Int) {
  (target, (x, y)) = match perch {
    :window => (canvas(0), pixel(tab, 0, 0.5, 1.5))
    :bricks => (canvas(0), pixel(tab, 0, 3.0, 0.5))
    :total => (canvas(0), pixel(tab, 0, 4.3, 2.5))
    :sky => (canvas(0), pixel(tab, 0, 2.0, -1.0))
    :another_hour => (canvas(1), pixel(tab, 1, 2.5, 1.5))
    :message => (css(".message"), (20.0, 20.0))
    :disabled_button => (css(".history"), (90.0, 20.0))
  }

  tab.finger_down(target, x, y, finger: finger)
}

test "two fingers mark nothing, wherever they land and whichever is lifted first" {
  set_time_limit(120s)
  tab = open(pace: :calm)
  (on_tower, lifted_first) = (each(Perch.window, Perch.bricks, Perch.total), each(1, 2))
  for other in Perch.all.filter(it => it != on_tower) {
    for (first, second) in [(on_tower, other), (other, on_tower)] {
      touch(tab, first, 1)
      touch(tab, second, 2)
      for finger in [lifted_first, 3 - lifted_first] { tab.finger_up(finger: finger) }
      expect tab.is_disabled("Undo")
    }
  }

  touch(tab, on_tower, 1)
  tab.finger_up()
  expect tab.is_enabled("Undo")
}

test "a second finger ends a stroke, and nothing more is drawn until every finger is lifted" {
  set_time_limit(120s)
  tab = open()
  (x, y) = pixel(tab, 0, 3.0, 2.0)
  touch(tab, :bricks, 1)
  tab.finger_move(canvas(0), x, y)
  expect painted_seam(tab, "3C", "3D") == "wall"
  for _ in 0..2 {
    touch(tab, :window, 2)
    expect painted_seam(tab, "3C", "3D") == "blank"
    tab.finger_up(finger: 2)
  }

  tab.finger_move(canvas(0), x, y + 100.0)
  tab.finger_up()
  expect tab.is_disabled("Undo")
}

test "on a phone that's held sideways, a swipe on the sky scrolls down to the list and the tools" {
  set_time_limit(120s)
  tab = open("/?at=1-nocturne", pace: :calm)
  tab.resize(740, 360)
  tab.finger_down(canvas(0), 60.0, 300.0)
  tab.finger_move(canvas(0), 60.0, 20.0)
  tab.finger_up()
  expect tab.bounding_box(css(".sizes")).y < 360.0
}

test "a swipe draws if it starts on the tower, scrolls if it starts beside it, and never does both" {
  set_time_limit(120s)
  tab = open(pace: :calm)
  tab.resize(each(640, 900), 280)
  (across, is_on_tower) = each((-0.8, false), (0.5, true), (1.0, true), (5.1, false))
  ((x, from), (_, to)) = (pixel(tab, 0, across, 2.5), pixel(tab, 0, across, 0.5))
  tab.finger_down(canvas(0), x, from)
  top = tab.bounding_box(css("h1")).y
  tab.finger_move(canvas(0), x, to)
  tab.finger_up()
  expect tab.is_enabled("Undo") == is_on_tower
  expect (tab.bounding_box(css("h1")).y == top) == is_on_tower
}
