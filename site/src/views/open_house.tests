import test_tabs { BrowserTab, css, wait }
import ../driver { drag, draw_every_wall, fill_every_view, is_revealed, open, progress, tap_total }
import ../rules/address { Street }

with test_tabs

fn wallpaper_at(tab: BrowserTab, window: Int) -> (F64, F64) {
  box = tab.bounding_box(css("canvas"))
  cell = Layout.fit_cutaway(Street.lantern.grid(), box.width, box.height).cell(window)
  (cell.x + cell.width * 0.35, cell.y + 8.0)
}

fn lit_rooms(tab: BrowserTab) -> Text {
  var text = ""
  for window in 0..16 {
    (x, y) = wallpaper_at(tab, window)
    text.add(if tab.color_at(css("canvas"), x, y).g > 140 { "#" } else { "." })
    if window % 4 == 3 { text.add(" ") }
  }

  text.trim()
}

test "the households appear once both the walls and the views are done" {
  tab = open("/?at=2-lantern")
  drag(tab, 0, [(0.0, 1.0), (1.0, 1.0), (1.0, 3.0), (0.0, 3.0)])
  drag(tab, 0, [(1.0, 2.0), (4.0, 2.0)])
  drag(tab, 0, [(2.0, 0.0), (2.0, 2.0)])
  drag(tab, 0, [(3.0, 2.0), (3.0, 3.0), (2.0, 3.0), (2.0, 4.0)])
  expect progress(tab) == "5 of 5 walled in · 2 windows in the mist" and not is_revealed(tab)

  // No window of the room with 3A is in plain view at 8 pm.
  tap_total(tab, 1, 2)
  expect is_revealed(tab) and tab.count(css(".directory li")) == 5
  tab.click("Solve it again")
  expect progress(tab) == "0 of 5 walled in · 12 windows in the mist"
}

test "the cutaway and the directory follow the hour, and point to each other" {
  set_time_limit(120s)
  tab = open()
  fill_every_view(tab)
  draw_every_wall(tab)
  wait(2600ms)
  expect lit_rooms(tab) == "#### .#.# .... ####" and tab.texts(css(".lit span")) == ["1", "2", "5"]
  tab.click("8 pm")
  wait(200ms)
  expect lit_rooms(tab) == ".... #.#. #### ####" and tab.texts(css(".lit span")) == ["3", "4", "5"]
  expect tab.texts(css("li i")).map(it => it.starts_with("Out"))
    == [true, true, false, false, false]
  (x, y) = wallpaper_at(tab, 11)
  tab.point_at(css("canvas"), x, y)
  expect tab.texts(css(".chosen span")) == ["4"]
}
