import test_tabs { BrowserTab, css }
import ../driver {
  canvas, draw_every_wall, is_revealed, liven, message, open, painted_lights, painted_seam,
  progress, save_text, tap_gap, tap_window,
}

with test_tabs

test "each tower keeps its own marks, across a visit elsewhere and a reload" {
  set_time_limit(120s)
  tab = open()
  tap_gap(tab, "4C", "4D")
  tab.click("Compare")
  tab.click("1 Lantern Lane")
  expect tab.is_visible("1 Lantern Lane, started")
  tab.click("2 Gloaming Avenue, new")
  expect tab.address() == "/?at=2-gloaming" and tab.count(css("canvas")) == 4
  expect tab.is_disabled("Undo") and tab.is_disabled("Start over") and tab.count(css("dialog")) == 0
  expect message(tab).starts_with("Find this tower's apartments.")
  tab.back()
  expect painted_seam(tab, "4C", "4D") == "wall"
  tab.reload()
  expect painted_seam(tab, "4C", "4D") == "wall"
}

test "a solved tower is remembered, and leads on to the next" {
  set_time_limit(120s)
  tab = open()
  draw_every_wall(tab)
  tab.reload()
  expect is_revealed(tab)
  tab.click("Next tower")
  expect not is_revealed(tab)
  tab.click("2 Lantern Lane")
  expect tab.is_visible("1 Lantern Lane, solved")
}

// The doors on Lantern Lane, as "Choose a tower" shows them from this tower.
fn lantern_doors(tab: BrowserTab, here: Str) -> Text {
  tab.click(here)
  numbers = tab.texts(css("dialog section:first-of-type .door"))
  tab.click("Close")
  numbers.join(" ")
}

test "a tower from a link is listed for as long as it has marks" {
  set_time_limit(120s)
  (here, first_row) = ("500 Lantern Lane", "1 2 3 4 5 6 7 8")
  tab = open("/?at=500-lantern", pace: :calm)
  expect lantern_doors(tab, here) == first_row
  tap_gap(tab, "4C", "4D")
  for link in [here, "1 Vesper Street, new"] { tab.click(link) }
  expect lantern_doors(tab, "1 Vesper Street") == "{first_row} 500"

  for link in ["1 Vesper Street", "500 Lantern Lane, started"] { tab.click(link) }
  liven(tab)
  expect painted_seam(tab, "4C", "4D") == "wall"
  tab.click("Start over")
  expect lantern_doors(tab, here) == first_row
  tab.click("Undo")
  expect lantern_doors(tab, here) == "{first_row} 500"
}

test "a tower that's solved from its link is listed, and leads on to the first in the rows" {
  set_time_limit(120s)
  tab = open("/?at=12-lantern", pace: :calm)
  while not is_revealed(tab) {
    for key in ["h", "m"] { tab.press(key) }
  }

  expect lantern_doors(tab, "12 Lantern Lane") == "1 2 3 4 5 6 7 8 12"
  tab.click("Next tower")
  expect tab.address() == "/?at=1-lantern"
  tab.click("1 Lantern Lane")
  expect tab.is_visible("12 Lantern Lane, solved")
}

test "the last tower is listed from an old save, and its door holds its whole number on a phone" {
  set_time_limit(120s)
  tab = open(pace: :calm)
  wall = `[{"seam":[{"first":2,"second":3},"wall"]}]`
  drafts = ["9999", "99", "100", "1000", "9998"].map(it => "\"{it}-nocturne\":{wall}").join(",")
  save_text(tab, `{"drafts":{` + drafts + `},"solved":[]}`)
  tab.reload()
  tab.resize(each(360, 601), 740)
  tab.click("1 Lantern Lane")
  doors = "dialog section:nth-of-type(4) .door"
  expect tab.texts(css(doors))[7..].join(" ") == "8 99 100 1000 9998 9999"
  expect tab.is_visible("9999 Nocturne Heights, started")
  expect not tab.overflows_horizontally(css("dialog"))

  boxes = tab.bounding_boxes(css(doors))
  for at, label in tab.bounding_boxes(css("{doors} span")) {
    expect label.width <= boxes[at].width and label.height < 25.0
  }

  // No long number has widened a column of the row above.
  expect boxes[..8].all(it => (it.width - boxes[0].width).abs() < 1.0)
}

test "two tabs on one tower keep each other's marks" {
  set_time_limit(120s)
  (first, second) = (open(), open())
  tap_window(first, 0, "3A")
  tap_window(second, 0, "3B")
  expect first.is_disabled("Undo")
  tap_window(first, 1, "1D")
  expect progress(second) == "0 of 5 walled in · 9 windows in the mist"
}

test "a bad address or a damaged save opens the first tower afresh" {
  tab = open("/?at=0-nowhere")
  save_text(tab, "[oops")
  tab.reload()
  expect tab.is_visible("1 Lantern Lane") and tab.is_disabled("Start over")
}

test "an undo is saved too" {
  tab = open()
  tap_gap(tab, "4C", "4D")
  tap_gap(tab, "3C", "3D")
  tab.click("Undo")
  tab.reload()
  expect painted_seam(tab, "4C", "4D") == "wall" and painted_seam(tab, "3C", "3D") == "blank"
}

// logic/pins.tests runs as native code, while this builds the towers in the page's own JavaScript.
test "a link that was shared long ago opens the same tower" {
  set_time_limit(120s)
  (link, totals) = each(
    ("/?at=1-lantern", "4, 2, 0, 4"),
    ("/?at=1-vesper", "0, 3, 1, 1, 4, 4"),
    ("/?at=1-gloaming", "4, 1, 1, 3, 3, 3, 5"),
    ("/?at=1-nocturne", "5, 5, 3, 3, 2, 6, 4, 4"),
    ("/?at=1-owl", "5, 5, 3, 1, 0"),
  )
  expect open(link).name_of(canvas(0)) == "6 pm. Lit windows on each floor, from the top: {totals}"
}

test "progress that was saved long ago still loads" {
  tab = open()
  wall = `{"seam":[{"first":2,"second":3},"wall"]}`
  link = `{"seam":[{"first":8,"second":12},"link"]}`
  light = `{"light":[1,6,"lit"]}`
  saved = `{"drafts":{"1-lantern":[` + "{wall},{link},{light}" + `]},"solved":["2-vesper"]}`
  save_text(tab, saved)
  tab.reload()
  expect painted_seam(tab, "4C", "4D") == "wall" and painted_seam(tab, "2A", "1A") == "link"
  expect painted_lights(tab, 1) == ".... #.#? ###? ###?"
  tab.click("1 Lantern Lane")
  expect tab.is_visible("2 Vesper Street, solved")
}
