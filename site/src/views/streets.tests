import test_tabs { css }
import ../driver {
  canvas, draw_every_wall, fill_every_view, painted_lights, is_revealed, message, open,
  painted_seam, progress, tap,
}

with test_tabs

test "each tower keeps its own marks, across a visit elsewhere and a reload" {
  set_time_limit(120s)
  tab = open()
  tap(tab, 0, 3.0, 0.5)
  tab.click("Compare")
  tab.click("1 Lantern Lane")
  expect tab.is_visible("1 Lantern Lane, started")
  tab.click("2 Gloaming Avenue, new")
  expect tab.address() == "/?at=2-gloaming" and tab.count(css("canvas")) == 4
  expect tab.is_disabled("Undo") and tab.is_disabled("Start over") and tab.count(css("dialog")) == 0
  expect message(tab).starts_with("Find this tower's apartments.")
  tab.back()
  expect painted_seam(tab, 0, 3.0, 0.5) == "wall"
  tab.reload()
  expect painted_seam(tab, 0, 3.0, 0.5) == "wall"
}

test "a solved tower is remembered, and leads on to the next" {
  set_time_limit(120s)
  tab = open()
  draw_every_wall(tab)
  fill_every_view(tab)
  tab.reload()
  expect is_revealed(tab)
  tab.click("Next tower")
  expect not is_revealed(tab)
  tab.click("2 Lantern Lane")
  expect tab.is_visible("1 Lantern Lane, solved")
}

test "two tabs on one tower keep each other's marks" {
  set_time_limit(120s)
  (first, second) = (open(), open())
  tap(first, 0, 0.5, 1.5)
  tap(second, 0, 1.5, 1.5)
  expect first.is_disabled("Undo")
  tap(first, 1, 3.5, 3.5)
  expect progress(second) == "0 of 5 walled in · 9 windows in the mist"
}

test "a bad address or a damaged save opens the first tower afresh" {
  tab = open("/?at=0-nowhere")
  tab.store(:local, "whose-windows", "[oops")
  tab.reload()
  expect tab.is_visible("1 Lantern Lane") and tab.is_disabled("Start over")
}

test "an undo is saved too" {
  tab = open()
  tap(tab, 0, 3.0, 0.5)
  tap(tab, 0, 3.0, 1.5)
  tab.click("Undo")
  tab.reload()
  expect painted_seam(tab, 0, 3.0, 0.5) == "wall" and painted_seam(tab, 0, 3.0, 1.5) == "blank"
}

// logic/pins.tests runs as native code, while this builds the towers in the page's own JavaScript.
test "a link that was shared long ago opens the same tower" {
  set_time_limit(120s)
  (link, totals) = each(
    ("/?at=1-lantern", "4, 2, 0, 4"),
    ("/?at=1-vesper", "0, 3, 1, 1, 4, 4"),
    ("/?at=1-gloaming", "4, 1, 1, 3, 3, 3, 5"),
    ("/?at=1-nocturne", "5, 5, 3, 3, 2, 6, 4, 4"),
  )
  expect open(link).name_of(canvas(0)) == "6 pm. Lit windows on each floor, from the top: {totals}"
}

test "progress that was saved long ago still loads" {
  tab = open()
  wall = `{"seam":[{"first":2,"second":3},"wall"]}`
  link = `{"seam":[{"first":8,"second":12},"link"]}`
  light = `{"light":[1,6,"lit"]}`
  saved = `{"drafts":{"1-lantern":[` + "{wall},{link},{light}" + `]},"solved":["2-vesper"]}`
  tab.store(:local, "whose-windows", saved)
  tab.reload()
  expect painted_seam(tab, 0, 3.0, 0.5) == "wall" and painted_seam(tab, 0, 0.5, 3.0) == "link"
  expect painted_lights(tab, 1) == ".... #.#? ###? ###?"
  tab.click("1 Lantern Lane")
  expect tab.is_visible("2 Vesper Street, solved")
}
