import test_tabs { css }
import ../driver {
  draw_every_wall, fill_every_view, is_revealed, message, open, painted_seam, progress, tap,
}

with test_tabs

test "each tower keeps its own marks, across a visit elsewhere and a reload" {
  tab = open()
  tap(tab, 0, 3.0, 0.5)
  tab.click("Compare")
  tab.click("1 Lantern Lane")
  expect tab.is_visible("1 Lantern Lane, started")
  tab.click("2 Gloaming Avenue, new")
  expect tab.address() == "/?at=2-gloaming" and tab.count(css("canvas")) == 4
  expect tab.is_disabled("Undo") and tab.is_disabled("Start over") and tab.count(css("dialog")) == 0
  expect message(tab).starts_with("Find this tower's apartments.")
  tab.back()
  expect painted_seam(tab, 0, 3.0, 0.5) == "wall"
  tab.reload()
  expect painted_seam(tab, 0, 3.0, 0.5) == "wall"
}

test "a solved tower is remembered, and leads on to the next" {
  tab = open()
  draw_every_wall(tab)
  fill_every_view(tab)
  tab.reload()
  expect is_revealed(tab)
  tab.click("Next tower")
  expect not is_revealed(tab)
  tab.click("2 Lantern Lane")
  expect tab.is_visible("1 Lantern Lane, solved")
}

test "two tabs on one tower keep each other's marks" {
  (first, second) = (open(), open())
  tap(first, 0, 0.5, 1.5)
  tap(second, 0, 1.5, 1.5)
  expect first.is_disabled("Undo")
  tap(first, 1, 3.5, 3.5)
  expect progress(second) == "0 of 5 walled in · 9 windows in the mist"
}

test "a bad address or a damaged save opens the first tower afresh" {
  tab = open("/?at=0-nowhere")
  tab.store(:local, "whose-windows", "[oops")
  tab.reload()
  expect tab.is_visible("1 Lantern Lane") and tab.is_disabled("Start over")
}

test "an undo is saved too" {
  tab = open()
  tap(tab, 0, 3.0, 0.5)
  tap(tab, 0, 3.0, 1.5)
  tab.click("Undo")
  tab.reload()
  expect painted_seam(tab, 0, 3.0, 0.5) == "wall" and painted_seam(tab, 0, 3.0, 1.5) == "blank"
}
