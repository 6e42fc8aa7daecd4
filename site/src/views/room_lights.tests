import test_tabs { BrowserTab, css }
import ../driver {
  color, drag, draw_every_wall, is_revealed, let_it_paint, message, open, painted_lights, progress,
  save, saved, tap_gap, tap_total, tap_window, wall_in,
}
import ../rules/board { Mark }
import ../rules/samples { first_sheet, first_tower, first_trial, true_walls, walls_around }

with test_tabs

fn expect_floor_1_filled_in(tab: BrowserTab) {
  expect painted_lights(tab, 1) == ".... #.?? ###? ####"
  expect painted_lights(tab, 2) == "...# ...# ??.. ####"
  expect progress(tab) == "1 of 5 walled in · 9 windows in the mist"
}

// What a screen reader is told of 1D at 8 pm. The cursor is then moved out of the way.
fn told_of_1d(tab: BrowserTab) -> Text {
  for key in ["2", "down", "down", "down", "right", "right", "right"] {
    tab.press_in(css(".panorama"), key)
  }

  told = tab.texts(css(".cursor")).join("")
  tab.press("up")
  told
}

test "a green room fills itself in, with no mark and no step of Undo" {
  set_time_limit(120s)
  tab = open()
  wall_in(tab, :floor_1)
  expect_floor_1_filled_in(tab)
  expect told_of_1d(tab)
    == "1D at 8 pm: lit, from its room, in the mist, wall above. This floor has 4 lit."
  expect saved(tab).board().marks() == walls_around(:floor_1)

  tab.press("ctrl+z")
  expect progress(tab) == "0 of 5 walled in · 12 windows in the mist"
  expect painted_lights(tab, 1) == ".... #.?? ###? ###?" and tab.is_disabled("Start over")
}

test "a room light is there after a reload, and goes when a wall does" {
  set_time_limit(120s)
  tab = open()
  wall_in(tab, :pair_at_4d)
  for _ in 0..2 {
    expect painted_lights(tab, 1) == ".... #.?. ###? ###?"
    expect progress(tab) == "1 of 5 walled in · 11 windows in the mist"
    tab.reload()
  }

  tap_gap(tab, "4C", "4D")
  expect painted_lights(tab, 1) == ".... #.?? ###? ###?"
  expect progress(tab) == "0 of 5 walled in · 12 windows in the mist"
}

test "a room that isn't green fills in nothing" {
  tab = open()
  drag(tab, 0, [(0.0, 3.0), (3.0, 3.0), (3.0, 4.0)])
  expect saved(tab).board().marks().size == 4
  expect painted_lights(tab, 2) == "...# ...# ??.. ??##"
  expect progress(tab) == "0 of 5 walled in · 12 windows in the mist"
}

test "taps mark a room light lit, then dark, and then leave it to its room" {
  set_time_limit(120s)
  tab = open()
  wall_in(tab, :floor_1)
  tap_window(tab, 1, "1D")
  expect_floor_1_filled_in(tab)
  expect told_of_1d(tab) == "1D at 8 pm: lit, in the mist, wall above. This floor has 4 lit."

  tap_window(tab, 1, "1D")
  expect painted_lights(tab, 1) == ".... #.?? ###? ###."
  expect painted_lights(tab, 2) == "...# ...# ??.. ??##"
  expect progress(tab) == "0 of 5 walled in · 11 windows in the mist"

  tap_window(tab, 1, "1D")
  expect_floor_1_filled_in(tab)
  expect saved(tab).board().marks() == walls_around(:floor_1)
}

// Whether the middle of this window stands out from its glass.
fn wears_a_house(tab: BrowserTab, hour: Int, across: F64, down: F64) -> Bool {
  let_it_paint()
  (middle, edge) = (color(tab, hour, across, down), color(tab, hour, across - 0.17, down + 0.18))
  (middle.r - edge.r).abs() > 100
}

test "a room light differs in shape from a marked one, whether it's lit or dark" {
  set_time_limit(120s)
  tab = open()
  wall_in(tab, :floor_1)
  wall_in(tab, :pair_at_4d)
  expect wears_a_house(tab, 1, 3.5, 3.5) and wears_a_house(tab, 1, 3.5, 1.5)
  for name in ["1D", "3D", "3D"] { tap_window(tab, 1, name) }
  expect painted_lights(tab, 1) == ".... #.?. ###? ####"
  expect not wears_a_house(tab, 1, 3.5, 3.5) and not wears_a_house(tab, 1, 3.5, 1.5)
}

test "an hour stays misted until one of the room's windows is known, and the dots show it all" {
  set_time_limit(120s)
  tab = open("/?at=2-lantern")
  expect progress(tab) == "0 of 5 walled in · 12 windows in the mist"
  drag(tab, 0, [(0.0, 1.0), (1.0, 1.0), (1.0, 3.0), (0.0, 3.0)])
  expect [0, 1, 2].map(hour => painted_lights(tab, hour))
    == ["##?? #?.. ###. ##..", "..## ??## ?..# ?.##", "..## #.## #??? ...."]
  expect progress(tab) == "1 of 5 walled in · 10 windows in the mist"

  for _ in 0..2 { tap_window(tab, 1, "3A") }
  expect painted_lights(tab, 1) == "..## .?## ...# ?.##"
  expect progress(tab) == "1 of 5 walled in · 8 windows in the mist"

  tab.resize(360, 740)
  let_it_paint()
  expect [0.34, 0.5, 0.66].map(across => color(tab, 0, across, 2.27).r) == [255, 5, 255]
}

// Whether the corner of 1D at 8 pm, which is clear of its house, has stripes across it.
fn is_1d_hatched(tab: BrowserTab) -> Bool {
  let_it_paint()
  List.filled_by(8, it => color(tab, 1, 3.27 + F64(it) * 0.025, 3.3)).any(it => it.r < 200)
}

test "a room light that only a trial brings is on trial too, until it's kept" {
  set_time_limit(120s)
  tab = open()
  tab.click("Suppose")
  wall_in(tab, :floor_1)
  expect_floor_1_filled_in(tab)
  expect told_of_1d(tab)
    == "1D at 8 pm: lit on trial, from its room, in the mist, wall above on trial. This floor has 4 lit."
  expect is_1d_hatched(tab) and wears_a_house(tab, 1, 3.5, 3.5)

  tab.click("Take back")
  expect progress(tab) == "0 of 5 walled in · 12 windows in the mist"
  for key in ["ctrl+z", "k"] { tab.press(key) }
  expect_floor_1_filled_in(tab)
  expect saved(tab) == first_sheet(walls_around(:floor_1))
  expect told_of_1d(tab)
    == "1D at 8 pm: lit, from its room, in the mist, wall above. This floor has 4 lit."
  expect not is_1d_hatched(tab)
}

fn is_listed_as_solved(tab: BrowserTab) -> Bool {
  tab.click("1 Lantern Lane")
  is_listed = tab.is_visible("1 Lantern Lane, solved")
  tab.click("Close")
  is_listed
}

test "the last wall solves a tower, in a trial or out" {
  set_time_limit(120s)
  tab = open(pace: :calm)
  if each(false, true) { tab.click("Suppose") }
  draw_every_wall(tab)
  for _ in 0..2 {
    expect is_revealed(tab) and is_listed_as_solved(tab)
    tab.reload()
  }
}

test "an older save that room lights complete is listed as solved once it's opened" {
  set_time_limit(120s)
  tab = open("/?at=2-lantern", pace: :calm)
  walls = true_walls(first_tower())
  save(tab, each(first_sheet(walls), first_trial([], walls)))
  if each(false, true) {
    tab.visit("/")
  } else {
    for link in ["2 Lantern Lane", "1 Lantern Lane, started"] { tab.click(link) }
  }

  expect is_revealed(tab) and is_listed_as_solved(tab)
  tab.click("Next tower")
  expect tab.address() == "/?at=2-lantern" and not is_revealed(tab)
}

test "two tabs that both find an older save complete agree that it's solved, and can start over" {
  set_time_limit(120s)
  tabs = [open(pace: :calm), open(pace: :calm)]
  save(tabs[0], first_sheet(true_walls(first_tower())))
  for tab in tabs { expect is_revealed(tab) and is_listed_as_solved(tab) }
  tabs[1].click("Solve it again")
  for tab in tabs {
    expect progress(tab) == "0 of 5 walled in · 12 windows in the mist"
  }
}

// A circle's fill, which is gold while it's open, dim when it's met and red when it's broken.
fn circle(tab: BrowserTab, hour: Int, down: F64) -> Str {
  let_it_paint()
  match color(tab, hour, 4.16, down).r {
    255 => "open"
    26 => "met"
    229 => "broken"
    else => panic("that's no circle")
  }
}

test "a circle counts the lights of a room that has to be one apartment, and leaves them unmarked" {
  set_time_limit(120s)
  tab = open()
  wall_in(tab, :pair_at_4d)
  expect circle(tab, 1, 1.5) == "open"
  tap_total(tab, 1, 3)
  expect painted_lights(tab, 1) == ".... #.#. ###? ###?" and circle(tab, 1, 1.5) == "met"
  expect saved(tab).board().marks().filter(it => it is :light(_, _, _)) == [Mark.light(1, 6, :lit)]

  tap_window(tab, 1, "3C")
  expect circle(tab, 1, 1.5) == "broken"
  expect message(tab)
    == "No smaller sizes left on the list add up to 2, so a room of that size is one apartment. At 8 pm, floor 3 has 2 lit windows. Your marks leave too many dark."
}

test "a warning that rests on room lights gives the size of every room that's one apartment" {
  tab = open(pace: :calm)
  wall_in(tab, :floor_1)
  wall_in(tab, :pair_at_4d)
  for _ in 0..2 { tap_window(tab, 1, "3C") }
  expect message(tab)
    == "No smaller sizes left on the list add up to 2 or 4, so a room of that size is one apartment. At 8 pm, floor 3 has 2 lit windows. Your marks leave too many dark."
}

test "a circle dims for the lights of any green room, but a tap on it says if they might be wrong" {
  set_time_limit(120s)
  tab = open()
  drag(tab, 0, [(0.0, 1.0), (1.0, 1.0), (1.0, 2.0), (2.0, 2.0), (2.0, 1.0), (3.0, 1.0), (3.0, 0.0)])
  expect painted_lights(tab, 0) == "#### ?#.# ..?? ####"
  tap_total(tab, 0, 3)
  expect painted_lights(tab, 0) == "#### ?#.# ..?? ####"
  expect message(tab).ends_with("a green room that might still be several apartments.")
  for _ in 0..2 { tap_window(tab, 0, "3A") }
  expect circle(tab, 0, 1.5) == "met"
}

// These walls are all right, but the room holds two apartments, and the lower is lit at 6 pm.
test "a green room's wrong lights raise no alarm, and mislead neither a hint nor a circle" {
  set_time_limit(120s)
  tab = open("/?at=1097-lantern")
  drag(tab, 0, [(0.0, 2.0), (2.0, 2.0), (2.0, 4.0)])
  expect painted_lights(tab, 0).ends_with(".... ....") and circle(tab, 0, 3.5) == "open"
  expect message(tab).starts_with("Find this tower's apartments.")
  tab.click("Hint")
  expect tab.is_visible("Mark it") and not message(tab).contains("room")
  tab.press("escape")
  tap_total(tab, 0, 1)
  expect painted_lights(tab, 0).ends_with(".... ##..") and progress(tab).starts_with("0 of 5")
}

test "one hint offers every room light that's certain, and one Undo gives them back to their rooms" {
  set_time_limit(120s)
  tab = open()
  wall_in(tab, :floor_1)
  wall_in(tab, :pair_at_4d)
  wall_in(tab, :pair_at_3a)
  walled = saved(tab)
  lights: List<Mark> = [
    :light(0, 4, :dark), :light(1, 7, :dark), :light(1, 15, :lit), :light(2, 8, :dark),
    :light(2, 12, :lit), :light(2, 13, :lit),
  ]

  tab.click("Hint")
  expect message(tab)
    == "No smaller sizes left on the list add up to 2 or 4, so a room of that size is one apartment. That settles the 6 lights filled in by the rooms with 4D, 3A and 1A."
  tab.click("Mark it")
  expect saved(tab).board().marks() == walled.board().marks() + lights
  expect progress(tab) == "3 of 5 walled in · 6 windows in the mist"
  tab.click("Hint")
  expect message(tab) == "At 6 pm, 4C is lit and 3C is dark, so a wall runs between them."

  tab.click("Undo")
  expect saved(tab) == walled and wears_a_house(tab, 1, 3.5, 3.5)
  expect progress(tab) == "3 of 5 walled in · 6 windows in the mist"
}
