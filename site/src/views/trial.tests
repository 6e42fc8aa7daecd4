import test_tabs { BrowserTab, css, role }
import ../driver {
  color, drag, let_it_paint, message, open, save, saved, tap_gap, tap_window, wall_in,
}
import ../rules/board { Mark }
import ../rules/samples { Home, first_sheet, first_trial, link_between, wall_between }

with test_tabs

const lit_3a = Mark.light(0, 4, :lit)
const lit_3b = Mark.light(0, 5, :lit)

const locked =
  "was marked before this trial, so it can't be changed until you keep the trial or take it back."

fn supposition(tab: BrowserTab) -> Text? {
  tab.texts(css(".trial p")).first()?.strip_prefix("Trial · Supposition: ")?.text()
}

test "a trial spares the ordinary marks, survives a reload, and can be taken back or kept" {
  set_time_limit(120s)
  tab = open(pace: :calm)
  tap_gap(tab, "4C", "4D")
  tab.click("Suppose")
  expect supposition(tab) == "your next mark" and not tab.is_visible("Suppose")
  tap_gap(tab, "4A", "4B")
  tap_window(tab, 0, "3A")
  expect supposition(tab) == "the wall between 4A and 4B"
  tap_gap(tab, "4C", "4D")
  expect message(tab) == "The wall between 4C and 4D {locked}"

  tab.reload()
  expect supposition(tab) == "the wall between 4A and 4B"
  expect saved(tab) == first_trial([wall_between("4C", "4D")], [wall_between("4A", "4B"), lit_3a])
  tab.click("Take back")
  expect supposition(tab) is none and saved(tab) == first_sheet([wall_between("4C", "4D")])
  tab.click(role(:button, "Undo"))
  expect saved(tab) == first_trial([wall_between("4C", "4D")], [wall_between("4A", "4B"), lit_3a])
  tab.click("Keep")
  expect saved(tab) == first_sheet([wall_between("4C", "4D"), wall_between("4A", "4B"), lit_3a])
  tab.click("Hint")
  expect message(tab) == "There's no wall between 4A and 4B."
}

test "no drag, key or linked window changes an ordinary mark in a trial" {
  set_time_limit(120s)
  tab = open(pace: :calm)
  drag(tab, 0, [(0.5, 0.5), (0.5, 1.5), (1.5, 1.5)])
  tap_window(tab, 2, "2A")
  drag(tab, 0, [(0.5, 2.5), (1.5, 2.5)])
  before = [
    link_between("4A", "3A"), link_between("3A", "3B"), link_between("2A", "2B"),
    Mark.light(2, 8, :lit),
  ]
  tab.click("Suppose")

  tap_window(tab, 2, "2B")
  expect message(tab) == "2A at 10 pm {locked}"
  tab.press_in(css(".panorama"), "s")
  expect message(tab) == "The link between 4A and 3A {locked}"
    and saved(tab) == first_trial(before, [])
  drag(tab, 0, [(1.0, 0.0), (1.0, 2.0)])
  expect message(tab) == "The link between 3A and 3B {locked}"
  expect saved(tab) == first_trial(before, [wall_between("4A", "4B")])
}

test "keys start and end a trial, as does starting over, and each is one move" {
  set_time_limit(120s)
  tab = open(pace: :calm)
  tab.press("t")
  expect tab.is_enabled("Start over")
  tab.click(role(:button, "Undo"))
  expect supposition(tab) is none and tab.is_disabled(role(:button, "Undo"))
  tab.click("Redo")
  tap_window(tab, 0, "3B")
  tab.press("t")
  expect supposition(tab) == "3B lit at 6 pm"

  for (ending, left) in [("k", [lit_3b].list()), ("b", []), ("Start over", [])] {
    if ending.size == 1 { tab.press(ending) } else { tab.click(ending) }
    expect saved(tab) == first_sheet(left) and tab.is_visible("Suppose")
    tab.click(role(:button, "Undo"))
    expect saved(tab) == first_trial([], [lit_3b])
  }
}

test "two tabs share a trial, whose marks make the tower started" {
  set_time_limit(120s)
  (first, second) = (open(pace: :calm), open(pace: :calm))
  first.click("Suppose")
  tap_window(first, 0, "3B")
  expect supposition(second) == "3B lit at 6 pm"
  expect driver.progress(second) == "0 of 5 walled in · 11 windows in the mist"
  first.click("1 Lantern Lane")
  expect first.is_visible("1 Lantern Lane, started")

  second.click("Take back")
  expect first.is_visible("1 Lantern Lane, new")
  first.click("Close")
  for tab in [first, second] {
    expect supposition(tab) is none and tab.is_disabled("Start over")
  }
}

// Which of the points along a line are bright, whatever their hue.
fn pattern(tab: BrowserTab, from: (F64, F64), to: (F64, F64)) -> Set<Bool> {
  let_it_paint()
  Set.of(List.filled_by(12, step => {
    share = F64(step) / 11.0
    found = color(tab, 0, from.0 + (to.0 - from.0) * share, from.1 + (to.1 - from.1) * share)
    found.r + found.g + found.b > 500
  }))
}

test "a trial's marks differ in shape from ordinary ones, and a screen reader is told" {
  set_time_limit(120s)
  tab = open()
  for key in ["t", "right", "shift+down", "space", "s"] { tab.press_in(css(".panorama"), key) }
  expect tab.texts(css(".cursor")) == [
    "3B at 6 pm: lit on trial, in the mist, link above on trial, wall below on trial. This floor has 2 lit.",
  ]
  expect tab.texts(css("[role=status] p"))[0] == "Trial · Supposition: the link between 4B and 3B"

  // These run across the light, and along the wall and the link, which the cursor would cover.
  tab.press("left")
  lines = [((1.32, 1.5), (1.68, 1.5)), ((1.1, 2.0), (1.9, 2.0)), ((1.5, 0.85), (1.5, 1.15))]
  for (from, to) in lines { expect pattern(tab, from, to).size == 2 }
  tab.press("k")
  for (from, to) in lines { expect pattern(tab, from, to) == Set.of([true]) }
  tab.press("right")
  expect tab.texts(css(".cursor"))
    == ["3B at 6 pm: lit, in the mist, link above, wall below. This floor has 2 lit."]
}

fn offers(tab: BrowserTab) -> List<Text> { tab.texts(css(".message button")) }

// Takes hints for as long as they offer marks, and leaves the next one up.
fn follow_steps(tab: BrowserTab) {
  tab.press("h")
  while offers(tab) == ["Mark it"] {
    for key in ["m", "h"] { tab.press(key) }
  }
}

test "hints follow a wrong supposition without giving it away, and then rule it out in one move" {
  set_time_limit(120s)
  tab = open(pace: :calm)
  tab.click("Suppose")
  for _ in 0..2 { tap_window(tab, 0, "3B") }
  tab.click("Hint")
  expect supposition(tab) == "3B dark at 6 pm"
  expect message(tab) == "At 8 pm, 3A is lit and 4A is dark, so a wall runs between them."
  follow_steps(tab)
  whole = saved(tab)
  tab.click("Rule it out")
  expect saved(tab) == first_sheet([lit_3b]) and supposition(tab) is none
  tab.click("Undo")
  expect saved(tab) == whole and whole.trial_marks().size > 1
}

test "a trial's hints offer room lights for one room and one hour at a time" {
  set_time_limit(120s)
  tab = open(pace: :calm)
  for home in Home.all { wall_in(tab, home) }
  tab.click("Suppose")
  for (sizes, room, light) in [
    ("2", "4D", "dark at 8 pm"),
    ("2", "3A", "dark at 6 pm"),
    ("2", "3A", "dark at 10 pm"),
    ("2 or 4", "1A", "lit at 8 pm"),
    ("2 or 4", "1A", "lit at 10 pm"),
  ] {
    tab.click("Hint")
    expect message(tab)
      == "No smaller sizes left on the list add up to {sizes}, so a room of that size is one apartment. Part of the room with {room} is {light}, so all of it is."
    tab.click("Mark it")
  }

  tab.click("Hint")
  expect message(tab) == "At 6 pm, 4C is lit and 3C is dark, so a wall runs between them."
}

test "a wall that leaves a window no apartment is ruled out at once" {
  tab = open(pace: :calm)
  tab.click("Suppose")
  tap_gap(tab, "4A", "4B")
  tab.click("Hint")
  expect message(tab)
    == "No apartment left on the list can hold 4A. The supposition can be ruled out."
  expect offers(tab) == ["Rule it out"]
  tab.press("m")
  expect saved(tab) == first_sheet([link_between("4A", "4B")])
}

test "ruling out trusts the ordinary marks, so a wrong one can rule out a right supposition" {
  tab = open(pace: :calm)
  tap_gap(tab, "4A", "4B")
  tab.click("Suppose")
  tap_gap(tab, "4C", "4D")
  tab.click("Hint")
  expect message(tab)
    == "No apartment left on the list can hold 4A. The supposition can be ruled out."
  tab.click("Rule it out")
  expect saved(tab) == first_sheet([wall_between("4A", "4B"), link_between("4C", "4D")])
  tab.click("Hint")
  expect message(tab) == "There's no wall between 4A and 4B."
}

test "of the same two marks, only the wrong one can be ruled out, and only as the supposition" {
  set_time_limit(120s)
  broken = "The linked group with 4A can't be one apartment. At 8 pm, only part of it would be lit."
  tab = open(pace: :calm)
  tab.click("Suppose")
  tap_gap(tab, "4C", "4D")
  drag(tab, 0, [(0.5, 0.5), (0.5, 1.5)])
  tab.click("Hint")
  expect message(tab) == "{broken} This doesn't show which mark is wrong."
    and offers(tab) == ["Take back"]
  tab.press("m")
  expect saved(tab) == first_sheet([])

  tab.click("Suppose")
  drag(tab, 0, [(0.5, 0.5), (0.5, 1.5)])
  tap_gap(tab, "4C", "4D")
  tab.click("Hint")
  expect message(tab).starts_with(broken)
  tab.click("Rule it out")
  expect saved(tab) == first_sheet([wall_between("4A", "3A")])
}

test "hints can solve a tower inside a trial, and the win counts" {
  set_time_limit(120s)
  tab = open(pace: :calm)
  tab.click("Suppose")
  wall_in(tab, :floor_1)
  while not driver.is_revealed(tab) {
    tab.press("h")
    expect offers(tab) == ["Mark it"] and supposition(tab) == "the wall between 2A and 1A"
    tab.press("m")
  }

  tab.click("1 Lantern Lane")
  expect tab.is_visible("1 Lantern Lane, solved")
  for button in ["Close", "Solve it again"] { tab.click(button) }
  expect saved(tab) == first_sheet([]) and supposition(tab) is none and tab.is_visible("Suppose")
}

test "an offer lapses if a tab that this one didn't hear has changed the trial" {
  set_time_limit(120s)
  tab = open(pace: :calm)
  tab.click("Suppose")
  (left, right) = each(("4A", "4B"), ("4C", "4D"))
  tap_gap(tab, left, right)
  tab.click("Hint")
  expect offers(tab).size == 1
  elsewhere = each(first_sheet([]), first_trial([], [lit_3b]))
  save(tab, elsewhere, is_heard: false)
  tab.press("m")
  expect saved(tab) == elsewhere and offers(tab).is_empty()
}

test "on Owl Court, the key that accepts a hint tries marks and rules them out, until it's solved" {
  set_time_limit(120s)
  tab = open("/?at=7-owl", pace: :calm)
  expect tab.texts(css("figcaption")) == ["6 pm", "8 pm", "10 pm"]
  follow_steps(tab)
  expect message(tab)
    == "No ordinary step is left, but the wall between 2A and 2B can be ruled out. Suppose it, and follow it to a broken rule."
  tab.click("Try it")
  expect supposition(tab) == "the wall between 2A and 2B"
  tab.click("Undo")
  expect supposition(tab) is none

  var taken = List<Text>()
  while not driver.is_revealed(tab) {
    tab.press("h")
    taken.append(offers(tab).filter(it => it != "Mark it"))
    tab.press("m")
  }

  expect taken == ["Try it", "Rule it out", "Try it", "Rule it out", "Try it", "Rule it out"]
  tab.click("7 Owl Court")
  expect tab.is_visible("7 Owl Court, solved") and tab.is_visible("Fiendish · 5 floors · 3 views")
}
