import test_tabs { BrowserTab, css }
import ../driver
import ../rules/samples { first_sheet, wall_between }

with test_tabs

test "a move in a tab that has slept keeps the marks that were made elsewhere" {
  tab = driver.open()
  driver.save(tab, first_sheet([wall_between("4C", "4D")]), is_heard: false)
  driver.tap_gap(tab, "4A", "3A")
  tab.reload()
  expect driver.painted_seam(tab, "4A", "3A") == "wall"
    and driver.painted_seam(tab, "4C", "4D") == "wall"
}

type Move = tap | drag | key | hint | undo | redo | start_over_and_undo | visit_and_tap

fn make(tab: BrowserTab, move: Move) {
  match move {
    :tap => driver.tap_gap(tab, "4A", "3A")
    :drag => driver.drag(tab, 0, [(0.0, 1.0), (1.0, 1.0)])
    :key => tab.press_in(css(".panorama"), "s")
    :hint => for key in ["h", "m"] { tab.press(key) }
    :undo => tab.press("ctrl+z")
    :redo => tab.press("ctrl+shift+z")
    :start_over_and_undo => for button in ["Start over", "Undo"] { tab.click(button) }
    :visit_and_tap => {
      for link in ["1 Lantern Lane", "2 Lantern Lane, new"] { tab.click(link) }
      tab.back()
      make(tab, :tap)
    }
  }
}

test "every kind of move starts from the latest save, even one that this tab didn't hear of" {
  set_time_limit(120s)
  tab = driver.open(pace: :calm)

  // These leave something to undo and something to redo.
  for column in ["A", "B"] { driver.tap_gap(tab, "2{column}", "1{column}") }
  tab.click("Undo")

  elsewhere = driver.saved(tab).ordinary.marks() + [wall_between("4C", "4D"), :light(0, 5, :lit)]
  driver.save(tab, first_sheet(elsewhere), is_heard: false)
  move = each(Move.all)
  make(tab, move)
  added: List<Mark> = if move is :undo | :redo | :start_over_and_undo {
    []
  } else {
    [wall_between("4A", "3A")]
  }

  expect Set.of(driver.saved(tab).ordinary.marks()) == Set.of(elsewhere + added)
}

test "a tap on bare bricks means a wall, even if a tab that this one didn't hear has drawn it" {
  tab = driver.open()
  walled = first_sheet([wall_between("4C", "4D")])
  driver.save(tab, walled, is_heard: false)
  driver.tap_gap(tab, "4C", "4D")
  expect driver.saved(tab) == walled
}

test "a hint is about the latest save, even one that this tab didn't hear of" {
  tab = driver.open()
  driver.save(tab, first_sheet([wall_between("4A", "4B")]), is_heard: false)
  tab.press("h")
  expect driver.message(tab) == "There's no wall between 4A and 4B."
}

test "a tab shows what it missed as soon as it's looked at" {
  tab = driver.open()
  tab.hide()
  driver.save(tab, first_sheet([wall_between("4C", "4D")]), is_heard: false)
  tab.show()
  expect driver.painted_seam(tab, "4C", "4D") == "wall"
}

test "a move in a tab that has slept doesn't reopen a tower that was solved elsewhere" {
  tab = driver.open()
  driver.save_win(tab, is_heard: false)
  driver.tap_gap(tab, "4A", "4B")
  tab.reload()
  expect driver.is_revealed(tab)
}

test "moves that can't be saved stay on the board, and are saved once there's room" {
  tab = driver.open()
  tab.set_storage_full(true)
  for column in ["A", "B", "C"] { driver.tap_gap(tab, "2{column}", "1{column}") }
  tab.click("Undo")
  tab.set_storage_full(false)
  driver.tap_gap(tab, "2D", "1D")
  expect driver.saved(tab).ordinary.marks()
    == [wall_between("2A", "1A"), wall_between("2B", "1B"), wall_between("2D", "1D")]
}
