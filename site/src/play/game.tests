import test_tabs { BrowserTab, css }
import ../driver
import ../rules/samples { first_sheet, wall }

with test_tabs

test "a move in a tab that has slept keeps the marks that were made elsewhere" {
  tab = driver.open()
  driver.save(tab, first_sheet([wall(2, 3)]), is_heard: false)
  driver.tap(tab, 0, 0.5, 1.0)
  tab.reload()
  expect driver.painted_seam(tab, 0, 0.5, 1.0) == "wall"
    and driver.painted_seam(tab, 0, 3.0, 0.5) == "wall"
}

type Move = tap | drag | key | hint | undo | redo | start_over_and_undo | visit_and_tap

fn make(tab: BrowserTab, move: Move) {
  match move {
    :tap => driver.tap(tab, 0, 0.5, 1.0)
    :drag => driver.drag(tab, 0, [(0.0, 1.0), (1.0, 1.0)])
    :key => tab.press_in(css(".panorama"), "s")
    :hint => for key in ["h", "m"] { tab.press(key) }
    :undo => tab.press("ctrl+z")
    :redo => tab.press("ctrl+shift+z")
    :start_over_and_undo => for button in ["Start over", "Undo"] { tab.click(button) }
    :visit_and_tap => {
      for link in ["1 Lantern Lane", "2 Lantern Lane, new"] { tab.click(link) }
      tab.back()
      make(tab, :tap)
    }
  }
}

test "every kind of move starts from the latest save, even one that this tab didn't hear of" {
  set_time_limit(120s)
  tab = driver.open(pace: :calm)

  // These leave something to undo and something to redo.
  for across in [0.5, 1.5] { driver.tap(tab, 0, across, 3.0) }
  tab.click("Undo")

  elsewhere = driver.saved(tab).ordinary.marks() + [wall(2, 3), :light(0, 5, :lit)]
  driver.save(tab, first_sheet(elsewhere), is_heard: false)
  move = each(Move.all)
  make(tab, move)
  added: List<Mark> = if move is :undo | :redo | :start_over_and_undo { [] } else { [wall(0, 4)] }
  expect Set.of(driver.saved(tab).ordinary.marks()) == Set.of(elsewhere + added)
}

test "a tab shows what it missed as soon as it's looked at" {
  tab = driver.open()
  tab.hide()
  driver.save(tab, first_sheet([wall(2, 3)]), is_heard: false)
  tab.show()
  expect driver.painted_seam(tab, 0, 3.0, 0.5) == "wall"
}

test "a move in a tab that has slept doesn't reopen a tower that was solved elsewhere" {
  tab = driver.open()
  driver.save_win(tab, is_heard: false)
  driver.tap(tab, 0, 1.0, 0.5)
  tab.reload()
  expect driver.is_revealed(tab)
}

test "moves that can't be saved stay on the board, and are saved once there's room" {
  tab = driver.open()
  tab.set_storage_full(true)
  for across in [0.5, 1.5, 2.5] { driver.tap(tab, 0, across, 3.0) }
  tab.click("Undo")
  tab.set_storage_full(false)
  driver.tap(tab, 0, 3.5, 3.0)
  expect driver.saved(tab).ordinary.marks() == [wall(8, 12), wall(9, 13), wall(11, 15)]
}
