import json
import test_tabs { BrowserTab }
import ../driver
import ../rules/samples { wall }

with test_tabs

// Saves marks on the first tower as another tab would while this one is frozen, and hears nothing.
fn save_unheard(tab: BrowserTab, marks: [Mark]) {
  var progress = Progress {}
  progress.record(Address {}, marks, false)
  tab.store(:local, "whose-windows", json.encode(progress), is_heard: false)
}

test "a move in a tab that has slept keeps the marks that were made elsewhere" {
  tab = driver.open()
  save_unheard(tab, [wall(2, 3)])
  driver.tap(tab, 0, 0.5, 1.0)
  tab.reload()
  expect driver.painted_seam(tab, 0, 0.5, 1.0) == "wall"
    and driver.painted_seam(tab, 0, 3.0, 0.5) == "wall"
}
