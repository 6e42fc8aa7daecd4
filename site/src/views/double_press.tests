import test_tabs { BrowserTab, css }
import ../driver { canvas, message, open, point, saved }
import ../rules/board { Mark }

with test_tabs

table Device | width: Int | height: Int {
  mouse      | 1280       | 800
  finger     | 360        | 740
}

fn open_on(device: Device) -> BrowserTab {
  tab = open()
  tab.set_frame_rate(1)
  tab.resize(device.width, device.height)
  tab
}

fn middle(tab: BrowserTab, target: Str) -> (F64, F64) {
  box = tab.bounding_box(target)
  (box.x + box.width / 2.0, box.y + box.height / 2.0)
}

// Presses whatever is at this spot in the window.
fn press(tab: BrowserTab, device: Device, spot: (F64, F64)) {
  page = css(if tab.count(css("dialog")) > 0 { "dialog" } else { "html" })
  box = tab.bounding_box(page)
  (x, y) = (spot.0 - box.x, spot.1 - box.y)
  if device == :mouse {
    tab.point_at(page, x, y)
    tab.pointer_down()
    tab.pointer_up()
  } else {
    tab.finger_down(page, x, y)
    tab.finger_up()
  }
}

test "a double click or a double tap on 4 Vesper Street opens it with no marks" {
  set_time_limit(120s)
  device = each(Device.all)
  tab = open_on(device)
  tab.click("1 Lantern Lane")
  door = middle(tab, "4 Vesper Street, new")
  for _ in 0..2 { press(tab, device, door) }
  expect tab.address() == "/?at=4-vesper" and tab.is_disabled("Start over")
  expect message(tab).starts_with("Find this tower's apartments.")
  tab.click("4 Vesper Street")
  expect tab.is_visible("4 Vesper Street, new")
}

test "on a tower that's open, a double click is two taps" {
  tab = open()
  point(tab, 0, 0.5, 1.5)
  tab.double_click(canvas(0))
  expect saved(tab).board().marks() == [Mark.light(0, 4, :dark)]
}
