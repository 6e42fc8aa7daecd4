import test_tabs { BrowserTab, css, wait }
import ../driver { canvas, message, open, phone, pixel, point, save_win, saved, saved_text }
import ../rules/address { Address, Street }
import ../rules/board { Mark }

with test_tabs

table Device | size: (Int, Int) {
  mouse      | (1280, 800)
  finger     | phone
}

fn middle(tab: BrowserTab, target: Str) -> (F64, F64) {
  box = tab.bounding_box(target)
  (box.x + box.width / 2.0, box.y + box.height / 2.0)
}

// Presses whatever is at this spot in the window.
fn press(tab: BrowserTab, device: Device, spot: (F64, F64)) {
  page = css(if tab.count(css("dialog")) > 0 { "dialog" } else { "html" })
  box = tab.bounding_box(page)
  (x, y) = (spot.0 - box.x, spot.1 - box.y)
  if device == :mouse {
    tab.point_at(page, x, y)
    tab.pointer_down()
    tab.pointer_up()
  } else {
    tab.finger_down(page, x, y)
    tab.finger_up()
  }
}

test "a double click or a double tap on 4 Vesper Street opens it with no marks" {
  set_time_limit(120s)
  device = each(Device.all)
  tab = open(pace: :calm, size: device.size)
  tab.click("1 Lantern Lane")
  door = middle(tab, "4 Vesper Street, new")
  for _ in 0..2 { press(tab, device, door) }
  expect tab.address() == "/?at=4-vesper" and tab.is_disabled("Start over")
  expect message(tab).starts_with("Find this tower's apartments.")
  tab.click("4 Vesper Street")
  expect tab.is_visible("4 Vesper Street, new")
}

// The first half has to do something, and the second nothing.
fn expect_to_count_once(tab: BrowserTab, device: Device, spot: (F64, F64)) {
  before = shown_and_saved(tab)
  press(tab, device, spot)
  after = shown_and_saved(tab)
  wait(200ms)
  press(tab, device, (spot.0 + 3.0, spot.1 - 3.0))
  expect after != before and shown_and_saved(tab) == after
  wait(1s)
}

fn shown_and_saved(tab: BrowserTab) -> (Text, Text?) { (tab.screen(), saved_text(tab)) }

test "on every street, a double press on an address does just what a single one does" {
  set_time_limit(120s)
  (device, street) = (each(Device.all), each(Street.all))
  tab = open(pace: :calm, size: device.size)
  for number in [2, 5, 8] {
    tab.click(css("main > header button:first-of-type"))
    expect_to_count_once(tab, device, middle(tab, "{number} {street.title}, new"))
  }
}

test "a double press that closes a dialog doesn't reach the tower behind it" {
  set_time_limit(120s)
  (device, opener) = (each(Device.all), each("1 Lantern Lane", "How to play"))
  tab = open(pace: :calm)
  (tower, (x, y)) = (tab.bounding_box(canvas(0)), pixel(tab, 0, 0.5, 1.5))
  tab.click(opener)
  expect_to_count_once(tab, device, each(middle(tab, "Close"), (tower.x + x, tower.y + y)))
}

test "a double press that leaves a solved tower doesn't reach the one that takes its place" {
  set_time_limit(120s)
  tab = open("/?at=1-nocturne", pace: :calm)
  tab.resize(740, 360)
  save_win(tab, at: Address { street: :nocturne })
  control = each("Next tower", "Solve it again")
  tab.hover(control)
  expect_to_count_once(tab, each(Device.all), middle(tab, control))
}

test "a press on the chosen tower counts once it's half a second later, or 40 pixels away" {
  set_time_limit(120s)
  device = each(Device.all)
  (pause, down, counts) = each((400ms, 38.0, false), (500ms, 0.0, true), (0ms, 42.0, true))
  tab = open(pace: :calm, size: device.size)
  tab.click("1 Lantern Lane")
  (x, y) = middle(tab, "4 Vesper Street, new")
  press(tab, device, (x, y))
  opened = shown_and_saved(tab)
  wait(pause)
  press(tab, device, (x, y + down))
  expect (shown_and_saved(tab) != opened) == counts
}

test "on a tower that's open, a double click is two taps" {
  tab = open()
  point(tab, 0, 0.5, 1.5)
  tab.double_click(canvas(0))
  expect saved(tab).board().marks() == [Mark.light(0, 4, :dark)]
}
