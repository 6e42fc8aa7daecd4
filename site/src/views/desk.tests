import test_tabs { BoundingBox, BrowserTab, css }
import ../driver {
  canvas, color, drag, let_it_paint, liven, message, open, painted_seam, phone, progress, save,
  tap_gap, tap_window, wall_in,
}
import ../art/layout { Layout }
import ../logic/generator
import ../logic/leads { lead_for }
import ../rules/address { Address, Street }
import ../rules/board { Board }
import ../rules/review { unknown_count }
import ../rules/samples { marked, true_walls }
import ../rules/sheet { Sheet }

with test_tabs

const caveat = "A tick only means the room could fit."

// It's all on the screen, and clear of the list and the advice.
fn shows_the_caveat(tab: BrowserTab, width: Int, height: Int) -> Bool {
  box = tab.bounding_box(css(".caveat"))
  tab.is_visible(caveat)
    and not tab.overflows_horizontally(css(".caveat"))
    and box.x + box.width <= F64(width)
    and box.y + box.height <= F64(height)
    and not tab.bounding_boxes(css(".sizes li, .progress, .message")).any(it => it.overlaps(box))
}

test "a right room and a wrong one are ticked alike, with words that say what a tick means" {
  set_time_limit(120s)
  (width, height) = each((1280, 800), (920, 740), (360, 740))
  tab = open()
  tab.resize(width, height)
  tower = tab.bounding_box(canvas(0))
  expect not tab.is_visible(caveat)

  // Floor 1 is an apartment, and floor 2 is parts of two.
  for down in [3.0, 2.0] { drag(tab, 0, [(0.0, down), (4.0, down)]) }
  let_it_paint()
  expect tab.texts(css(".walled")) == ["4", "4"]
  bricks = [0.5, 2.5, 3.5].map(down => color(tab, 0, 1.0, down))
  expect bricks.map(it => it.g > it.r) == [false, true, true]
  ticked = "4 windows, walled in. {caveat}"
  expect [3, 4, 5].map(it => tab.name_of(css(".sizes li:nth-child({it})")))
    == [ticked, ticked, "4 windows, still to find"]
  expect shows_the_caveat(tab, width, height)

  tab.click("Hint")
  expect tab.is_visible("Rub it out") and shows_the_caveat(tab, width, height)
  expect tab.bounding_box(canvas(0)) == tower
  tab.click("Start over")
  expect not tab.is_visible(caveat)
}

test "a hint shows the hour that separates two windows, and can mark the wall" {
  tab = open()
  tab.click("Hint")
  expect message(tab) == "At 8 pm, 3A is lit and 4A is dark, so a wall runs between them."
  let_it_paint()
  expect [0, 1, 2].map(hour => color(tab, hour, 2.4, 3.6).r > 220) == [false, true, false]
  tab.click("Mark it")
  expect painted_seam(tab, "4A", "3A") == "wall" and not tab.is_visible("Mark it")
}

test "a hint calls a walled room one apartment only with a reason from the list" {
  tab = open()
  wall_in(tab, :floor_1)
  tab.click("Hint")
  expect message(tab) == "At 8 pm, 3A is lit and 4A is dark, so a wall runs between them."
  wall_in(tab, :pair_at_4d)
  tab.click("Hint")
  expect message(tab)
    == "No smaller sizes left on the list add up to 2 or 4, so a room of that size is one apartment. That settles the 4 lights filled in by the rooms with 4D and 1A."
}

test "a hint with both a reason and an aside fits its box" {
  set_time_limit(120s)
  tab = open("/?at=8-vesper", pace: :calm)
  tab.click("Hint")
  while not (message(tab).starts_with("No smaller") and message(tab).ends_with("found yet.)")) {
    tab.click("Mark it")
    tab.click("Hint")
  }

  expect message(tab)
    == "No smaller sizes left on the list add up to 2 or 3, so a room of that size is one apartment. The sizes left on the list allow 2 shapes for the apartment with 6D. It's either 6D and 5D; or 6D, 5C and 5D. They agree on a wall between 5D and 4D. (This doesn't count the 5 at 6A as found yet.)"
  for width in [1280, 920, 360] {
    tab.resize(width, 740)
    expect tab.bounding_box(css(".message p")).height < tab.bounding_box(css(".message")).height
  }
}

// Opens a tower with the marks that this many hints have made.
fn open_after_hints(address: Address, count: Int) -> BrowserTab {
  puzzle = generator.build(address)
  var sheet = Sheet(Board(puzzle.clues))
  for _ in 0..count {
    lead = lead_for(puzzle, sheet) else panic("no hint")
    lead.follow(edit sheet)
  }

  tab = open("/?at={address.slug()}", pace: :calm)
  save(tab, sheet, at: address)
  tab
}

// Of all that hints alone reach at any address, the one at 2459 is as long as any in full type, and
// the one at 6115 is the longest of all. Owl Court's longest is at 8047, and its longest broken
// rule at 1545.
test "a long hint can be read in full, and neither moves the tower nor hides its windows" {
  set_time_limit(120s)
  (address, taken, length) = each(
    (Address { street: :vesper, number: 8 }, 32, 289),
    (Address { street: :vesper, number: 2459 }, 26, 250),
    (Address { street: :nocturne, number: 6115 }, 66, 458),
    (Address { street: :owl, number: 8047 }, 31, 435),
    (Address { street: :owl, number: 1545 }, 46, 257),
  )

  expect_hint_to_fit(open_after_hints(address, taken), address.street, length)
}

fn expect_hint_to_fit(tab: BrowserTab, street: Street, length: Int) {
  for (width, height) in [(360, 740), (901, 740), (1241, 800), (1280, 800)] {
    tab.resize(width, height)
    fixed = css("html, canvas, .tools")
    before = tab.bounding_boxes(fixed)
    tab.press("h")
    expect message(tab).size == length
    expect tab.bounding_boxes(fixed) == before

    (words, box) = (tab.bounding_box(css(".message p")), tab.bounding_box(css(".message")))
    expect box.y < words.y and words.y + words.height < box.y + box.height
    expect box.y + box.height <= F64(height) and shows_the_caveat(tab, width, height)

    tower = tab.bounding_box(canvas(0))
    windows = Layout.fit(street.grid(), tower.width, tower.height).face
    expect tower.y + windows.bottom() < min(box.y, tab.bounding_box(css(".sizes")).y)
    tab.press("escape")
  }
}

test "one hint that fits has the room lights of the six smallest apartments on the largest tower" {
  set_time_limit(120s)
  address = Address { street: :nocturne }
  puzzle = generator.build(address)
  small = puzzle.answer.apartments.filter(it => it.size <= 3).flat_map(it => it)
  walls = true_walls(puzzle)
    .filter(it => it is :seam(gap, _) and (small.has(gap.first) or small.has(gap.second)))
  tab = open("/?at={address.slug()}", pace: :calm)
  save(tab, Sheet(marked(puzzle, walls)), at: address)
  expect progress(tab) == "6 of 13 walled in · 93 windows in the mist"
  expect unknown_count(marked(puzzle, walls)) == 93 + 18

  words = "No smaller sizes left on the list add up to 2 or 3, so a room of that size is one apartment. That settles the 18 lights filled in by the rooms with 8E, 8F, 6C, 5A, 2A and 1B."
  tab.click("Hint")
  expect message(tab) == words
  tab.press("escape")
  expect_hint_to_fit(tab, :nocturne, words.size)

  for button in ["Hint", "Mark it", "Hint"] { tab.click(button) }
  expect progress(tab) == "6 of 13 walled in · 93 windows in the mist"
  expect message(tab) == "At midnight, 5D is lit and 5E is dark, so a wall runs between them."
}

// Returns where the canvas is.
fn expect_all_in_view(tab: BrowserTab, street: Street) -> BoundingBox {
  parts = tab.bounding_boxes(css("button, .sizes li, .message, .trial p"))
  tower = tab.bounding_box(canvas(0))
  for part in parts {
    expect part.x >= 0.0 and part.x + part.width <= 360.0
    expect part.y >= 0.0 and part.y + part.height <= 740.0
  }

  face = Layout.fit(street.grid(), tower.width, tower.height).face
  windows = BoundingBox {
    x: tower.x + face.x,
    y: tower.y + face.y,
    width: face.width,
    height: face.height,
  }

  expect windows.x >= 0.0 and windows.x + windows.width <= 360.0 and windows.y >= 0.0
  expect not parts.any(it => it.overlaps(windows)) and face.height >= 34.0 * F64(street.floors)
  expect tab.bounding_box(css("html")).height <= 740.0

  tools = tab.bounding_boxes(css(".tools button"))
  for at, tool in tools {
    expect tool.width >= 32.0 and not tools[..at].any(it => it.overlaps(tool))
  }

  tower
}

test "on a small phone, everything is in view, and a trial never moves the tower" {
  set_time_limit(120s)
  street = each(Street.all)
  tab = open("/?at=1-{street.name}", pace: :calm)
  tab.resize(360, 740)
  tower = expect_all_in_view(tab, street)
  for button in ["Suppose", "Hint", "Mark it", "Hint", "Keep", "Suppose", "Take back"] {
    tab.click(button)
    expect expect_all_in_view(tab, street) == tower
  }
}

test "on a touch screen, a long address leaves room for How to play" {
  tab = open("/?at=1000-gloaming", pace: :calm, size: phone, has_touch: true)
  help = tab.bounding_box("How to play")
  expect help.x + help.width <= 360.0 and not tab.overflows_horizontally(css("html"))
}

test "on a small screen, by touch or mouse, an address of any length leaves everything in view" {
  set_time_limit(120s)
  tab = open(pace: :calm, size: phone, has_touch: each(true, false))
  street = each(Street.all)
  for number in [1, 10, 1000, 9999] {
    address = Address { street, number }
    tab.visit("/?at={address.slug()}")
    _ = expect_all_in_view(tab, street)
    expect not tab.overflows_horizontally(css("html, header, header > *"))
    expect not tab.bounding_box(address.title()).overlaps(tab.bounding_box(css("h1")))
  }
}

test "a trial doesn't move the tower on a wider screen either" {
  set_time_limit(120s)
  tab = open(pace: :calm)
  for width in [601, 901, 1280] {
    tab.resize(width, 740)
    before = tab.bounding_boxes(css("html, canvas, .message"))
    tab.click("Suppose")
    expect tab.bounding_boxes(css("html, canvas, .message")) == before
    expect not tab.overflows_horizontally(css(".tools"))
    tab.click("Take back")
  }
}

test "the windows that a hint names are those that it leaves unshaded" {
  tab = open_after_hints(Address {}, 24)
  liven(tab)
  before = brightness(tab)
  tab.click("Hint")
  expect message(tab).contains("can be in is 3A and 2A.")
  let_it_paint()
  after = brightness(tab)
  expect List.filled_by(16, it => Int(it)).filter(it => 4 * after[it] > 3 * before[it]) == [4, 8]
}

fn brightness(tab: BrowserTab) -> List<Int> {
  List
    .filled_by(16, it => color(tab, 0, F64(it % 4) + 0.33, F64(it / 4) + 0.68))
    .map(it => it.r + it.g + it.b)
}

test "a hint lapses when the board changes" {
  tab = open()
  tab.click("Hint")
  expect tab.is_visible("Mark it")
  tap_gap(tab, "4C", "4D")
  expect not tab.is_visible("Mark it")
}

test "a hint finds a wrong wall, and can rub it out" {
  tab = open()
  tap_gap(tab, "4A", "4B")
  tab.click("Hint")
  expect message(tab) == "There's no wall between 4A and 4B."
  tab.click("Rub it out")
  expect painted_seam(tab, "4A", "4B") == "blank"
}

test "a broken rule is pointed out at once" {
  tab = open()
  tap_window(tab, 2, "2A")
  expect message(tab) == "At 10 pm, floor 2 has 0 lit windows. Your marks light more than that."
  tab.click("Undo")
  drag(tab, 0, [(2.5, 0.5), (3.5, 0.5)])
  expect message(tab)
    == "The linked group with 4C can't be one apartment. At 10 pm, only part of it would be lit."
}

test "comparing two windows names the hour that separates them, and marks nothing" {
  tab = open()
  tab.click("Compare")
  tap_window(tab, 0, "4A")
  tap_window(tab, 1, "3D")
  expect message(tab) == "At 10 pm, 3D is lit and 4A is dark, so they're in different apartments."
  expect tab.is_disabled("Undo")
}

test "matching windows get the same answer, whether or not they share an apartment" {
  tab = open()
  for (other, names) in [("2A", "2A and 2B"), ("2C", "2B and 2C")] {
    tab.click("Compare")
    tap_window(tab, 1, "2B")
    tap_window(tab, 1, other)
    expect message(tab)
      == "So far, no hour separates {names}. That proves nothing: two households can keep the same hours."
  }
}

test "a comparison that's given up leaves taps as they were" {
  tab = open()
  tab.click("Compare")
  tap_window(tab, 0, "4A")
  tab.click("Compare")
  tap_window(tab, 0, "4B")
  expect message(tab) == "4B is in plain view at 6 pm. Only a window in the mist can be switched."
}
