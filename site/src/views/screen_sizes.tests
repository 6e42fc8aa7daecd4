// Everything fits, on a phone and on wider screens, and nothing moves the tower.
import test_tabs { BoundingBox, BrowserTab, css }
import ../driver { canvas, message, open, open_after_hints, phone, progress, save }
import ../art/layout { Layout }
import ../logic/generator
import ../rules/address { Address, Street }
import ../rules/review { unknown_count }
import ../rules/samples { marked, true_walls }
import ../rules/sheet { Sheet }
import ./desk { shows_the_caveat }

with test_tabs

// Returns where the canvas is.
fn expect_all_in_view(tab: BrowserTab, street: Street) -> BoundingBox {
  parts = tab.bounding_boxes(css("button, .sizes li, .message, .trial p"))
  tower = tab.bounding_box(canvas(0))
  for part in parts {
    expect part.x >= 0.0 and part.x + part.width <= 360.0
    expect part.y >= 0.0 and part.y + part.height <= 740.0
  }

  face = Layout.fit(street.grid(), tower.width, tower.height).face
  windows = BoundingBox {
    x: tower.x + face.x,
    y: tower.y + face.y,
    width: face.width,
    height: face.height,
  }

  expect windows.x >= 0.0 and windows.x + windows.width <= 360.0 and windows.y >= 0.0
  expect not parts.any(it => it.overlaps(windows)) and face.height >= 34.0 * F64(street.floors)
  expect tab.bounding_box(css("html")).height <= 740.0

  tools = tab.bounding_boxes(css(".tools button"))
  for at, tool in tools {
    expect tool.width >= 32.0 and not tools[..at].any(it => it.overlaps(tool))
  }

  tower
}

test "on a small phone, everything is in view, and a trial never moves the tower" {
  set_time_limit(120s)
  street = each(Street.all)
  tab = open("/?at=1-{street.name}", pace: :calm)
  tab.resize(360, 740)
  tower = expect_all_in_view(tab, street)
  for button in ["Suppose", "Hint", "Mark it", "Hint", "Keep", "Suppose", "Take back"] {
    tab.click(button)
    expect expect_all_in_view(tab, street) == tower
  }
}

test "on a touch screen, a long address leaves room for How to play" {
  tab = open("/?at=1000-gloaming", pace: :calm, size: phone, has_touch: true)
  help = tab.bounding_box("How to play")
  expect help.x + help.width <= 360.0 and not tab.overflows_horizontally(css("html"))
}

test "on a small screen, by touch or mouse, an address of any length leaves everything in view" {
  set_time_limit(120s)
  tab = open(pace: :calm, size: phone, has_touch: each(true, false))
  street = each(Street.all)
  for number in [1, 10, 1000, 9999] {
    address = Address { street, number }
    tab.visit("/?at={address.slug()}")
    _ = expect_all_in_view(tab, street)
    expect not tab.overflows_horizontally(css("html, header, header > *"))
    expect not tab.bounding_box(address.title()).overlaps(tab.bounding_box(css("h1")))
  }
}

test "a trial doesn't move the tower on a wider screen either" {
  set_time_limit(120s)
  tab = open(pace: :calm)
  for width in [601, 901, 1280] {
    tab.resize(width, 740)
    before = tab.bounding_boxes(css("html, canvas, .message"))
    tab.click("Suppose")
    expect tab.bounding_boxes(css("html, canvas, .message")) == before
    expect not tab.overflows_horizontally(css(".tools"))
    tab.click("Take back")
  }
}

fn expect_hint_to_fit(tab: BrowserTab, street: Street, length: Int) {
  for (width, height) in [(360, 740), (901, 740), (1241, 800), (1280, 800)] {
    tab.resize(width, height)
    fixed = css("html, canvas, .tools")
    before = tab.bounding_boxes(fixed)
    tab.press("h")
    expect message(tab).size == length
    expect tab.bounding_boxes(fixed) == before

    (words, box) = (tab.bounding_box(css(".message p")), tab.bounding_box(css(".message")))
    expect box.y < words.y and words.y + words.height < box.y + box.height
    expect box.y + box.height <= F64(height) and shows_the_caveat(tab, width, height)

    tower = tab.bounding_box(canvas(0))
    windows = Layout.fit(street.grid(), tower.width, tower.height).face
    expect tower.y + windows.bottom() < min(box.y, tab.bounding_box(css(".sizes")).y)
    tab.press("escape")
  }
}

test "a hint with both a reason and an aside fits its box" {
  set_time_limit(120s)
  tab = open("/?at=8-vesper", pace: :calm)
  tab.click("Hint")
  while not (message(tab).starts_with("No smaller") and message(tab).ends_with("found yet.)")) {
    tab.click("Mark it")
    tab.click("Hint")
  }

  expect message(tab)
    == "No smaller sizes left on the list add up to 2 or 3, so a room of that size is one apartment. The sizes left on the list allow 2 shapes for the apartment with 6D. It's either 6D and 5D; or 6D, 5C and 5D. They agree on a wall between 5D and 4D. (This doesn't count the 5 at 6A as found yet.)"
  for width in [1280, 920, 360] {
    tab.resize(width, 740)
    expect tab.bounding_box(css(".message p")).height < tab.bounding_box(css(".message")).height
  }
}

// Of all that hints alone reach at any address, the one at 2459 is as long as any in full type, and
// the one at 6115 is the longest of all. Owl Court's longest is at 8047, and its longest broken
// rule at 1545.
test "a long hint can be read in full, and neither moves the tower nor hides its windows" {
  set_time_limit(120s)
  (address, taken, length) = each(
    (Address { street: :vesper, number: 8 }, 32, 289),
    (Address { street: :vesper, number: 2459 }, 26, 250),
    (Address { street: :nocturne, number: 6115 }, 66, 458),
    (Address { street: :owl, number: 8047 }, 31, 435),
    (Address { street: :owl, number: 1545 }, 46, 257),
  )

  expect_hint_to_fit(open_after_hints(address, taken), address.street, length)
}

test "one hint that fits has the room lights of the six smallest apartments on the largest tower" {
  set_time_limit(120s)
  address = Address { street: :nocturne }
  puzzle = generator.build(address)
  small = puzzle.answer.apartments.filter(it => it.size <= 3).flat_map(it => it)
  walls = true_walls(puzzle)
    .filter(it => it is :seam(gap, _) and (small.has(gap.first) or small.has(gap.second)))
  tab = open("/?at={address.slug()}", pace: :calm)
  save(tab, Sheet(marked(puzzle, walls)), at: address)
  expect progress(tab) == "6 of 13 walled in · 93 windows in the mist"
  expect unknown_count(marked(puzzle, walls)) == 93 + 18

  words = "No smaller sizes left on the list add up to 2 or 3, so a room of that size is one apartment. That settles the 18 lights filled in by the rooms with 8E, 8F, 6C, 5A, 2A and 1B."
  tab.click("Hint")
  expect message(tab) == words
  tab.press("escape")
  expect_hint_to_fit(tab, :nocturne, words.size)

  for button in ["Hint", "Mark it", "Hint"] { tab.click(button) }
  expect progress(tab) == "6 of 13 walled in · 93 windows in the mist"
  expect message(tab) == "At midnight, 5D is lit and 5E is dark, so a wall runs between them."
}
