// Plays the page as a person would, and reads its canvases back. Places are measured in cells.
import json
import test_tabs { BrowserTab, TestColor, css, open_blank_tab, wait }
import ./art/layout { Layout }
import ./logic/generator
import ./logic/leads { lead_for }
import ./play/progress { Progress }
import ./play/target { Place, middle_of }
import ./rules/address { Address }
import ./rules/board { Board }
import ./rules/grid { Grid }
import ./rules/samples { Home, first_tower, gap_between, window_named }
import ./rules/sheet { Sheet }

// Every tower on Lantern Lane has this shape. samples.first_tower has the one that the page opens
// on.
const lantern_grid = Grid { floors: 4, columns: 4 }

const storage_key = "whose-windows"

pub const phone = (360, 740)

// The mist never stops moving, so every frame is painted afresh, and that takes most of a test's
// time. A long test should be calm, unless it needs a frame after each move to read a canvas back.
pub table Pace | frames_a_second: Int {
  lively       | 10
  calm         | 1
}

pub fn open(
  address: Str = "/",
  pace: Pace = :lively,
  size: (Int, Int)? = none,
  has_touch: Bool = false,
) -> BrowserTab {
  tab = open_blank_tab()
  tab.set_frame_rate(pace.frames_a_second)
  if size is some((width, height)) { tab.resize(width, height) }
  if has_touch { tab.add_touch_screen() }
  tab.visit(address)
  tab
}

// Opens a tower with the marks that this many hints have made.
pub fn open_after_hints(address: Address, count: Int) -> BrowserTab {
  puzzle = generator.build(address)
  var sheet = Sheet(Board(puzzle.clues))
  for _ in 0..count {
    lead = lead_for(puzzle, sheet) else panic("no hint")
    lead.follow(edit sheet)
  }

  tab = open("/?at={address.slug()}", pace: :calm)
  save(tab, sheet, at: address)
  tab
}

// Lets a test read the canvases of a calm tab, whose next frame may be a second away.
pub fn liven(tab: BrowserTab) {
  tab.set_frame_rate(Pace.lively.frames_a_second)
  wait(1s)
}

pub fn canvas(hour: Int) -> Text { css("figure:nth-of-type({hour + 1}) canvas") }

pub fn pixel(tab: BrowserTab, hour: Int, across: F64, down: F64) -> (F64, F64) {
  box = tab.bounding_box(canvas(hour))
  layout = Layout.fit(lantern_grid, box.width, box.height)
  (layout.face.x + across * layout.cell_width(), layout.face.y + down * layout.cell_height())
}

pub fn point(tab: BrowserTab, hour: Int, across: F64, down: F64) {
  (x, y) = pixel(tab, hour, across, down)
  tab.point_at(canvas(hour), x, y)
}

pub fn drag(tab: BrowserTab, hour: Int, path: [(F64, F64)]) {
  for at, (across, down) in path {
    point(tab, hour, across, down)
    if at == 0 { tab.pointer_down() }
  }

  tab.pointer_up()
}

fn tap(tab: BrowserTab, hour: Int, across: F64, down: F64) { drag(tab, hour, [(across, down)]) }

fn middle_of_gap(a: Str, b: Str) -> Place { middle_of(lantern_grid, gap_between(a, b)) }

pub fn tap_gap(tab: BrowserTab, a: Str, b: Str, hour: Int = 0) {
  middle = middle_of_gap(a, b)
  tap(tab, hour, middle.across, middle.down)
}

pub fn tap_window(tab: BrowserTab, hour: Int, name: Str) {
  window = window_named(name)
  (floor, column) = (lantern_grid.floor_of(window), lantern_grid.column_of(window))
  tap(tab, hour, F64(column) + 0.5, F64(floor) + 0.5)
}

// The floor is numbered as on the page, from 1 at the bottom.
pub fn tap_total(tab: BrowserTab, hour: Int, floor: Int) { tap(tab, hour, 4.3, 4.5 - F64(floor)) }

pub fn wall_in(tab: BrowserTab, home: Home, hour: Int = 0) {
  match home {
    :floor_1 => drag(tab, hour, [(0.0, 3.0), (4.0, 3.0)])
    :pair_at_4d => drag(tab, hour, [(3.0, 0.0), (3.0, 2.0), (4.0, 2.0)])
    :pair_at_3a => drag(tab, hour, [(0.0, 1.0), (1.0, 1.0), (1.0, 3.0), (0.0, 3.0)])
  }
}

pub fn color(tab: BrowserTab, hour: Int, across: F64, down: F64) -> TestColor {
  (x, y) = pixel(tab, hour, across, down)
  tab.color_at(canvas(hour), x, y)
}

pub fn let_it_paint() { wait(110ms) }

// The windows as they're painted, with # for lit, . for dark and ? for mist.
pub fn painted_lights(tab: BrowserTab, hour: Int) -> Text {
  let_it_paint()
  var text = ""
  for floor in 0..4 {
    for column in 0..4 {
      red = color(tab, hour, F64(column) + 0.33, F64(floor) + 0.68).r
      text.add(if red > 220 { "#" } else if red < 110 { "." } else { "?" })
    }

    text.add(" ")
  }

  text.trim()
}

pub fn painted_seam(tab: BrowserTab, a: Str, b: Str, hour: Int = 0) -> Str {
  let_it_paint()
  middle = middle_of_gap(a, b)
  found = color(tab, hour, middle.across, middle.down)
  match (found.r, found.g, found.b) {
    (126, 240, 216) => "wall"
    (255, 159, 208) => "link"
    else => "blank"
  }
}

pub fn progress(tab: BrowserTab) -> Text { tab.texts(css(".progress")).join("") }

pub fn message(tab: BrowserTab) -> Text { tab.texts(css(".message p")).join("") }

pub fn saved_text(tab: BrowserTab) -> Text? { tab.stored(:local, storage_key) }

// What's saved of the first tower.
pub fn saved(tab: BrowserTab) -> Sheet {
  json.decode<Progress>(saved_text(tab) else "\{}").sheet_for(Address {}, first_tower())
}

// Replaces the whole save, as another tab would. A tab that's frozen doesn't hear of it.
pub fn save_text(tab: BrowserTab, text: Str, is_heard: Bool = true) {
  tab.store(:local, storage_key, text, is_heard: is_heard)
}

// Leaves just this tower in the save, and not as solved, even if the sheet is complete.
pub fn save(tab: BrowserTab, sheet: Sheet, at: Address = Address {}, is_heard: Bool = true) {
  var only = Progress {}
  only.record(at, sheet.ordinary.marks(), false, trial: sheet.trial)
  save_text(tab, json.encode(only), is_heard: is_heard)
}

pub fn save_win(tab: BrowserTab, at: Address = Address {}, is_heard: Bool = true) {
  save_text(tab, json.encode(Progress { solved: [at.slug()] }), is_heard: is_heard)
}

pub fn draw_every_wall(tab: BrowserTab) {
  wall_in(tab, :floor_1)
  wall_in(tab, :pair_at_4d)
  wall_in(tab, :pair_at_3a, hour: 1)
  drag(tab, 2, [(1.0, 2.0), (2.0, 2.0), (2.0, 1.0), (3.0, 1.0)])
}

pub fn fill_every_view(tab: BrowserTab) {
  tap_window(tab, 0, "3B")
  tap_window(tab, 1, "3C")
  for (hour, floor) in [(0, 3), (0, 2), (1, 3), (1, 2), (1, 1), (2, 2), (2, 1)] {
    tap_total(tab, hour, floor)
  }
}

pub fn is_revealed(tab: BrowserTab) -> Bool { tab.count(css(".directory")) == 1 }
