// The windows, the mist over them, and the figures round the edge.
import browser
import ../logic/totals { tally_of }
import ../rules/board { Mark }
import ../rules/grid { column_letter }
import ../rules/lighting { Lighting }
import ../rules/puzzle { Light }
import ../rules/review { Tally }
import ./ink { Pen, box, disc, glow, label, lines, outline, polygon, scatter, wash }
import ./layout { Layout, Point, Rect, left_wing, rect, right_wing }
import ./scenery { lamplight }

const mist = "206 208 232"

pub fn paint_windows(pen: Pen, layout: Layout, lighting: Lighting, hour: Int, seconds: F64) {
  board = lighting.shown
  lights = board.lights[hour]
  for window, light in lights {
    if light == :lit { glow(pen, layout.cell(window).grown(5.0), lamplight, 0.5) }
    if not board.is_in_mist(hour, window) { paint_seen(pen, layout.glass(window), light) }
  }

  for window, light in lights {
    if board.is_in_mist(hour, window) {
      paint_mist(pen, layout, window, light == :unknown, seconds)
    }
  }

  for window, light in lights {
    if lighting.is_from_room(hour, window) {
      paint_room_light(pen, layout.glass(window), light)
    } else if board.is_in_mist(hour, window) {
      paint_hidden(pen, layout.glass(window), light)
    }
  }
}

// Every window looks the same, so that nothing but its light gives an apartment away.
pub fn paint_seen(pen: Pen, glass: Rect, light: Light) {
  frame = if light == :lit { "#7a4a2c" } else { "#343558" }
  box(pen, glass.grown(1.5), "#1a1730", radius: 2.0)
  wash(pen, glass, if light == :lit { ["#fff0b8", "#ffbd59"] } else { ["#1b2148", "#0b0e24"] })
  box(pen, rect(glass.x, glass.y + glass.height * 0.3, glass.width, 1.2), frame)
  box(pen, rect(glass.center().x - 0.6, glass.y, 1.2, glass.height * 0.3), frame)
  box(
    pen,
    rect(glass.x - 3.0, glass.bottom() + 1.0, glass.width + 6.0, 2.2),
    "rgb(255 235 220 / 0.35)",
  )
}

// The mist thins once the player has said what's behind it.
fn paint_mist(pen: Pen, layout: Layout, window: Int, is_thick: Bool, seconds: F64) {
  cell = layout.cell(window)
  for wisp in 0..3 {
    sway = (seconds * 0.45 + scatter(window, wisp) * 6.0).sin()
    center = Point {
      x: cell.center().x + sway * cell.width * 0.16,
      y: cell.center().y + F64(wisp - 1) * cell.height * 0.25,
    }

    glow(
      pen,
      center.box(cell.width * 1.5, cell.height * 0.62),
      mist,
      if is_thick { 0.55 } else { 0.13 },
    )
  }
}

table pencil(light: Light) -> (Str, Str) {
  :unknown => ("rgb(150 154 190 / 0.55)", "#4a4c78")
  :lit     => ("#ffd580", "#7a4a2c")
  :dark    => ("#151a3a", "#aab0dc")
}

fn paint_hidden(pen: Pen, glass: Rect, light: Light) {
  (fill, edge) = pencil(light)
  box(pen, glass, fill, radius: 3.0)
  pen.set_line_dash([3.0, 4.0])
  outline(pen, glass.grown(-2.5), edge, 1.2, radius: 2.0)
  pen.set_line_dash(List<F64>())
  if light == :unknown {
    label(pen, "?", glass.center(), min(glass.height * 0.5, 20.0), "#33355e")
  }
}

// A room light wears a small house, where a mark has a dashed edge.
fn paint_room_light(pen: Pen, glass: Rect, light: Light) {
  (fill, edge) = pencil(light)
  box(pen, glass, fill, radius: 3.0)
  (center, size) = (glass.center(), min(glass.width, glass.height) * 0.5)
  roof = Point { x: center.x, y: center.y - size * 0.15 }.box(size * 1.15, size * 0.5)
  polygon(pen, triangle(roof), edge)
  front = rect(center.x - size * 0.42, roof.bottom() - 0.5, size * 0.84, size * 0.55)
  box(pen, front, edge)
  box(
    pen,
    rect(center.x - size * 0.12, front.bottom() - size * 0.35, size * 0.24, size * 0.35),
    fill,
  )
}

fn triangle(area: Rect) -> [Point; 3] {
  [
    Point { x: area.center().x, y: area.y },
    Point { x: area.right(), y: area.bottom() },
    Point { x: area.x, y: area.bottom() },
  ]
}

// A trial's lights are hatched.
pub fn paint_hatching(pen: Pen, layout: Layout, tentative: [Mark], hour: Int) {
  for mark in tentative {
    :light(its_hour, window, light) = mark else continue
    if its_hour != hour { continue }
    glass = layout.glass(window).grown(-2.5)
    strokes = [0.4, 0.8, 1.2, 1.6].map(reach => {
      (near, far) = (max(reach - 1.0, 0.0), min(reach, 1.0))
      (
        Point { x: glass.x + glass.width * near, y: glass.y + glass.height * far },
        Point { x: glass.x + glass.width * far, y: glass.y + glass.height * near },
      )
    })

    lines(pen, strokes, pencil(light).1, 1.5)
  }
}

table dot_color(light: Light) -> Str {
  :lit     => "#ffd580"
  :dark    => "#05060f"
  :unknown => "#9a9dc4"
}

// When only one hour fits on the screen, each window wears a row of dots with its whole evening.
// A trial's lights are bars instead, and other room lights are triangles.
pub fn paint_evenings(pen: Pen, layout: Layout, lighting: Lighting, tentative: [Mark]) {
  board = lighting.shown
  pitch = layout.cell_width() * 0.16
  for window in 0..layout.grid.size() {
    cell = layout.cell(window)
    center = Point { x: cell.center().x, y: cell.y + cell.height * 0.27 }
    box(pen, center.box(pitch * F64(board.hours()) + 2.0, pitch + 2.0), "#4a4e7d", radius: pitch)
    for hour, lights in board.lights {
      x = center.x + pitch * (F64(hour) - F64(board.hours() - 1) / 2.0)
      (at, light) = (Point { x, y: center.y }, lights[window])
      if tentative.has(:light(hour, window, light)) {
        box(pen, at.box(pitch * 0.4, pitch + 2.0), dot_color(light))
      } else if lighting.is_from_room(hour, window) {
        polygon(pen, triangle(at.box(pitch * 0.95, pitch * 0.9)), dot_color(light))
      } else {
        disc(pen, at, pitch * (if light == :unknown { 0.16 } else { 0.4 }), dot_color(light))
      }
    }
  }
}

table tally_colors(tally: Tally) -> (Str, Str) {
  :open   => ("#ffd580", "#2a1c10")
  :met    => ("#1a1a33", "#d6c9a8")
  :broken => ("#e5384f", "#ffffff")
}

pub fn paint_totals(pen: Pen, layout: Layout, lighting: Lighting, hour: Int) {
  for floor, total in lighting.shown.clues.views[hour].totals {
    (fill, text) = tally_colors(tally_of(lighting, hour, floor))
    at = total_center(layout, floor)

    disc(pen, at, 11.5, fill)
    label(pen, "{total}", at, 14.0, text)
  }
}

pub fn total_center(layout: Layout, floor: Int) -> Point {
  Point { x: layout.face.right() + right_wing / 2.0 + 1.0, y: middle_of_floor(layout, floor) }
}

pub fn paint_names(pen: Pen, layout: Layout) {
  color = "rgb(255 240 230 / 0.65)"
  for floor in 0..layout.grid.floors {
    at = Point { x: layout.face.x - left_wing / 2.0 - 1.0, y: middle_of_floor(layout, floor) }
    label(pen, "{layout.grid.floor_number(floor)}", at, 10.0, color)
  }

  for column in 0..layout.grid.columns {
    at = Point { x: layout.cell(column).center().x, y: layout.face.y - 11.5 }
    label(pen, column_letter(column), at, 10.0, color)
  }
}

fn middle_of_floor(layout: Layout, floor: Int) -> F64 {
  layout.face.y + (F64(floor) + 0.5) * layout.cell_height()
}
