// Where a tower stands on a canvas, in CSS pixels.
import ../play/target { Place }
import ../rules/grid { Gap, Grid }

pub const street_height = 20.0
pub const lobby_height = 44.0
pub const left_wing = 16.0
pub const right_wing = 34.0

const side_room = 16.0

pub data Point { x: F64, y: F64 }
pub data Rect { x: F64, y: F64, width: F64, height: F64 }

pub fn rect(x: F64, y: F64, width: F64, height: F64) -> Rect { Rect { x, y, width, height } }

pub fn Rect.right(self) -> F64 { @x + @width }

pub fn Rect.bottom(self) -> F64 { @y + @height }

pub fn Rect.center(self) -> Point { Point { x: @x + @width / 2.0, y: @y + @height / 2.0 } }

pub fn Rect.grown(self, margin: F64) -> Rect {
  rect(@x - margin, @y - margin, @width + 2.0 * margin, @height + 2.0 * margin)
}

pub fn Point.box(self, width: F64, height: F64) -> Rect {
  rect(@x - width / 2.0, @y - height / 2.0, width, height)
}

// `face` is the part of the tower that has the windows.
pub data Layout { grid: Grid, width: F64, height: F64, face: Rect }

pub fn Layout.fit(grid: Grid, width: F64, height: F64) -> Layout {
  (widest, tallest) = largest_cell(grid, width, height)

  // Once a cell is wide enough to tap, most of any spare width is left to the sky.
  across = min(widest, 36.0 + widest * 0.36)
  with_cells(grid, width, height, min(across, tallest * 1.2), min(tallest, across * 1.3))
}

// In the cutaway, cells are wider than they're tall, to leave space for the furniture.
pub fn Layout.fit_cutaway(grid: Grid, width: F64, height: F64) -> Layout {
  (widest, tallest) = largest_cell(grid, width, height)
  across = min(widest, 60.0 + widest * 0.5)
  with_cells(
    grid,
    width,
    height,
    min(across, tallest * 1.7),
    min(tallest, max(across / 1.55, 44.0)),
  )
}

fn largest_cell(grid: Grid, width: F64, height: F64) -> (F64, F64) {
  headroom = (height - 400.0).clamp(66.0, 92.0)
  across = (width - left_wing - right_wing - side_room) / F64(grid.columns)
  down = (height - headroom - lobby_height - street_height) / F64(grid.floors)
  (max(across, 12.0), max(down, 12.0))
}

fn with_cells(grid: Grid, width: F64, height: F64, across: F64, down: F64) -> Layout {
  (face_width, face_height) = (across * F64(grid.columns), down * F64(grid.floors))
  left = (width - face_width + left_wing - right_wing) / 2.0
  top = height - street_height - lobby_height - face_height
  Layout { grid, width, height, face: rect(left, top, face_width, face_height) }
}

pub fn Layout.cell_width(self) -> F64 { @face.width / F64(@grid.columns) }

pub fn Layout.cell_height(self) -> F64 { @face.height / F64(@grid.floors) }

pub fn Layout.place_of(self, x: F64, y: F64) -> Place {
  Place { across: (x - @face.x) / @cell_width(), down: (y - @face.y) / @cell_height() }
}

pub fn Layout.ground(self) -> F64 { @height - street_height }

// The whole building, from the cornice to the sidewalk.
pub fn Layout.body(self) -> Rect {
  rect(
    @face.x - left_wing,
    @face.y - 4.0,
    @face.width + left_wing + right_wing,
    @face.height + lobby_height + 4.0,
  )
}

pub fn Layout.cell(self, window: Int) -> Rect {
  x = @face.x + F64(@grid.column_of(window)) * @cell_width()
  y = @face.y + F64(@grid.floor_of(window)) * @cell_height()
  rect(x, y, @cell_width(), @cell_height())
}

pub fn Layout.glass(self, window: Int) -> Rect {
  @cell(window).center().box(@cell_width() * 0.58, @cell_height() * 0.6)
}

// The two ends of a wall in this gap.
pub fn Layout.wall(self, gap: Gap) -> (Point, Point) {
  (first, second) = (@cell(gap.first), @cell(gap.second))
  (Point { x: second.x, y: second.y }, Point { x: first.right(), y: first.bottom() })
}

// The two ends of a link across this gap, which reaches from glass to glass.
pub fn Layout.link(self, gap: Gap) -> (Point, Point) {
  (from, to) = (@cell(gap.first).center(), @cell(gap.second).center())
  (dx, dy) = ((to.x - from.x) * 0.3, (to.y - from.y) * 0.3)
  (Point { x: from.x + dx, y: from.y + dy }, Point { x: to.x - dx, y: to.y - dy })
}
