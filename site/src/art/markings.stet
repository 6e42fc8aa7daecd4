// What the player has drawn on the tower, and what they're pointing at.
import ../play/target { Target }
import ../rules/board { Board, Mark }
import ../rules/review { listings }
import ./ink { Pen, box, lines, outline }
import ./layout { Layout, Point }

pub const wall_color = "#7ef0d8"
pub const link_color = "#ff9fd0"
pub const shadow = "#10122a"
const room_color = "#2f6468"

pub fn paint_rooms(pen: Pen, layout: Layout, board: Board) {
  for listing in listings(board) {
    room = listing.room else continue
    for window in room { box(pen, layout.cell(window).grown(0.5), room_color) }
  }
}

pub fn paint_seams(pen: Pen, layout: Layout, board: Board, tentative: [Mark]) {
  gaps = layout.grid.gaps().filter(gap => not tentative.has(:seam(gap, board.seam(gap))))
  walls = gaps.filter(gap => board.seam(gap) == :wall).map(gap => layout.wall(gap))
  links = gaps.filter(gap => board.seam(gap) == :link).map(gap => layout.link(gap))
  weight = line_weight(layout)
  outline(pen, layout.face, shadow, weight + 1.0)
  lines(pen, walls + links, shadow, weight + 3.0)
  outline(pen, layout.face, wall_color, weight - 2.0)
  lines(pen, walls, wall_color, weight)
  lines(pen, links, link_color, weight)
  for mark in tentative {
    match mark {
      :seam(gap, :wall) => paint_zigzag(pen, layout.wall(gap), 6, wall_color, weight)
      :seam(gap, :link) => paint_zigzag(pen, layout.link(gap), 3, link_color, weight)
      else => {}
    }
  }
}

// A trial's walls and links are zigzags, since a hint's are dotted and ordinary ones are straight.
fn paint_zigzag(pen: Pen, ends: (Point, Point), bends: Int, color: Str, weight: F64) {
  (from, to) = ends
  (dx, dy) = (to.x - from.x, to.y - from.y)
  reach = 0.8 * weight / dx.hypot(dy)
  var strokes = List<(Point, Point)>(), last = from
  for bend in 0..bends {
    along = (F64(bend) + 0.5) / F64(bends)
    aside = if bend % 2 == 0 { reach } else { -reach }
    next = Point { x: from.x + dx * along - dy * aside, y: from.y + dy * along + dx * aside }
    strokes.push((last, next))
    last = next
  }

  strokes.push((last, to))
  lines(pen, strokes, shadow, weight * 0.6 + 3.0)
  lines(pen, strokes, color, weight * 0.6)
}

// This is painted at every hour at once, which makes it easy to follow one window all evening.
pub fn paint_hover(pen: Pen, layout: Layout, target: Target) {
  match target {
    :window(window) =>
      outline(pen, layout.glass(window).grown(3.5), "rgb(255 255 255 / 0.85)", 2.0, radius: 5.0)
    :gap(gap) => lines(pen, [layout.wall(gap)], "rgb(255 255 255 / 0.6)", line_weight(layout))
    :total(_) | :outer_wall => {}
  }
}

pub fn paint_cursor(pen: Pen, layout: Layout, window: Int) {
  outline(pen, layout.cell(window).grown(-5.0), shadow, 6.0, radius: 6.0)
  outline(pen, layout.cell(window).grown(-5.0), "#8ec5ff", 3.0, radius: 6.0)
}

fn line_weight(layout: Layout) -> F64 { (layout.cell_width() * 0.08).clamp(3.5, 5.0) }
