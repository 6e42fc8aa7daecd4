// Points out what a piece of advice is about.
import browser
import ../play/advice { Advice }
import ./facade { total_center }
import ./ink { Pen, box, boxes, lines, outline }
import ./layout { Layout, Rect, rect }
import ./markings { link_color, shadow, wall_color }

pub fn paint(pen: Pen, layout: Layout, advice: Advice, hour: Int, beat: Int) {
  if advice.hour is some(other) and other != hour {
    // A warning comes unasked, so it leaves the other hours as they are.
    if not advice.is_warning {
      box(pen, rect(0.0, 0.0, layout.width, layout.height), "rgb(8 9 24 / 0.62)")
    }

    return
  }

  if not advice.shapes.is_empty() {
    shade_all_but(pen, layout, advice.shapes[beat % advice.shapes.size])
  }

  color = if advice.is_warning { "#ff5c70" } else { "#ffffff" }
  for window in advice.windows { ring(pen, layout.glass(window).grown(3.5), color, 5.0) }
  if advice.floor is some(floor) {
    ring(pen, total_center(layout, floor).box(29.0, 29.0), color, 14.5)
  }

  paint_suggestions(pen, layout, advice)
}

fn shade_all_but(pen: Pen, layout: Layout, shape: [Int]) {
  others = List.filled_by(layout.grid.size(), window => window).filter(it => not shape.has(it))
  boxes(pen, others.map(it => layout.cell(it)), "rgb(8 9 24 / 0.55)")
}

fn ring(pen: Pen, area: Rect, color: Str, radius: F64) {
  outline(pen, area, shadow, 5.0, radius: radius)
  outline(pen, area, color, 2.5, radius: radius)
}

fn paint_suggestions(pen: Pen, layout: Layout, advice: Advice) {
  for mark in advice.marks {
    (segment, color) = match mark {
      :seam(gap, :wall) => (layout.wall(gap), wall_color)
      :seam(gap, :link) => (layout.link(gap), link_color)
      else => continue
    }

    lines(pen, [segment], shadow, 8.0)
    pen.set_line_dash([0.5, 7.0])
    lines(pen, [segment], color, 4.5)
    pen.set_line_dash(List<F64>())
  }
}
