// The few strokes that everything is painted with.
import browser
import math { tau }
import ./layout { Point, Rect }

pub type Pen = CanvasRenderingContext2D

// `seconds` drives all that drifts, and stands still for someone who prefers less motion. `beat`
// counts slowly for everyone, for things that have to be shown in turn.
pub data Frame { width: F64, height: F64, pixel_ratio: F64, seconds: F64, beat: Int }

pub fn box(pen: Pen, area: Rect, color: Str, radius: F64 = 0.0) {
  pen.fill_style = color
  pen.begin_path()
  pen.round_rect(area.x, area.y, area.width, area.height, radius)
  pen.fill()
}

// These are filled as one shape, so that no seams show between them.
pub fn boxes(pen: Pen, areas: [Rect], color: Str) {
  pen.fill_style = color
  pen.begin_path()
  for area in areas { pen.rect(area.x, area.y, area.width, area.height) }
  pen.fill()
}

// The colors are spread evenly from top to bottom.
pub fn wash(pen: Pen, area: Rect, colors: [Str]) {
  gradient = pen.create_linear_gradient(0, area.y, 0, area.bottom())
  for at, color in colors {
    gradient.add_color_stop(F64(at) / F64(colors.size - 1), color)
  }

  pen.fill_style = gradient
  pen.fill_rect(area.x, area.y, area.width, area.height)
}

pub fn outline(pen: Pen, area: Rect, color: Str, width: F64, radius: F64 = 0.0) {
  pen.stroke_style = color
  pen.line_width = width
  pen.begin_path()
  pen.round_rect(area.x, area.y, area.width, area.height, radius)
  pen.stroke()
}

pub fn lines(pen: Pen, segments: [(Point, Point)], color: Str, width: F64) {
  pen.stroke_style = color
  pen.line_width = width
  pen.line_cap = :round
  pen.begin_path()
  for (from, to) in segments {
    pen.move_to(from.x, from.y)
    pen.line_to(to.x, to.y)
  }

  pen.stroke()
}

pub fn disc(pen: Pen, center: Point, radius: F64, color: Str) {
  pen.fill_style = color
  pen.begin_path()
  pen.arc(center.x, center.y, radius, 0, tau)
  pen.fill()
}

pub fn polygon(pen: Pen, corners: [Point], color: Str) {
  pen.fill_style = color
  pen.begin_path()
  for corner in corners { pen.line_to(corner.x, corner.y) }
  pen.fill()
}

// A soft oval that fills `area`. `rgb` is three numbers, such as "255 200 110".
pub fn glow(pen: Pen, area: Rect, rgb: Str, strength: F64) {
  pen.save()
  pen.translate(area.center().x, area.center().y)
  pen.scale(area.width / 2.0, area.height / 2.0)
  gradient = pen.create_radial_gradient(0, 0, 0, 0, 0, 1)
  gradient.add_color_stop(0, "rgb({rgb} / {strength})")
  gradient.add_color_stop(0.45, "rgb({rgb} / {strength * 0.7})")
  gradient.add_color_stop(1, "rgb({rgb} / 0)")
  pen.fill_style = gradient
  pen.fill_rect(-1, -1, 2, 2)
  pen.restore()
}

pub fn label(pen: Pen, text: Str, center: Point, size: F64, color: Str) {
  pen.font = "700 {size.to_fixed(1)}px system-ui, sans-serif"
  pen.text_align = :center
  pen.fill_style = color
  pen.fill_text(text, center.x, center.y + size * 0.36)
}

// A number from 0 to 1 that looks random, but is the same on every frame.
pub fn scatter(index: Int, salt: Int) -> F64 {
  wave = (F64(index) * 127.1 + F64(salt) * 311.7).sin() * 43758.5453
  wave - wave.floor()
}
