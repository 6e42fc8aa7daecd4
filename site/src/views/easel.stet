// Keeps a canvas sharp, and repaints it when there's something new to show.
import browser
import ../art/ink { Frame, Pen }

// The mist and the stars move slowly, so a few frames a second are enough for them.
const ambient_frame_ms = 90.0
const beat_ms = 1440.0

pub fn prefers_stillness() -> Bool { Window.matches_media("(prefers-reduced-motion: reduce)") }

// `subject` gives all that the picture depends on.
pub fn keep_painted<T: Equal + Copy + Owned>(
  canvas: HTMLCanvasElement,
  subject: fn() -> T,
  paint: fn(Pen, Frame, T),
) {
  pen = canvas.get_context("2d") else return
  var painted: (Frame, T)? = none
  loop {
    now = await Window.next_frame()
    wanted = (frame_of(canvas, now), subject())
    if wanted.0.width == 0.0 or painted == wanted { continue }
    prepare(canvas, pen, wanted.0)
    paint(pen, wanted.0, wanted.1)
    painted = wanted
  }
}

fn frame_of(canvas: HTMLCanvasElement, now: F64) -> Frame {
  ticks = if prefers_stillness() { 0.0 } else { (now / ambient_frame_ms).floor() }
  Frame {
    width: F64(canvas.client_width),
    height: F64(canvas.client_height),
    pixel_ratio: window.device_pixel_ratio,
    seconds: ticks * ambient_frame_ms / 1000.0,
    beat: (now / beat_ms).to_int_clamped(0, 1 << 30),
  }
}

fn prepare(canvas: HTMLCanvasElement, pen: Pen, frame: Frame) {
  width = (frame.width * frame.pixel_ratio).to_int_clamped(1, 16384)
  height = (frame.height * frame.pixel_ratio).to_int_clamped(1, 16384)
  if canvas.width != width or canvas.height != height {
    canvas.width = width
    canvas.height = height
  }

  pen.set_transform(frame.pixel_ratio, 0, 0, frame.pixel_ratio, 0, 0)
}
