import browser

pub type Pen = CanvasRenderingContext2D

// A phone refuses a canvas that's much larger than this.
const most_pixels = 12_000_000.0
const longest_side = 16_000.0

// Wipes the canvas, and gives a pen that counts in CSS pixels but draws as finely as the screen
// can.
pub fn fresh_pen(canvas: HTMLCanvasElement, width: F64, height: F64) -> Pen? {
  if width < 1.0 or height < 1.0 { return none }
  finest = min((most_pixels / (width * height)).sqrt(), longest_side / max(width, height))
  density = min(window.device_pixel_ratio, finest)
  canvas.width = (width * density).round()
  canvas.height = (height * density).round()
  pen = try canvas.get_context("2d")
  pen.scale(density, density)
  pen
}

pub fn with_stops(gradient: CanvasGradient, stops: [(F64, Text)]) -> CanvasGradient {
  for (offset, color) in stops { gradient.add_color_stop(offset, color) }
  gradient
}

pub fn downward(pen: Pen, top: F64, bottom: F64, stops: [(F64, Text)]) -> CanvasGradient {
  with_stops(pen.create_linear_gradient(0, top, 0, bottom), stops)
}

// Evenly spaced places, from the left edge to just past the right.
pub fn across(width: F64, gap: F64) -> List<F64> {
  List.filled_by((width / gap).to_int_clamped(0, 10_000) + 2, i => gap * F64(i))
}
