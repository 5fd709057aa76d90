// Paints the ice that the bubbles are frozen in. Nothing here is round, so nothing looks like a
// purchase.
import browser
import random { Rng }
import ./pen { Pen, across, downward }

pub fn paint_ice(pen: Pen, width: F64, height: F64) {
  var rng = random.new(5)
  for x in across(width, 110.0) {
    paint_shaft(pen, x + 70.0 * rng.float(), 20.0 + 60.0 * rng.float(), 260.0 + 300.0 * rng.float())
  }

  pen.stroke_style = downward(pen, 0.0, height, [(0.0, "#d8f4ff30"), (0.8, "#d8f4ff04")])
  for x in across(width, 260.0) { paint_crack(pen, x + 150.0, 0.0, 14, edit rng) }
  paint_crust(pen, width, 22.0, "#8fdcf538", edit rng)
  paint_crust(pen, width, 9.0, "#e6f7ff", edit rng)
}

fn paint_shaft(pen: Pen, x: F64, width: F64, length: F64) {
  pen.fill_style = downward(pen, 0.0, length, [(0.0, "#8ff0ff16"), (1.0, "#8ff0ff00")])
  pen.begin_path()
  pen.move_to(x, 0)
  pen.line_to(x + width, 0)
  pen.line_to(x + 2.0 * width - 0.4 * length, length)
  pen.line_to(x - 0.4 * length, length)
  pen.fill()
}

// A crack wanders downward, and now and then a shorter one branches off it.
fn paint_crack(pen: Pen, x: F64, y: F64, steps: Int, edit rng: Rng) {
  if steps <= 0 { return }
  (next_x, next_y) = (x + 70.0 * (rng.float() - 0.5), y + 12.0 + 36.0 * rng.float())
  pen.line_width = 0.3 + 0.08 * F64(steps)
  pen.begin_path()
  pen.move_to(x, y)
  pen.line_to(next_x, next_y)
  pen.stroke()
  paint_crack(pen, next_x, next_y, steps - 1, edit rng)
  if rng.below(4) == 0 { paint_crack(pen, next_x, next_y, steps / 3, edit rng) }
}

fn paint_crust(pen: Pen, width: F64, thickest: F64, color: Str, edit rng: Rng) {
  pen.fill_style = color
  pen.begin_path()
  pen.move_to(0, 0)
  for x in across(width, 17.0) { pen.line_to(x, thickest * (0.35 + 0.65 * rng.float())) }

  pen.line_to(width, 0)
  pen.fill()
}
