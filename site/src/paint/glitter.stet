// Paints the glints that come and go on the columns.
import browser
import math { pi }
import random
import ../scene/layout { Column, flatness }
import ./pen { Pen }

const glint_seconds = 1.7
const most_glints = 6

pub fn paint_glitter(pen: Pen, columns: [Column], seconds: F64) {
  pen.fill_style = "#ffffff"
  for column in columns {
    count = min(most_glints, 1 + column.bubbles.size / 5)
    for i in 0..count {
      paint_glint(pen, column, seconds / glint_seconds + 97.382 * F64(i + 1) + column.x)
    }
  }
}

// A glint swells and fades once in each whole number of `phase`, and then moves to another bubble.
fn paint_glint(pen: Pen, column: Column, phase: F64) {
  var rng = random.new(phase.floor().to_int_clamped(0, 1_000_000_000))
  bubble = column.bubbles[rng.below(column.bubbles.size)]
  angle = pi * rng.float()
  (x, y) =
    (bubble.x + bubble.radius * angle.cos(), bubble.y - flatness * bubble.radius * angle.sin())
  size = (6.0 + 8.0 * rng.float()) * (pi * (phase - phase.floor())).sin()
  pen.begin_path()
  pen.move_to(x, y - size)
  for (across, down) in [(size, 0.0), (0.0, size), (-size, 0.0), (0.0, -size)] {
    pen.quadratic_curve_to(x, y, x + across, y + down)
  }

  pen.fill()
}
