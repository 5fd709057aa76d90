// Paints all of the lake's bubbles.
import browser
import math { tau }
import ../scene/layout { Column, Layout }
import ../scene/motion { Motion }
import ./bubbles { Brush }
import ./pen { Pen, with_stops }

pub fn paint_purchases(pen: Pen, layout: Layout, motion: Motion) {
  height = layout.depths.height()
  loose = Brush(pen, :loose)
  for bubble in layout.loose { loose.paint(motion.pose(bubble, height)) }

  stacked = Brush(pen, :stacked)
  for column in layout.columns {
    paint_glow(pen, column, motion.gathered())
    for bubble in column.bubbles { stacked.paint(motion.pose(bubble, height)) }
  }
}

// A glow and a thread tie a column to its name, even if its bubbles are a year apart.
fn paint_glow(pen: Pen, column: Column, opacity: F64) {
  [oldest, .., newest] = column.bubbles else return
  pen.save()
  pen.global_alpha = opacity
  pen.fill_style = "#c8f3ff48"
  pen.fill_rect(column.x - 0.5, 0, 1, oldest.y)
  half_height = (oldest.y - newest.y) / 2.0
  pen.transform(
    newest.radius + 16.0,
    0,
    0,
    1.15 * half_height + 40.0,
    column.x,
    newest.y + half_height,
  )
  glow = pen.create_radial_gradient(0, 0, 0, 0, 0, 1)
  pen.fill_style = with_stops(glow, [(0.0, "#6fe3ff40"), (0.6, "#6fe3ff24"), (1.0, "#6fe3ff00")])
  pen.begin_path()
  pen.arc(0, 0, 1, 0, tau)
  pen.fill()
  pen.restore()
}
