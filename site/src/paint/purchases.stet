// Paints all of the lake's bubbles.
import browser
import math { tau }
import ../scene/layout { Column, Layout }
import ../scene/motion { Motion, Pose, rising_pose }
import ./bubbles { Brush, Tint }
import ./pen { Pen, with_stops }

pub fn paint_loose(pen: Pen, layout: Layout, motion: Motion) {
  height = layout.depths.height()
  loose = Brush(pen, :loose)
  for bubble in layout.loose { loose.paint(motion.pose(bubble, height)) }
}

pub fn paint_columns(pen: Pen, layout: Layout, motion: Motion) {
  height = layout.depths.height()
  for column in layout.columns {
    thaw = motion.thaw(column.stack.id())
    glow = if column.has_stopped { "#66747f" } else { "#7fe6ff" }
    paint_glow(pen, column, glow, motion.gathered() * (1.0 - thaw))
    if thaw > 0.0 {
      paint_melting(pen, column, thaw, height)
    } else {
      frozen = Brush(pen, frozen_tint(column))
      for bubble in column.bubbles { frozen.paint(motion.pose(bubble, height)) }
    }
  }
}

fn frozen_tint(column: Column) -> Tint {
  if column.has_stopped { :stopped } else { :stacked }
}

// The bubbles warm up and leave. Their outlines stay, since that money is still spent.
fn paint_melting(pen: Pen, column: Column, thaw: F64, lake_height: F64) {
  (frozen, warm, outline) =
    (Brush(pen, frozen_tint(column)), Brush(pen, :melting), Brush(pen, :melted))
  warmth = min(1.0, 6.0 * thaw)
  paint_glow(pen, column, "#ffab4a", warmth)
  for bubble in column.bubbles {
    outline.paint(Pose { x: bubble.x, y: bubble.y, radius: bubble.radius }, thaw)
  }

  for bubble in column.bubbles {
    pose = rising_pose(bubble, thaw, lake_height)
    if warmth < 1.0 { frozen.paint(pose, 1.0 - warmth * warmth) }
    warm.paint(pose, warmth)
  }
}

// A glow and a thread tie a column to its name, even if its bubbles are a year apart.
fn paint_glow(pen: Pen, column: Column, color: Str, opacity: F64) {
  [oldest, .., newest] = column.bubbles else return
  pen.save()
  pen.global_alpha = opacity
  pen.fill_style = "{color}50"
  pen.fill_rect(column.x - 0.5, 0, 1, oldest.y)
  half_height = (oldest.y - newest.y) / 2.0
  pen.transform(newest.radius + 16.0, 0, 0, half_height + 48.0, column.x, newest.y + half_height)
  glow = pen.create_radial_gradient(0, 0, 0, 0, 0, 1)
  pen.fill_style = with_stops(glow, [(0.0, "{color}40"), (0.6, "{color}24"), (1.0, "{color}00")])
  pen.begin_path()
  pen.arc(0, 0, 1, 0, tau)
  pen.fill()
  pen.restore()
}
