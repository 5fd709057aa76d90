// Paints one bubble, as a disc of gas that's frozen flat.
import browser
import math { pi, tau }
import ../scene/layout { flatness }
import ../scene/motion { Pose }
import ./pen { Pen, with_stops }

// Any smaller, and a purchase would vanish beside a large one.
const smallest_radius = 1.5

pub table Tint | light: Str  | body: Str   | edge: Str   | rim: Str {
  stacked      | "#ffffff"   | "#d2f4ffe6" | "#6cc9f0d0" | "#ffffffd0"
  stopped      | "#8794a0e6" | "#66747fe6" | "#4d5a66e6" | "#8d9aa6b0"
  melting      | "#fff8e6"   | "#ffd68ae6" | "#f59a3cd0" | "#ffe9c2d0"
  melted       | "#ffc46b00" | "#ffc46b08" | "#ffc46b20" | "#ffc46b90"
  loose        | "#cfeaffa0" | "#8fc4e858" | "#6aa6d648" | "#bfe2fa78"
}

// A gradient is slow to make, so one serves every bubble of its tint.
pub data Brush { pen: Pen, tint: Tint, fill: CanvasGradient }

pub fn Brush.new(pen: Pen, tint: Tint) -> Brush {
  gradient = pen.create_radial_gradient(-0.3, -0.45, 0, 0, 0, 1)
  Brush {
    pen,
    tint,
    fill: with_stops(gradient, [(0.0, tint.light), (0.55, tint.body), (1.0, tint.edge)]),
  }
}

pub fn Brush.paint(self, pose: Pose, opacity: F64 = 1.0) {
  if pose.radius == 0.0 { return }
  size = max(pose.radius, smallest_radius)
  pen = @pen
  pen.save()
  pen.transform(size, 0, 0, size * flatness, pose.x, pose.y)
  pen.global_alpha = opacity
  pen.fill_style = @fill
  pen.stroke_style = @tint.rim
  pen.line_width = 1.3 / size
  pen.begin_path()
  pen.arc(0, 0, 1, 0, tau)
  pen.fill()
  pen.stroke()
  if size > 9.0 {
    pen.begin_path()
    pen.arc(0, -0.12, 0.72, 0.12 * pi, 0.7 * pi)
    pen.stroke()
  }

  pen.restore()
}
