// Paints what's above the water: a night sky, mountains and the lake's frozen surface.
import browser
import math { tau }
import random { Rng }
import ./pen { Pen, across, downward }

// This matches --surface-height in style.css.
const surface_height = 96.0

pub fn paint_shore(pen: Pen, width: F64, height: F64) {
  horizon = height - surface_height
  var rng = random.new(3)
  pen.fill_style =
    downward(pen, 0.0, horizon, [(0.0, "#050a20"), (0.6, "#112650"), (1.0, "#3a5f94")])
  pen.fill_rect(0, 0, width, horizon)
  paint_stars(pen, width, horizon, edit rng)
  paint_aurora(pen, width, horizon)
  paint_ridge(pen, width, horizon, 74.0, [(0.0, "#dcecff"), (0.45, "#6f8fc0"), (1.0, "#34558a")])
  paint_ridge(pen, width, horizon, 44.0, [(0.0, "#3d5d90"), (1.0, "#162c54")])
  paint_pines(pen, width, horizon, edit rng)
  paint_surface(pen, width, horizon, edit rng)
}

fn paint_stars(pen: Pen, width: F64, horizon: F64, edit rng: Rng) {
  for x in across(width, 9.0) {
    altitude = rng.float()
    pen.fill_style = "rgb(225 240 255 / {0.6 * altitude * rng.float()})"
    pen.begin_path()
    pen.arc(x, horizon * (1.0 - altitude), 0.5 + 0.6 * rng.float(), 0, tau)
    pen.fill()
  }
}

// The aurora is a curtain of thin rays. It fades toward the left, where the title is.
fn paint_aurora(pen: Pen, width: F64, horizon: F64) {
  pen.fill_style = downward(pen, -1.0, 0.15, [
    (0.0, "#9a6bff00"), (0.4, "#6f8dff48"), (0.84, "#5dffc4"), (1.0, "#5dffc400"),
  ])
  for x in across(width, 2.0) {
    hem = horizon - 74.0 + 20.0 * (x / 130.0).sin() + 9.0 * (x / 47.0 + 1.0).sin()
    shimmer = 0.7 + 0.18 * (x / 31.0).sin() + 0.12 * (x / 5.3).sin() * (x / 13.0).cos()
    pen.save()
    pen.global_alpha = 0.75 * shimmer * (1.5 * x / width - 0.4).clamp(0.0, 1.0)
    pen.transform(1, 0, 0, 80.0 + 50.0 * shimmer, x, hem)
    pen.fill_rect(0, -1, 2, 1.15)
    pen.restore()
  }
}

fn paint_ridge(pen: Pen, width: F64, horizon: F64, tallest: F64, colors: [(F64, Text)]) {
  pen.fill_style = downward(pen, horizon - tallest, horizon, colors)
  pen.begin_path()
  pen.move_to(0, horizon)
  for step in across(width, 4.0) {
    // The offset gives each ridge its own peaks.
    x = step + 9.0 * tallest
    rise = 0.12 + 0.56 * peak(x / 97.0) + 0.26 * peak(x / 36.0) + 0.08 * peak(x / 11.0)
    pen.line_to(step, horizon - tallest * rise)
  }

  pen.line_to(width, horizon)
  pen.fill()
}

fn peak(x: F64) -> F64 { 1.0 - x.sin().abs() }

fn paint_pines(pen: Pen, width: F64, horizon: F64, edit rng: Rng) {
  pen.fill_style = "#0a1a36"
  pen.begin_path()
  for x in across(width, 4.0) {
    height = (4.0 + 9.0 * rng.float()) * (1.1 + 0.6 * (x / 83.0).sin())
    pen.move_to(x - 4.0, horizon + 1.0)
    pen.line_to(x, horizon - height)
    pen.line_to(x + 4.0, horizon + 1.0)
  }

  pen.fill()
}

// Streaks of blown snow grow longer as they come nearer.
fn paint_surface(pen: Pen, width: F64, horizon: F64, edit rng: Rng) {
  bottom = horizon + surface_height
  pen.fill_style =
    downward(pen, horizon, bottom, [(0.0, "#6f9cc6"), (0.25, "#a9d0e8"), (1.0, "#e6f7ff")])
  pen.fill_rect(0, horizon, width, surface_height)
  for x in across(width, 14.0) {
    nearness = rng.float()
    pen.fill_style = if rng.below(3) == 0 { "#4f9bc824" } else { "#ffffff40" }
    pen.begin_path()
    pen.ellipse(
      x,
      horizon + 3.0 + nearness * surface_height,
      30.0 + 90.0 * nearness,
      0.5 + 1.6 * nearness,
      0,
      0,
      tau,
    )
    pen.fill()
  }
}
