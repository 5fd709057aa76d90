// Works out where each bubble goes, in pixels. The dates are down the left, then come the columns,
// and the loose bubbles have the rest.
import math { pi }
import random
import time { Date }
import ../rules/lake { Lake }
import ../rules/last_days { LastDays }
import ../rules/purchase { Purchase, total_of }
import ../rules/stack { Stack }
import ./depths { Depths }

// Bubbles freeze flat, so each is an ellipse that's this much as tall as it's wide.
pub const flatness = 0.4

const gutter = 40.0
const narrowest_column = 24.0
const roomy_column = 72.0
const column_gap = 6.0
const columns_share = 0.62
const least_spare_width = 30.0
const least_loose_width = 90.0
const largest_radius = 96.0
const fingertip = 16.0

// A bubble freezes at `start_x`, and then slides to `x`. Its radius is half its width.
pub data Bubble { purchase: Purchase, start_x: F64, x: F64, y: F64, radius: F64 }
pub data Column { stack: Stack, has_stopped: Bool, x: F64, width: F64, bubbles: List<Bubble> }
pub data Layout { width: F64, depths: Depths, columns: List<Column>, loose: List<Bubble> }

// The lake is wider than the room it's given if its columns need that. An empty lake has no layout.
pub fn lay_out(lake: Lake, today: Date, room: F64) -> Layout? {
  depths = Depths(try lake.span())
  least_for_columns = F64(lake.stacks.size) * narrowest_column + least_spare_width
  width = max(room, gutter + least_for_columns + least_loose_width)
  for_columns = max(least_for_columns, columns_share * (width - gutter))
  ruler = Ruler { width, depths, scale: choose_scale(lake, width, for_columns, depths) }

  var rng = random.new(1)
  last_days = LastDays(lake.purchases, today)
  columns = line_up(lake.ranked_stacks(today), last_days, ruler, for_columns, edit rng)
  left = gutter + columns.sum(column => column.width)
  Layout { width, depths, columns, loose: scatter(lake.loose, ruler, left, edit rng) }
}

// `scale` is the radius of one cent. All bubbles share it, so their areas compare as their costs
// do.
data Ruler { width: F64, depths: Depths, scale: F64 }

fn radius_of(cents: Int, scale: F64) -> F64 { scale * F64(cents).sqrt() }

fn widest_radius(purchases: [Purchase], scale: F64) -> F64 {
  radius_of(purchases.max_by(it => it.cents)?.cents else 0, scale)
}

fn snug_width(stack: Stack, scale: F64) -> F64 {
  max(narrowest_column, 2.0 * widest_radius(stack.charges, scale) + column_gap)
}

// This is the largest scale at which the columns fit, and the loose bubbles aren't crowded.
fn choose_scale(lake: Lake, width: F64, for_columns: F64, depths: Depths) -> F64 {
  var scale = min(0.8, largest_radius / widest_radius(lake.purchases, 1.0))
  loop {
    loose_width = width - gutter - columns_width(lake.stacks, scale, for_columns)
    loose_area = pi * flatness * scale * scale * F64(total_of(lake.loose))
    fits = lake.stacks.sum(stack => snug_width(stack, scale)) <= for_columns
      and 2.0 * widest_radius(lake.loose, scale) <= loose_width
      and loose_area <= 0.4 * loose_width * depths.height()
    if fits { return scale }
    scale *= 0.95
  }
}

// The columns spread out if there's room, but a few of them don't take up the whole lake.
fn columns_width(stacks: [Stack], scale: F64, most: F64) -> F64 {
  min(most, stacks.sum(stack => max(roomy_column, snug_width(stack, scale) + 3.0 * column_gap)))
}

fn line_up(
  stacks: [Stack],
  last_days: LastDays,
  ruler: Ruler,
  room: F64,
  edit rng: random.Rng,
) -> List<Column> {
  spare = columns_width(stacks, ruler.scale, room) - stacks.sum(it => snug_width(it, ruler.scale))
  var columns = List<Column>(), left = gutter
  for stack in stacks {
    width = snug_width(stack, ruler.scale) + spare / F64(stacks.size)
    x = left + width / 2.0
    bubbles = stack.charges.map(charge => Bubble { ..ruler.freeze(charge, edit rng), x })
    columns.push(Column { stack, has_stopped: last_days.has_stopped(stack), x, width, bubbles })
    left += width
  }

  columns
}

// Each bubble tries a few places, and takes the one that's clearest of those just before it.
fn scatter(purchases: [Purchase], ruler: Ruler, left: F64, edit rng: random.Rng) -> List<Bubble> {
  var bubbles = List<Bubble>()
  for purchase in purchases.sorted_by(it => it.date) {
    bubble = ruler.freeze(purchase, edit rng)
    places = List.filled_by(8, _ => somewhere(left, ruler.width, bubble.radius, edit rng))
    x = places.max_by(it => clearance(bubble, it, bubbles[max(0, bubbles.size - 24)..])) else left
    bubbles.push(Bubble { ..bubble, x })
  }

  // The small ones are drawn last, so that they aren't hidden.
  bubbles.sorted_by(bubble => -bubble.purchase.cents)
}

fn Ruler.freeze(self, purchase: Purchase, edit rng: random.Rng) -> Bubble {
  radius = radius_of(purchase.cents, @scale)
  x = somewhere(gutter, @width, radius, edit rng)
  Bubble { purchase, start_x: x, x, y: @depths.of(purchase.date), radius }
}

fn somewhere(left: F64, right: F64, radius: F64, edit rng: random.Rng) -> F64 {
  left + radius + rng.float() * (right - left - 2.0 * radius)
}

fn clearance(bubble: Bubble, x: F64, neighbors: [Bubble]) -> F64 {
  neighbors.map(neighbor => neighbor.distance_to(x, bubble.y)).min() else 0.0
}

// How far a point is outside the bubble, as if the lake were stretched to make the bubble round.
pub fn Bubble.distance_to(self, x: F64, y: F64) -> F64 {
  (across, down) = (x - @x, (y - @y) / flatness)
  (across * across + down * down).sqrt() - @radius
}

// The bubble under a point, or else one that's within a fingertip of it. Where bubbles overlap,
// it's the one whose middle is nearest, so that each of them can be reached.
pub fn Layout.bubble_at(self, x: F64, y: F64) -> Bubble? {
  column: read Column? = @columns.first_where(it => (x - it.x).abs() <= it.width / 2.0)
  near = (column?.bubbles else @loose).filter(it => it.distance_to(x, y) <= fingertip)
  near.min_by(it => (it.distance_to(x, y) > 0.0, it.distance_to(x, y) + it.radius))
}
