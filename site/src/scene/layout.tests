import random
import ../rules/freeze { freeze }
import ../rules/helpers { bought, bought_on, day, days_after, months_after, numbered }

const today = day("2027-03-01")

fn layout_of(purchases: List<Purchase>, room: F64) -> Layout {
  lay_out(freeze(numbered(purchases)), today, room) else panic("the lake isn't empty")
}

fn all_bubbles(layout: Layout) -> List<Bubble> {
  layout.columns.flat_map(column => column.bubbles) + layout.loose
}

// Prices run from a cent to millions, and there may be far more columns than fit.
fn some_purchases(seed: u32) -> List<Purchase> {
  var rng = random.new(seed), purchases = List<Purchase>()
  for shop in 0..1 + rng.below(30) {
    start = days_after(day("2024-01-01"), rng.below(900))
    dates = List.filled_by(1 + rng.below(5), i => months_after(start, i))
    purchases.append(bought_on("Shop{shop}", 1 + rng.below(10.pow(1 + rng.below(8))), dates))
  }

  purchases
}

test "each purchase has one bubble, with its date as depth and its cost as area" (seed: u32) {
  purchases = some_purchases(seed)
  bubbles = all_bubbles(layout_of(purchases, 900.0))
  expect bubbles.map(it => it.purchase).sorted_by(it => it.line) == numbered(purchases)
  for i in 1..bubbles.size {
    (a, b) = (bubbles[i - 1], bubbles[i])
    expect (a.purchase.date < b.purchase.date) == (a.y > b.y)
    ratio =
      a.radius * a.radius * F64(b.purchase.cents) / (b.radius * b.radius * F64(a.purchase.cents))
    expect (ratio - 1.0).abs() < 1e-9
  }
}

test "nothing leaves the lake, and nothing strays into a column" (seed: u32, room: u8) {
  layout = layout_of(some_purchases(seed), 8.0 * F64(room))
  var left = gutter
  for column in layout.columns {
    expect (column.x - column.width / 2.0 - left).abs() < 0.001 and column.width >= 24.0
    expect column.bubbles.all(it => it.x == column.x and 2.0 * it.radius < column.width)
    left += column.width
  }

  expect layout.loose.all(it => it.x - it.radius > left - 0.001)
  for bubble in all_bubbles(layout) {
    expect max(bubble.x, bubble.start_x) + bubble.radius < layout.width + 0.001
    half_height = flatness * bubble.radius
    expect half_height < bubble.y < layout.depths.height() - half_height
  }
}

test "the columns start with the dearest in a year, and end with those that have stopped" {
  purchases = bought("Old", 90000, "2025-01-05 2025-02-05 2025-03-05")
    + bought("Gym", 4200, "2026-01-05 2026-02-05 2026-03-05")
    + bought("Box", 1000, "2026-02-19 2026-02-26 2026-03-05")
  expect layout_of(purchases, 900.0).columns.map(it => it.stack.name()) == ["Box", "Gym", "Old"]
}

test "an empty lake has no layout" { expect lay_out(Lake([]), today, 900.0) is none }

test "each bubble can be pointed at, even under another" (seed: u32) {
  layout = layout_of(some_purchases(seed), 390.0)
  expect all_bubbles(layout).all(it => layout.bubble_at(it.x, it.y)?.purchase == it.purchase)
  expect layout.bubble_at(0.0, 0.0) is none
}
