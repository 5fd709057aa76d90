import random
import time { Date }
import ../freeze { freeze }
import ../helpers {
  GuessedCadence, bought, bought_on, days_after, every_days, every_months, found, numbered, visits,
  wobbling_dates,
}

// Up to 30 purchases on either side of this day, at some other cadence or at none.
fn other_purchases(edit rng: random.Rng, from: Date, way: Int) -> List<Purchase> {
  (gap, wobble) =
    [(1, 1), (1, 12), (1, 60), (7, 1), (14, 1), (14, 3), (28, 4), (91, 1)][rng.below(8)]
  prices = [3000, 3300, 6000, 2900].first_items(1 + rng.below(4)).list()
  var purchases = List<Purchase>(), date = from
  for _ in 0..rng.below(31) {
    date = days_after(date, way * (gap + rng.below(wobble)))
    purchases.append(bought_on("Box", prices[rng.below(prices.size)], [date]))
  }

  purchases
}

test "six on-time charges in a row at one price are in one column, whatever else comes" (
  cadence: GuessedCadence,
  seed: u32,
) {
  var rng = random.new(seed)
  dates = wobbling_dates(edit rng, cadence, 6 + rng.below([1, 25][rng.below(2)]))
  var purchases = bought_on("Box", 3000, dates)
  for _ in 0..1 + rng.below(2) {
    purchases.append(other_purchases(edit rng, purchases[purchases.size - 1].date, 1))
  }

  // The purchase just before them is at another price, so that the first isn't an earlier streak's
  // last.
  if rng.below(2) == 0 {
    fee = bought_on("Box", 500, [days_after(dates[0], -1 - rng.below(9))])
    purchases.append(other_purchases(edit rng, fee[0].date, -1) + fee)
  }

  lake = freeze(numbered(purchases))
  held = lake.stacks.map(stack => stack.charges.count(it => it.line <= dates.size))
  expect held.filter(it => it > 0) == [dates.size]
}

// So many fortnightly boxes follow these that the search finds nothing by itself.
fn before_fortnightly_boxes(boxes: List<Purchase>) -> List<Purchase> {
  last = boxes.map(it => it.date).max() else panic("there are some")
  boxes + bought_on("Box", 3000, every_days(14, "{days_after(last, 14)}", 26))
}

test "five charges in a row aren't enough to outlast what comes later, and six are" {
  weekly = bought_on("Box", 3000, every_days(7, "2025-01-06", 6))
  expect found(before_fortnightly_boxes(weekly[..5].list())) == []
  expect found(before_fortnightly_boxes(weekly)) == ["Box weekly 8"]
}

test "a fee on the day of the first or the sixth charge isn't between them" {
  weekly = bought_on("Box", 3000, every_days(7, "2025-01-06", 6))
  fee = bought("Box", 500, each("2025-01-06", "2025-02-10"))
  expect found(before_fortnightly_boxes(each(weekly + fee, fee + weekly))) == ["Box weekly 8"]
}

test "a missed week doesn't split the column of a box that later comes fortnightly" {
  dates = every_days(7, "2025-01-06", 6) + every_days(7, "2025-02-24", 6)
  expect found(before_fortnightly_boxes(bought_on("Box", 3000, dates))) == ["Box weekly 16"]
}

test "a charge that ends a weekly streak and begins a monthly one stays with the weekly" {
  dates = every_days(7, "2025-01-06", 6) + every_months(1, "2025-03-10", 12)
  expect found(bought_on("Box", 3000, dates)) == ["Box monthly 12", "Box weekly 6"]
}

test "after many hasty visits at its price, a weekly streak needs one weekday or ten charges" {
  wobbling = every_days(7, "2025-06-02", 10).map(it => days_after(it, it.day % 2))
  (hasty, dates, has_column) = each(
    (35, wobbling[..6].list(), true),
    (36, wobbling[..6].list(), false),
    (36, wobbling, true),
    (36, every_days(7, "2025-06-02", 6), true),
  )
  purchases = bought_on("Box", 3000, every_days(1, "2025-01-01", hasty + 1) + dates)
  expect found(before_fortnightly_boxes(purchases)).size == if has_column { 1 } else { 0 }
}

test "over many years, at most one in ten shops that are visited at random gets a stack" {
  set_time_limit(120s)
  (count, days) = each((100, 730), (250, 1825), (60, 1825))
  var rng = random.new(1), mistakes = 0
  for _ in 0..200 {
    if not found(visits(edit rng, count, days, 450, 450)).is_empty() { mistakes += 1 }
  }

  expect mistakes <= 20
}
