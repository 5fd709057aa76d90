// A slow model of how This repeats grows a column, and shops to try it on. It's written from
// README.md's rules, and shares nothing with grow.stet, so that one slip can't change both.
import random
import time
import ./cadence { Cadence }
import ./helpers { bought_on, day, days_after, numbered }
import ./purchase { Purchase }

pub table on_time_days(cadence: Cadence) -> (Int, Int) {
  :weekly      => (5, 9)
  :fortnightly => (11, 17)
  :monthly     => (23, 36)
  :quarterly   => (82, 99)
  :half_yearly => (171, 194)
  :yearly      => (351, 380)
}

// `way` is 1 for forward, and -1 for backward.
fn model_next(current: Purchase, cadence: Cadence, way: Int, others: [Purchase]) -> Purchase? {
  (soonest, latest) = on_time_days(cadence)
  ahead = others.map(it => (way * time.days_between(current.date, it.date), it))
  on_time = ahead.filter(((days, _)) => soonest <= days <= latest)
  by_price = on_time.sorted_by(((days, it)) => ((it.cents - current.cents).abs(), days, it.line))
  if by_price.first() is some((_, nearest)) {
    if 4 * max(nearest.cents, current.cents) <= 5 * min(nearest.cents, current.cents) {
      return nearest
    }

    if ahead.count(((days, _)) => 1 <= days <= latest) == 1 { return nearest }
  }

  late = ahead.filter(((days, it)) => days > latest and it.cents == current.cents)
  late.sorted_by(((days, it)) => (days, it.line)).first().map(((_, it)) => it)
}

pub fn model_column(start: Purchase, cadence: Cadence, purchases: [Purchase]) -> List<Purchase> {
  others = purchases.filter(it => it.shop.key == start.shop.key)
  var column: List<Purchase> = [start]
  while model_next(column[column.size - 1], cadence, 1, others) is some(next) { column.push(next) }
  while model_next(column[0], cadence, -1, others) is some(next) { column.insert(0, next) }
  column
}

// Purchases at a few prices, in no order, whose gaps are often just on time or just not.
pub fn drawn_shop(shop: Str, cadence: Cadence, edit rng: random.Rng) -> List<Purchase> {
  (soonest, latest) = on_time_days(cadence)
  usual = (soonest + latest) / 2
  gaps = [
    0,
    0,
    1,
    3,
    soonest - 1,
    soonest,
    usual,
    usual,
    usual,
    usual,
    usual,
    latest,
    latest + 1,
    2 * usual,
  ]
  prices = [1000, 1000, 1000, 900, 1100, 790, 1250, 1251, 5000][..1 + rng.below(9)].list()
  var purchases = List<Purchase>(), date = day("2010-01-01")
  for _ in 0..1 + rng.below(14) {
    date = days_after(date, gaps[rng.below(gaps.size)])
    purchases.append(bought_on(shop, prices[rng.below(prices.size)], [date]))
  }

  rng.shuffle(edit purchases)
  numbered(purchases)
}
