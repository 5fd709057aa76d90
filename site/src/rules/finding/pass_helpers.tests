// Shops for the tests of the passes, and a short way to write the stacks that they get.
import random
import ../cadence { Cadence }
import ../helpers { bought_on, day, days_after, months_after, numbered }
import ../purchase { Purchase }
import ../stack { Stack }
import ./guess { guess_stacks }

// Each stack's cadence and its prices in dollars, as in "monthly 10 10 12", with the oldest first.
pub fn followed(purchases: List<Purchase>) -> List<Text> {
  guess_stacks(numbered(purchases).sorted_by(it => it.date))
    .sorted_by(stack => stack.first().date)
    .map(stack => "{stack.cadence.name} {stack.charges.map(it => "{it.cents / 100}").join(" ")}")
}

// A charge for each price in dollars, a week, a month or a year apart. A dash is a missed one.
pub fn billed(cadence: Cadence, start: Str, prices: Str) -> List<Purchase> {
  var charges = List<Purchase>()
  for i, price in prices.words().list() {
    dollars = price.to_int() else continue
    date = match cadence {
      :weekly => days_after(day(start), 7 * i)
      :monthly => months_after(day(start), i)
      :yearly => months_after(day(start), 12 * i)
      else => panic("the page never guesses that")
    }

    charges.append(bought_on("Club", 100 * dollars, [date]))
  }

  charges
}

pub fn monthly(prices: Str) -> List<Purchase> { billed(:monthly, "2026-01-03", prices) }

// Three or more prices, with up to two jumps. There are so few that two such lists often share one.
pub fn stepping_prices(edit rng: random.Rng, count: Int) -> Text {
  var levels = [3, 5, 10, 20], level = 0, prices = List<Text>()
  rng.shuffle(edit levels)
  for i in 0..count {
    if i >= 3 and level < 2 and rng.below(4) == 0 { level += 1 }
    prices.push("{levels[level]}")
  }

  prices.join(" ")
}

// One or two subscriptions that may share prices or miss a charge, and up to two other orders.
pub fn busy_shop(cadence: Cadence, seed: u32) -> List<Purchase> {
  var rng = random.new(seed), purchases = List<Purchase>()
  for _ in 0..1 + rng.below(2) {
    start = days_after(day("2026-01-01"), rng.below(3 * cadence.longest))
    charges = billed(cadence, "{start}", stepping_prices(edit rng, 3 + rng.below(8)))
    for charge in charges {
      if rng.below(15) > 0 { purchases.push(charge) }
    }
  }

  for _ in 0..rng.below(3) {
    date = days_after(day("2026-01-01"), rng.below(12 * cadence.longest))
    purchases.append(bought_on("Club", 100 * (3 + rng.below(40)), [date]))
  }

  numbered(purchases).sorted_by(it => it.date)
}

// A busy shop that goes on with other orders, and with purchases at its stacks' latest prices.
pub fn shop_with_renewals(cadence: Cadence, seed: u32) -> List<Purchase> {
  var rng = random.new(seed), purchases = busy_shop(cadence, seed)
  prices = guess_stacks(purchases).map(stack => stack.latest().cents) + [1100, 7000]
  for _ in 0..2 + rng.below(8) {
    last = purchases.last()?.date else continue
    date = days_after(last, rng.below(2 * cadence.longest))
    purchases.append(bought_on("Club", prices[rng.below(prices.size)], [date]))
  }

  numbered(purchases)
}

// These are README.md's days, so that the tests' rules don't lean on the code's own.
pub table days_for_next(cadence: Cadence) -> (Int, Int) {
  :weekly  => (5, 9)
  :monthly => (23, 36)
  :yearly  => (351, 380)
  else     => panic("the page never guesses that")
}

pub fn outside(stacks: [Stack], purchases: [Purchase]) -> List<Purchase> {
  purchases.filter(purchase => not stacks.any(stack => stack.charges.has(purchase)))
}
