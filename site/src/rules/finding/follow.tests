import random
import ../helpers { GuessedCadence, bought, bought_on, day, days_after, months_after, numbered }
import ./guess { guess_stacks }

// Each stack's rhythm and its prices in dollars, as in "monthly 10 10 12", with the oldest first.
fn followed(purchases: List<Purchase>) -> List<Text> {
  guess_stacks(numbered(purchases).sorted_by(it => it.date))
    .sorted_by(stack => stack.first().date)
    .map(stack => "{stack.cadence.name} {stack.charges.map(it => "{it.cents / 100}").join(" ")}")
}

// A charge for each price in dollars, a week, a month or a year apart. A dash is a missed one.
fn billed(cadence: Cadence, start: Str, prices: Str) -> List<Purchase> {
  var charges = List<Purchase>()
  for i, price in prices.words().list() {
    dollars = price.to_int() else continue
    date = match cadence {
      :weekly => days_after(day(start), 7 * i)
      :monthly => months_after(day(start), i)
      :yearly => months_after(day(start), 12 * i)
      else => panic("the page never guesses that")
    }

    charges.append(bought_on("Club", 100 * dollars, [date]))
  }

  charges
}

fn monthly(prices: Str) -> List<Purchase> { billed(:monthly, "2026-01-03", prices) }

test "a jump is followed up or down, again and again, at each rhythm" {
  cadence = each(Cadence.weekly, :monthly, :yearly)
  prices = each("10 10 10 1", "10 10 10 90 2 500", "10 10 10 20 20 20 5 5 5 10 10 10")
  expect followed(billed(cadence, "2026-01-31", prices)) == ["{cadence.name} {prices}"]
}

test "a jump is followed from the first day on which it's on time to the last" {
  start = monthly("10 10 10")
  expect followed(start + bought("Club", 2000, "2026-03-25")) == ["monthly 10 10 10"]
  expect followed(start + bought("Club", 2000, "2026-03-26")) == ["monthly 10 10 10 20"]
  expect followed(start + bought("Club", 2000, "2026-04-08")) == ["monthly 10 10 10 20"]
  expect followed(start + bought("Club", 2000, "2026-04-09")) == ["monthly 10 10 10"]
}

test "another order is in a jump's way from the day after a charge to the last day for the next" {
  charges = monthly("10 10 10 20")
  for date in ["2026-03-04", "2026-04-03", "2026-04-08"] {
    expect followed(charges + bought("Club", 7000, date)) == ["monthly 10 10 10"]
  }

  for date in ["2026-03-03", "2026-04-09"] {
    expect followed(charges + bought("Club", 7000, date)) == ["monthly 10 10 10 20"]
  }
}

test "a jump isn't followed before the third charge, or after a missed one" {
  expect followed(monthly("10 10 50 50 50")) == ["monthly 50 50 50"]
  expect followed(monthly("10 10 50 10 10")) == ["monthly 10 10 10 10"]
  expect followed(monthly("10 10 10 - 50 50 50")) == ["monthly 10 10 10", "monthly 50 50 50"]
}

test "a stack that loses its later charges keeps the earlier ones only if they're a stack" {
  expect followed(monthly("10 10 50 50 50 10 10")) == ["monthly 50 50 50 10 10"]
  expect followed(monthly("10 10 10 - 50 50 50 10 10"))
    == ["monthly 10 10 10", "monthly 50 50 50 10 10"]
}

test "a stack isn't lost by taking on charges that would break its rhythm" {
  expect followed(monthly("9 9 9 9 9 9 9 - 50 50 50 9 - 9 - 9"))
    == ["monthly 9 9 9 9 9 9 9 9", "monthly 50 50 50 9 9"]
  expect followed(monthly("9 9 9 9 9 9 9 - 50 50 50 9 - 9 - 10"))
    == ["monthly 9 9 9 9 9 9 9", "monthly 50 50 50 9 9"]
}

test "at its new price, a stack outlasts a missed month, a pause or a stray order" {
  expect followed(monthly("10 10 10 20 - 20")) == ["monthly 10 10 10 20 20"]
  expect followed(monthly("10 10 10 20 - - - 21 21")) == ["monthly 10 10 10 20 21 21"]
  expect followed(monthly("10 10 10 20 20 40") + bought("Club", 7000, "2026-04-15"))
    == ["monthly 10 10 10 20 20 40"]
}

test "later prices don't hide a stack's beginning" {
  cadence = each(Cadence.weekly, :monthly, :yearly)
  prices = each(
    "10 10 10 50 10 50 10 50 10",
    "100 100 124 500 100 100 100",
    "10 10 10 20 40 80 10 20 40 80 10 20 40 80 10 20 40 80",
  )
  charges = billed(cadence, "2026-01-31", prices)
  expect followed(charges) == ["{cadence.name} {prices}"]
  expect followed(charges + bought("Club", 99, "2026-01-30")) == ["{cadence.name} {prices}"]
}

test "later prices don't move the beginning of a shop's only charge" {
  later = "6 6 6 6 6 32 32 32 32 32 32 6 6 32 6 32"
  expect followed(monthly("32 32 6 32 32 {later}")) == ["monthly 32 32 32 32 {later}"]
}

test "a stack can begin after twenty years of weekly purchases that make none" {
  prices = "10 20 40 80 160 320 640 ".repeat(150) + "1 ".repeat(30)
  expect followed(billed(:weekly, "2006-01-02", prices)) == ["weekly{" 1".repeat(30)}"]
}

test "a fee at the start of a pause doesn't cut off the charges after it" {
  expect followed(monthly("40 40 40 5 - - 40 40")) == ["monthly 40 40 40 5 40 40"]
  expect followed(monthly("9 9 9 40 40 40 5 - 40")) == ["monthly 9 9 9 40 40 40 5 40"]
}

test "after a missed charge, a jump back to an old price is followed, but not one to a new price" {
  expect followed(monthly("10 10 10 20 - 10")) == ["monthly 10 10 10 20 10"]
  expect followed(monthly("10 10 10 20 20 20 - 11 11")) == ["monthly 10 10 10 20 20 20 11 11"]
  expect followed(monthly("10 10 10 20 20 20 - 14 14")) == ["monthly 10 10 10 20 20 20"]
}

test "a price that's nearly back after a long while stays loose only among other orders" {
  (prices, back) = each(("10 10 10 20 20 20", "- 11"), ("10 10 10", "- - - 11"))
  charges = monthly("{prices} {back}")
  expect followed(charges) == ["monthly {prices} {back.last_bytes(2)}"]
  expect followed(charges + bought("Club", 7000, "2026-07-20")) == ["monthly {prices}"]
}

test "a price that's exactly back after a long while joins, even among other orders" {
  orders = bought("Club", 7000, each("", "2026-07-20"))
  expect followed(monthly("10 10 10 - - - 10") + orders) == ["monthly 10 10 10 10"]
}

test "a double of the latest charge stays loose" {
  double = bought("Club", 1000, each("2026-03-03", "2026-03-04", "2026-03-18"))
  expect followed(monthly("10 10 10") + double) == ["monthly 10 10 10"]
}

test "a shop's only charge hasn't stopped on a day when it's paid, however late that is" (
  cadence: GuessedCadence,
  seed: u32,
) {
  var rng = random.new(seed)
  charges = billed(cadence, "2026-01-03", stepping_prices(edit rng, 3 + rng.below(10)))
  days = cadence.longest / 2 + 1 + rng.below(6 * cadence.longest)
  paid_on = days_after(charges[charges.size - 1].date, days)
  cents = charges[rng.below(charges.size)].cents * (80 + rng.below(46)) / 100
  stacks = guess_stacks(numbered(charges + bought_on("Club", cents, [paid_on])))
  expect stacks.map(it => (it.latest().date, it.has_stopped(paid_on))) == [(paid_on, false)]
}

test "a second stack doesn't fill in a missed month" {
  expect followed(monthly("3 3 3 - 3 3") + monthly("- - - 7 7 7"))
    == ["monthly 3 3 3 3 3", "monthly 7 7 7"]
}

test "two subscriptions can jump in the same month" {
  expect followed(monthly("3 3 3 5 5") + billed(:monthly, "2026-01-20", "7 7 7 10 10"))
    == ["monthly 3 3 3 5 5", "monthly 7 7 7 10 10"]
  expect followed(monthly("30 30 30 50") + billed(:weekly, "2026-02-10", "7 7 7 7 10 10"))
    == ["monthly 30 30 30 50", "weekly 7 7 7 7 10 10"]
}

test "a subscription keeps its new price, though another at the shop once cost the same" {
  (first, second) = each(
    ("10 10 10 20 20 20", "20 20 20 10 10 10"),
    ("10 10 10 10 13 13", "7 7 7 7 10 10"),
    ("10 10 10", "7 7 7 7 7 10 10"),
  )
  expect followed(monthly(first) + billed(:monthly, "2026-01-20", second))
    == ["monthly {first}", "monthly {second}"]
}

test "a stack that has ended doesn't take a charge that keeps to another's day" {
  expect followed(monthly("7 7 7 7") + billed(:monthly, "2026-01-04", "3 3 3 - 3 3"))
    == ["monthly 7 7 7 7", "monthly 3 3 3 3 3"]
}

test "a stack that has ended doesn't take the new price of one that fits it better" {
  ended = billed(:monthly, each("2026-01-31", "2026-02-03"), "3 3 3")
  expect followed(ended + monthly("10 10 10 10 20")) == ["monthly 10 10 10 10 20", "monthly 3 3 3"]
}

test "a stack of another rhythm isn't in a jump's way" {
  expect followed(billed(:yearly, "2024-04-01", "99 99 99") + monthly("3 3 3 5"))
    == ["yearly 99 99 99", "monthly 3 3 3 5"]
  expect followed(billed(:yearly, "2023-04-01", "60 60 60 99") + monthly("3 3 3 3"))
    == ["yearly 60 60 60 99", "monthly 3 3 3 3"]
}

test "a move to a plan of another rhythm leaves that plan its column" {
  expect followed(monthly("10 10 10") + billed(:yearly, "2026-04-03", "99 99 99"))
    == ["monthly 10 10 10", "yearly 99 99 99"]
  expect followed(billed(:yearly, "2023-01-03", "99 99 99") + monthly("10 10 10"))
    == ["yearly 99 99 99", "monthly 10 10 10"]
}

test "a bill that's high each April isn't also a yearly charge" {
  prices = "10 10 10 90 10 10 10 10 10 10 10 10 ".repeat(3)
  expect followed(monthly(prices)) == ["monthly {prices.trim()}"]
}

test "a second stack neither carries a stack on nor gets in its way" (seed: u32) {
  var rng = random.new(seed)
  jumps = List.filled_by(rng.below(4), i => " {20 << i}".repeat(1 + rng.below(4)))
  prices = "10 10 10{jumps.join("")}"
  others = "3 3 3{" 3".repeat(rng.below(15))}"
  second = billed(:monthly, "2026-01-{(4 + rng.below(28)).zero_pad(2)}", others)
  expect followed(monthly(prices) + second) == ["monthly {prices}", "monthly {others}"]
}

// Three or more prices, with up to two jumps. There are so few that two such lists often share one.
fn stepping_prices(edit rng: random.Rng, count: Int) -> Text {
  var levels = [3, 5, 10, 20], level = 0, prices = List<Text>()
  rng.shuffle(edit levels)
  for i in 0..count {
    if i >= 3 and level < 2 and rng.below(4) == 0 { level += 1 }
    prices.push("{levels[level]}")
  }

  prices.join(" ")
}

test "at most one in 200 pairs of subscriptions that share prices is mixed up" {
  var rng = random.new(1), mistakes = 0
  for _ in 0..2000 {
    count = 3 + rng.below(12)
    (first, second) = (stepping_prices(edit rng, count), stepping_prices(edit rng, count))
    charges = monthly(first) + billed(:monthly, "2026-01-{13 + rng.below(10)}", second)
    if followed(charges) != ["monthly {first}", "monthly {second}"] { mistakes += 1 }
  }

  expect mistakes <= 10
}

// One or two subscriptions that may share prices or miss a charge, and up to two other orders.
fn busy_shop(cadence: Cadence, seed: u32) -> List<Purchase> {
  var rng = random.new(seed), purchases = List<Purchase>()
  for _ in 0..1 + rng.below(2) {
    start = days_after(day("2026-01-01"), rng.below(3 * cadence.longest))
    charges = billed(cadence, "{start}", stepping_prices(edit rng, 3 + rng.below(8)))
    for charge in charges {
      if rng.below(15) > 0 { purchases.push(charge) }
    }
  }

  for _ in 0..rng.below(3) {
    date = days_after(day("2026-01-01"), rng.below(12 * cadence.longest))
    purchases.append(bought_on("Club", 100 * (3 + rng.below(40)), [date]))
  }

  numbered(purchases).sorted_by(it => it.date)
}

// What follows is README.md's rule for a jump, written without the code's own helpers.
table days_for_next(cadence: Cadence) -> (Int, Int) {
  :weekly  => (5, 9)
  :monthly => (23, 36)
  :yearly  => (351, 380)
  else     => panic("the page never guesses that")
}

fn only_one_on_time(cadence: Cadence, charge: Purchase, among: [Purchase]) -> Purchase? {
  (soonest, latest) = days_for_next(cadence)
  [only] =
    among.filter(it => 0 < time.days_between(charge.date, it.date) <= latest) else return none
  if time.days_between(charge.date, only.date) >= soonest { only } else { none }
}

fn is_earlier_or_later(other: Stack, stack: Stack) -> Bool {
  (soonest, _) = days_for_next(stack.cadence)
  other.cadence == stack.cadence
    and other.charges.all(
      a => stack.charges.all(b => time.days_between(a.date, b.date).abs() >= soonest)
    )
}

fn outside(stacks: [Stack], purchases: [Purchase]) -> List<Purchase> {
  purchases.filter(purchase => not stacks.any(stack => stack.charges.has(purchase)))
}

test "at a busy shop, a purchase that's alone and on time is always the next charge" (
  cadence: GuessedCadence,
  seed: u32,
) {
  purchases = each(busy_shop(cadence, seed), shop_with_renewals(cadence, seed))
  stacks = guess_stacks(purchases)
  for stack in stacks {
    second_stacks = stacks.filter(it => it != stack and not is_earlier_or_later(it, stack))
    for i in 2..stack.charges.size {
      next = only_one_on_time(stack.cadence, stack.charges[i], outside(second_stacks, purchases))
        else continue
      expect stack.charges.get(i + 1) == next
    }
  }
}

test "at a busy shop, a stack jumps to a new price only by a purchase that's alone and on time" (
  cadence: GuessedCadence,
  seed: u32,
) {
  purchases = busy_shop(cadence, seed)
  stacks = guess_stacks(purchases)

  // A second stack that the search found is disregarded, even if it's later broken up.
  orders = outside(find_stacks(purchases) + stacks, purchases)
  for stack in stacks {
    for i in 1..stack.charges.size {
      (charge, next) = (stack.charges[i - 1], stack.charges[i])
      if stack.charges[..i].all(
        it => 4 * max(it.cents, next.cents) > 5 * min(it.cents, next.cents)
      ) {
        expect only_one_on_time(stack.cadence, charge, orders + stack.charges) == next
      }
    }
  }
}

test "a second stack that changes its day isn't in a jump's way" {
  moved = billed(:monthly, "2025-12-24", "20 20 20") + monthly("- - - 20 20 20")
  expect followed(moved + monthly("5 5 5") + bought("Club", 900, "2026-04-06"))
    == ["monthly 20 20 20 20 20 20", "monthly 5 5 5 9"]
}

test "a second stack isn't broken up for the sake of a charge that has changed its day" {
  moved = billed(:monthly, "2026-01-20", "5 5") + monthly("- - - - 5 5")
  expect followed(monthly("20 20 20 20") + moved) == ["monthly 20 20 20 20", "monthly 5 5 5 5"]
}

test "a jump is followed once a stack that was in its way has been broken up" {
  first = billed(:weekly, "2026-01-05", "10 10 10 10 10 - 3 3 3 20")
  second = billed(:weekly, "2026-01-11", "5 5 5 10 20")
  expect followed(first + second + bought("Club", 1600, "2026-01-12"))
    == ["weekly 10 10 10 10 10", "weekly 5 5 5 10 20 3 3 3 20"]
}

// Whether README.md's rule for a late purchase at exactly the latest price lets this one join.
fn is_late_renewal(purchase: Purchase, stack: Stack) -> Bool {
  (soonest, latest) = days_for_next(stack.cadence)
  dates = stack.charges.map(it => it.date) + [purchase.date]
  gaps = List.filled_by(stack.charges.size, i => time.days_between(dates[i], dates[i + 1]))
  purchase.cents == stack.latest().cents
    and gaps[gaps.size - 1] > latest
    and 3 * gaps.count(gap => soonest <= gap <= latest) >= 2 * gaps.size
}

// A busy shop that goes on with other orders, and with purchases at its stacks' latest prices.
fn shop_with_renewals(cadence: Cadence, seed: u32) -> List<Purchase> {
  var rng = random.new(seed), purchases = busy_shop(cadence, seed)
  prices = guess_stacks(purchases).map(stack => stack.latest().cents) + [1100, 7000]
  for _ in 0..2 + rng.below(8) {
    last = purchases.last()?.date else continue
    date = days_after(last, rng.below(2 * cadence.longest))
    purchases.append(bought_on("Club", prices[rng.below(prices.size)], [date]))
  }

  numbered(purchases)
}

test "at a busy shop, no late renewal stays loose" (cadence: GuessedCadence, seed: u32) {
  purchases = shop_with_renewals(cadence, seed)
  stacks = guess_stacks(purchases)
  missed = outside(stacks, purchases).filter(it => stacks.any(stack => is_late_renewal(it, stack)))
  expect missed.map(it => "{it.date} {it.cents}") == []
}

test "among other orders, late renewals join only while two gaps in three are on time" {
  order = bought("Club", 7000, "2028-01-01")
  renewals = bought("Club", 1000, "2026-10-20 2027-03-01 2027-07-15")
  expect followed(monthly("10 10 10") + order + renewals) == ["monthly{" 10".repeat(4)}"]
  expect followed(monthly("10 10 10 10 10") + order + renewals) == ["monthly{" 10".repeat(7)}"]
}

test "among other orders, a purchase stays loose if it's early, or late at an older price" {
  charges = monthly("10 10 10 20 20 20") + bought("Club", 7000, "2026-06-10")
  other = each(bought("Club", 2000, "2026-06-25"), bought("Club", 1000, "2026-10-20"))
  expect followed(charges + other) == ["monthly 10 10 10 20 20 20"]
}

test "a late renewal that could join several stacks joins the one that was charged last" {
  others = bought("Club", 1000, "2026-12-12") + bought("Club", 7000, each("", "2026-10-01"))
  second = billed(:monthly, "2026-01-20", "10 10 10 10")
  expect followed(monthly("10 10 10 10") + second + others)
    == ["monthly 10 10 10 10", "monthly 10 10 10 10 10"]
  expect followed(monthly("10 10 10 10 10") + second + others)
    == ["monthly 10 10 10 10 10 10", "monthly 10 10 10 10"]
}

test "a late renewal joins the stack whose price it has, and not one whose price is only near" {
  second = billed(:monthly, "2026-01-20", "11 11 11")
  expect followed(monthly("10 10 10") + second + bought("Club", 1000, "2026-07-12"))
    == ["monthly 10 10 10 10", "monthly 11 11 11"]
}

test "a running stack's early charge doesn't revive one that ended at the same price" {
  second = billed(:monthly, "2026-01-20", "10 10 10 10 10 10")
  expect followed(monthly("10 10 10") + second + bought("Club", 1000, "2026-07-10"))
    == ["monthly 10 10 10", "monthly 10 10 10 10 10 10 10"]
}

test "a stack goes on from a late renewal, to a jump or to another late charge" {
  charges = monthly("10 10 10 10 10")
    + bought("Club", 7000, "2026-05-10")
    + bought("Club", 1000, "2026-06-20")
  expect followed(charges + bought("Club", 2000, "2026-07-20")) == ["monthly 10 10 10 10 10 10 20"]
  expect followed(charges + bought("Club", 1100, "2026-08-05")) == ["monthly 10 10 10 10 10 10 11"]
}

test "a renewal that would join if it were late also joins if it's on time" {
  charges =
    bought("Club", 1000, "2026-01-03 2026-02-04 2026-03-05") + bought("Club", 2000, "2026-04-06")

  // These make the search put the renewal down to chance.
  lookalikes = bought("Club", 2000, "2026-04-15 2026-04-17") + bought("Club", 7000, "2026-04-20")
  renewal = bought("Club", 2000, each("2026-05-07", "2026-05-27"))
  expect followed(charges + lookalikes + renewal) == ["monthly 10 10 10 20 20"]
}

test "a stack that takes back its own charges doesn't take another subscription's with them" {
  first = billed(:monthly, "2026-01-09", "5 5 5 5 5 3 10 10")
  second = billed(:monthly, "2026-01-15", "10 10 10 20 20 5 5 5 5")
  stacks = guess_stacks(numbered(first + second).sorted_by(it => it.date))
  in_august = stacks.map(stack => stack.charges.count(it => it.date.month == 8))
  expect in_august == [1, 1]
}

test "among other orders, one on-time purchase near the price is the new price at once" {
  expect followed(monthly("15 15 15 15 14") + bought("Club", 7000, "2026-04-20"))
    == ["monthly 15 15 15 15 14"]
}

test "a second charge at the old price is taken for the first, until the new price has come thrice" {
  second = billed(:monthly, "2026-04-20", "10 10 10")
  expect followed(monthly("10 10 10 10 20 20") + second) == ["monthly 10 10 10 10 10 10"]
  expect followed(monthly("10 10 10 10 20 20 20") + second).map(it => "{it.last_bytes(2)}").sorted()
    == ["10", "20"]
}

test "what could be one subscription's new day is another's new price, if it's on time there" {
  expect followed(monthly("10 10 10 10") + billed(:monthly, "2026-01-20", "5 5 5 5 10"))
    == ["monthly 10 10 10 10", "monthly 5 5 5 5 10"]
}
