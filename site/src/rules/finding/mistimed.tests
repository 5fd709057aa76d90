import random
import ../helpers { GuessedCadence, bought, bought_on, days_after, numbered }
import ./guess { guess_stacks }
import ./pass_helpers {
  billed, days_for_next, followed, monthly, outside, shop_with_renewals, stepping_prices,
}

test "a price that's nearly back after a long while stays loose only among other orders" {
  (prices, back) = each(("10 10 10 20 20 20", "- 11"), ("10 10 10", "- - - 11"))
  charges = monthly("{prices} {back}")
  expect followed(charges) == ["monthly {prices} {back.last_bytes(2)}"]
  expect followed(charges + bought("Club", 7000, "2026-07-20")) == ["monthly {prices}"]
}

test "a price that's exactly back after a long while joins, even among other orders" {
  orders = bought("Club", 7000, each("", "2026-07-20"))
  expect followed(monthly("10 10 10 - - - 10") + orders) == ["monthly 10 10 10 10"]
}

test "a double of the latest charge stays loose" {
  double = bought("Club", 1000, each("2026-03-03", "2026-03-04", "2026-03-18"))
  expect followed(monthly("10 10 10") + double) == ["monthly 10 10 10"]
}

test "a shop's only charge hasn't stopped on a day when it's paid, however late that is" (
  cadence: GuessedCadence,
  seed: u32,
) {
  var rng = random.new(seed)
  charges = billed(cadence, "2026-01-03", stepping_prices(edit rng, 3 + rng.below(10)))
  days = cadence.longest / 2 + 1 + rng.below(6 * cadence.longest)
  paid_on = days_after(charges[charges.size - 1].date, days)
  cents = charges[rng.below(charges.size)].cents * (80 + rng.below(46)) / 100
  stacks = guess_stacks(numbered(charges + bought_on("Club", cents, [paid_on])))
  expect stacks.map(it => (it.latest().date, it.has_stopped(paid_on))) == [(paid_on, false)]
}

// Whether README.md's rule for a late purchase at exactly the latest price lets this one join.
fn is_late_renewal(purchase: Purchase, stack: Stack) -> Bool {
  (soonest, latest) = days_for_next(stack.cadence)
  dates = stack.charges.map(it => it.date) + [purchase.date]
  gaps = List.filled_by(stack.charges.size, i => time.days_between(dates[i], dates[i + 1]))
  purchase.cents == stack.latest().cents
    and gaps[gaps.size - 1] > latest
    and 3 * gaps.count(gap => soonest <= gap <= latest) >= 2 * gaps.size
}

test "at a busy shop, no late renewal stays loose" (cadence: GuessedCadence, seed: u32) {
  purchases = shop_with_renewals(cadence, seed)
  stacks = guess_stacks(purchases)
  missed = outside(stacks, purchases).filter(it => stacks.any(stack => is_late_renewal(it, stack)))
  expect missed.map(it => "{it.date} {it.cents}") == []
}

test "among other orders, late renewals join only while two gaps in three are on time" {
  order = bought("Club", 7000, "2028-01-01")
  renewals = bought("Club", 1000, "2026-10-20 2027-03-01 2027-07-15")
  expect followed(monthly("10 10 10") + order + renewals) == ["monthly{" 10".repeat(4)}"]
  expect followed(monthly("10 10 10 10 10") + order + renewals) == ["monthly{" 10".repeat(7)}"]
}

test "among other orders, a purchase stays loose if it's early, or late at an older price" {
  charges = monthly("10 10 10 20 20 20") + bought("Club", 7000, "2026-06-10")
  other = each(bought("Club", 2000, "2026-06-25"), bought("Club", 1000, "2026-10-20"))
  expect followed(charges + other) == ["monthly 10 10 10 20 20 20"]
}

test "a late renewal that could join several stacks joins the one that was charged last" {
  others = bought("Club", 1000, "2026-12-12") + bought("Club", 7000, each("", "2026-10-01"))
  second = billed(:monthly, "2026-01-20", "10 10 10 10")
  expect followed(monthly("10 10 10 10") + second + others)
    == ["monthly 10 10 10 10", "monthly 10 10 10 10 10"]
  expect followed(monthly("10 10 10 10 10") + second + others)
    == ["monthly 10 10 10 10 10 10", "monthly 10 10 10 10"]
}

test "a late renewal joins the stack whose price it has, and not one whose price is only near" {
  second = billed(:monthly, "2026-01-20", "11 11 11")
  expect followed(monthly("10 10 10") + second + bought("Club", 1000, "2026-07-12"))
    == ["monthly 10 10 10 10", "monthly 11 11 11"]
}

test "a running stack's early charge doesn't revive one that ended at the same price" {
  second = billed(:monthly, "2026-01-20", "10 10 10 10 10 10")
  expect followed(monthly("10 10 10") + second + bought("Club", 1000, "2026-07-10"))
    == ["monthly 10 10 10", "monthly 10 10 10 10 10 10 10"]
}

test "a stack goes on from a late renewal, to a jump or to another late charge" {
  charges = monthly("10 10 10 10 10")
    + bought("Club", 7000, "2026-05-10")
    + bought("Club", 1000, "2026-06-20")
  expect followed(charges + bought("Club", 2000, "2026-07-20")) == ["monthly 10 10 10 10 10 10 20"]
  expect followed(charges + bought("Club", 1100, "2026-08-05")) == ["monthly 10 10 10 10 10 10 11"]
}

test "a renewal that would join if it were late also joins if it's on time" {
  charges =
    bought("Club", 1000, "2026-01-03 2026-02-04 2026-03-05") + bought("Club", 2000, "2026-04-06")

  // These make the search put the renewal down to chance.
  lookalikes = bought("Club", 2000, "2026-04-15 2026-04-17") + bought("Club", 7000, "2026-04-20")
  renewal = bought("Club", 2000, each("2026-05-07", "2026-05-27"))
  expect followed(charges + lookalikes + renewal) == ["monthly 10 10 10 20 20"]
}
