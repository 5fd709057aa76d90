import ../helpers { GuessedCadence, bought, numbered }
import ./guess { guess_stacks }
import ./pass_helpers {
  billed, busy_shop, days_for_next, followed, monthly, outside, shop_with_renewals,
}

test "a jump is followed up or down, again and again, at each cadence" {
  cadence = each(Cadence.weekly, :monthly, :yearly)
  prices = each("10 10 10 1", "10 10 10 90 2 500", "10 10 10 20 20 20 5 5 5 10 10 10")
  expect followed(billed(cadence, "2026-01-31", prices)) == ["{cadence.name} {prices}"]
}

test "a jump is followed from the first day on which it's on time to the last" {
  start = monthly("10 10 10")
  expect followed(start + bought("Club", 2000, "2026-03-25")) == ["monthly 10 10 10"]
  expect followed(start + bought("Club", 2000, "2026-03-26")) == ["monthly 10 10 10 20"]
  expect followed(start + bought("Club", 2000, "2026-04-08")) == ["monthly 10 10 10 20"]
  expect followed(start + bought("Club", 2000, "2026-04-09")) == ["monthly 10 10 10"]
}

test "another order is in a jump's way from the day after a charge to the last day for the next" {
  charges = monthly("10 10 10 20")
  for date in ["2026-03-04", "2026-04-03", "2026-04-08"] {
    expect followed(charges + bought("Club", 7000, date)) == ["monthly 10 10 10"]
  }

  for date in ["2026-03-03", "2026-04-09"] {
    expect followed(charges + bought("Club", 7000, date)) == ["monthly 10 10 10 20"]
  }
}

test "a jump isn't followed before the third charge, or after a missed one" {
  expect followed(monthly("10 10 50 50 50")) == ["monthly 50 50 50"]
  expect followed(monthly("10 10 50 10 10")) == ["monthly 10 10 10 10"]
  expect followed(monthly("10 10 10 - 50 50 50")) == ["monthly 10 10 10", "monthly 50 50 50"]
}

test "a stack that loses its later charges keeps the earlier ones only if they're a stack" {
  expect followed(monthly("10 10 50 50 50 10 10")) == ["monthly 50 50 50 10 10"]
  expect followed(monthly("10 10 10 - 50 50 50 10 10"))
    == ["monthly 10 10 10", "monthly 50 50 50 10 10"]
}

test "a stack isn't lost by taking on charges that would break its cadence" {
  expect followed(monthly("9 9 9 9 9 9 9 - 50 50 50 9 - 9 - 9"))
    == ["monthly 9 9 9 9 9 9 9 9", "monthly 50 50 50 9 9"]
  expect followed(monthly("9 9 9 9 9 9 9 - 50 50 50 9 - 9 - 10"))
    == ["monthly 9 9 9 9 9 9 9", "monthly 50 50 50 9 9"]
}

test "at its new price, a stack outlasts a missed month, a pause or a stray order" {
  expect followed(monthly("10 10 10 20 - 20")) == ["monthly 10 10 10 20 20"]
  expect followed(monthly("10 10 10 20 - - - 21 21")) == ["monthly 10 10 10 20 21 21"]
  expect followed(monthly("10 10 10 20 20 40") + bought("Club", 7000, "2026-04-15"))
    == ["monthly 10 10 10 20 20 40"]
}

test "a fee at the start of a pause doesn't cut off the charges after it" {
  expect followed(monthly("40 40 40 5 - - 40 40")) == ["monthly 40 40 40 5 40 40"]
  expect followed(monthly("9 9 9 40 40 40 5 - 40")) == ["monthly 9 9 9 40 40 40 5 40"]
}

test "after a missed charge, a jump back to an old price is followed, but not one to a new price" {
  expect followed(monthly("10 10 10 20 - 10")) == ["monthly 10 10 10 20 10"]
  expect followed(monthly("10 10 10 20 20 20 - 11 11")) == ["monthly 10 10 10 20 20 20 11 11"]
  expect followed(monthly("10 10 10 20 20 20 - 14 14")) == ["monthly 10 10 10 20 20 20"]
}

test "a stack that has ended doesn't take the new price of one that fits it better" {
  ended = billed(:monthly, each("2026-01-31", "2026-02-03"), "3 3 3")
  expect followed(ended + monthly("10 10 10 10 20")) == ["monthly 10 10 10 10 20", "monthly 3 3 3"]
}

// What follows is README.md's rule for a jump, written without the code's own helpers.
fn only_one_on_time(cadence: Cadence, charge: Purchase, among: [Purchase]) -> Purchase? {
  (soonest, latest) = days_for_next(cadence)
  [only] =
    among.filter(it => 0 < time.days_between(charge.date, it.date) <= latest) else return none
  if time.days_between(charge.date, only.date) >= soonest { only } else { none }
}

fn is_earlier_or_later(other: Stack, stack: Stack) -> Bool {
  (soonest, _) = days_for_next(stack.cadence)
  other.cadence == stack.cadence
    and other.charges.all(
      a => stack.charges.all(b => time.days_between(a.date, b.date).abs() >= soonest)
    )
}

test "at a busy shop, a purchase that's alone and on time is always the next charge" (
  cadence: GuessedCadence,
  seed: u32,
) {
  purchases = each(busy_shop(cadence, seed), shop_with_renewals(cadence, seed))
  stacks = guess_stacks(purchases)
  for stack in stacks {
    second_stacks = stacks.filter(it => it != stack and not is_earlier_or_later(it, stack))
    for i in 2..stack.charges.size {
      next = only_one_on_time(stack.cadence, stack.charges[i], outside(second_stacks, purchases))
        else continue
      expect stack.charges.get(i + 1) == next
    }
  }
}

test "at a busy shop, a stack jumps to a new price only by a purchase that's alone and on time" (
  cadence: GuessedCadence,
  seed: u32,
) {
  purchases = busy_shop(cadence, seed)
  stacks = guess_stacks(purchases)

  // A second stack that the search found is disregarded, even if it's later broken up.
  orders = outside(find_stacks(purchases) + stacks, purchases)
  for stack in stacks {
    for i in 1..stack.charges.size {
      (charge, next) = (stack.charges[i - 1], stack.charges[i])
      if stack.charges[..i].all(
        it => 4 * max(it.cents, next.cents) > 5 * min(it.cents, next.cents)
      ) {
        expect only_one_on_time(stack.cadence, charge, orders + stack.charges) == next
      }
    }
  }
}

test "a jump is followed once a stack that was in its way has been broken up" {
  first = billed(:weekly, "2026-01-05", "10 10 10 10 10 - 3 3 3 20")
  second = billed(:weekly, "2026-01-11", "5 5 5 10 20")
  expect followed(first + second + bought("Club", 1600, "2026-01-12"))
    == ["weekly 10 10 10 10 10", "weekly 5 5 5 10 20 3 3 3 20"]
}

test "a stack that takes back its own charges doesn't take another subscription's with them" {
  first = billed(:monthly, "2026-01-09", "5 5 5 5 5 3 10 10")
  second = billed(:monthly, "2026-01-15", "10 10 10 20 20 5 5 5 5")
  stacks = guess_stacks(numbered(first + second).sorted_by(it => it.date))
  in_august = stacks.map(stack => stack.charges.count(it => it.date.month == 8))
  expect in_august == [1, 1]
}

test "among other orders, one on-time purchase near the price is the new price at once" {
  expect followed(monthly("15 15 15 15 14") + bought("Club", 7000, "2026-04-20"))
    == ["monthly 15 15 15 15 14"]
}
