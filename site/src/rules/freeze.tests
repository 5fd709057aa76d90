import random
import ./helpers {
  GuessedCadence, bought, bought_on, day, days_after, every_days, every_months, found, numbered,
  visits, wobbling_dates,
}

test "each cadence is found at its third appearance, though its dates shift" {
  (dates, name) = each(
    ("2026-01-05 2026-01-13 2026-01-19", "weekly"),
    ("2026-01-02 2026-01-30 2026-03-03", "monthly"),
    ("2024-02-29 2025-03-07 2026-02-26", "yearly"),
  )
  charges = bought("Club", 999, dates)
  expect found(charges) == ["Club {name} 3"]
  expect found(charges[..2]) == []
}

test "the page never guesses every 2 weeks, every 3 months or every 6 months" {
  dates = each(every_days(14, "2026-01-02", 4), every_months(each(3, 6), "2026-01-02", 4))
  expect found(bought_on("Club", 999, dates)) == []
}

test "three charges on one day aren't three appearances" {
  expect found(bought("Club", 999, "2026-01-05 2026-01-05 2026-01-05")) == []
  expect found(bought("Club", 999, "2026-01-05 2026-02-05 2026-02-05")) == []
}

test "month-end charges stay together through every short month" {
  (billing_day, count) = (each(28..=31), each(3, 14))
  months = every_months(1, "2023-01-01", 40)
  for start in 0..24 {
    dates = months[start..start + count].map(date => date.with_day(billing_day))
    expect found(bought_on("Gym", 4200, dates)) == ["Gym monthly {count}"]
  }
}

test "a short month doesn't hide a charge whose price is rising, or that has a twin" {
  months = every_months(1, each("2026-01-01", "2026-02-01", "2028-01-01"), 3)
  billing_day = each(28..=31)
  steady = bought_on("Gym", 1000, months.map(date => date.with_day(billing_day)))
  rising = steady.map(it => Purchase { ..it, cents: 850 + 150 * it.line })
  expect found(rising) == ["Gym monthly 3"]
  expect found(steady + steady) == ["Gym monthly 3", "Gym monthly 3"]
}

test "charges at the end of the month stack just as they would on the 15th" (seed: u32) {
  var rng = random.new(seed), midmonth = List<Purchase>()
  prices = List.filled_by(1 + rng.below(4), _ => 1000 + rng.below(600))
  for date in every_months(1, "{2026 + rng.below(2)}-12-15", 3 + rng.below(8)) {
    for _ in 0..[0, 1, 1, 1, 1, 2][rng.below(6)] {
      midmonth.append(bought_on("Gym", prices[rng.below(prices.size)], [date]))
    }
  }

  expected = freeze(numbered(midmonth)).stacks.map(it => lines_of(it.charges))
  for billing_day in 28..=31 {
    moved = midmonth.map(it => Purchase { ..it, date: it.date.with_day(billing_day) })
    expect freeze(numbered(moved)).stacks.map(it => lines_of(it.charges)) == expected
  }
}

test "a weekly charge isn't also monthly, nor a monthly one yearly" {
  expect found(bought_on("Box", 1800, every_days(7, "2023-01-02", 170))) == ["Box weekly 170"]
  expect found(bought_on("Gym", 4200, every_months(1, "2023-01-09", 40))) == ["Gym monthly 40"]
}

test "other cadences aren't passed off as one of the three" {
  count = each(3, 5, 6, 12, 26)
  expect found(bought_on("Bus", 275, every_days(each(1, 14), "2026-01-05", count))) == []
}

test "a quarterly bill isn't passed off as a yearly one that costs a quarter as much" {
  expect found(bought_on("Water", 9000, every_months(each(2, 3), "2020-01-10", each(9..30)))) == []
}

test "small price changes stay in the stack" {
  charges = bought("Tv", 999, "2026-01-14")
    + bought("Tv", 1049, "2026-02-16")
    + bought("Tv", 1249, "2026-03-13")
  expect found(charges) == ["Tv monthly 3"]
}

test "a missed month, a pause or a new billing day doesn't split a stack" {
  spring = bought("Tv", 999, "2026-01-14 2026-02-14 2026-03-14")
  expect found(spring + bought("Tv", 999, "2026-05-14")) == ["Tv monthly 4"]
  expect found(spring + bought("Tv", 1099, "2026-09-02 2026-10-02")) == ["Tv monthly 5"]
}

test "a one-off at the same shop stays loose" {
  gym = bought_on("Gym", 4200, every_months(1, "2026-01-09", 4))
  lake =
    freeze(numbered(gym + bought("Gym", 4200, "2026-02-11") + bought("Gym", 350, "2026-03-09")))
  expect lake.loose.map(purchase => purchase.line) == [5, 6]
}

test "one shop can have two subscriptions, even at one price on one day" {
  (cents, start) =
    each((299, "2026-01-03"), (1099, "2026-01-20"), (1099, "2026-01-03"), (999, "2026-01-03"))
  first = bought_on("Apple", 999, every_months(1, "2026-01-03", 3))
  lake = freeze(numbered(first + bought_on("Apple", cents, every_months(1, start, 3))))
  expect lake.stacks.map(stack => stack.total()).sorted() == [3 * cents, 2997].sorted()
}

test "two monthly subscriptions at one price are found though they're billed a week apart" {
  first = bought("Gym", 4200, "2026-01-03 2026-02-03 2026-03-03")
  second = bought("Gym", 4200, "2026-01-10 2026-02-10 2026-03-10")
  expect found(first + second) == ["Gym monthly 3", "Gym monthly 3"]
}

test "two steady subscriptions at one shop are each found whole, whichever days they're on" {
  (count, cents) = (each(3..=8), each(1000, 1010, 1200))
  months = every_months(1, each("2026-01-01", "2026-06-01"), count)
  first = bought_on("Gym", 1000, months.map(it => it.with_day(3)))

  // From 23 days apart, a charge of the second would be on time as the next of the first.
  for billing_day in 3..26 {
    second = bought_on("Gym", cents, months.map(it => it.with_day(billing_day)))
    expect found(first + second) == ["Gym monthly {count}", "Gym monthly {count}"]
  }
}

test "a membership is found among a crowd of the same shop's orders" {
  var rng = random.new(each(0..10))
  membership = bought_on("Shop", 1499, every_months(1, "2026-01-17", 12))
  lake = freeze(numbered(visits(edit rng, 150, 365, 500, 9000) + membership))
  expect lake.stacks.map(stack => stack.total()) == [12 * 1499]
}

test "a coffee on every working day isn't five subscriptions" {
  days = every_days(1, "2026-01-05", each(30, 365)).filter(date => date.weekday() <= 5)
  expect found(bought_on("Cafe", 450, days)) == []
}

test "at most one in ten shops that are visited at random gets a stack" {
  (count, days) = each((4, 365), (12, 365), (50, 365), (12, 90), (30, 90), (12, 30))
  (cheapest, dearest) = each((450, 450), (400, 700), (1000, 9000))
  var rng = random.new(1), mistakes = 0
  for _ in 0..100 {
    if not found(visits(edit rng, count, days, cheapest, dearest)).is_empty() { mistakes += 1 }
  }

  expect mistakes <= 10
}

test "a subscription is found whole, however its dates wobble and its lines are ordered" (
  cadence: GuessedCadence,
  seed: u32,
) {
  var rng = random.new(seed)
  count = 3 + rng.below(20)
  var charges = List<Purchase>(), cents = 500 + rng.below(9000)
  for date in wobbling_dates(edit rng, cadence, count) {
    cents += cents * (rng.below(9) - 3) / 100
    charges.append(bought_on("Club", cents, [date]))
  }

  rng.shuffle(edit charges)
  expect found(charges) == ["Club {cadence.name} {count}"]
}

test "a charge that keeps coming on time keeps its one column, whatever happens to its price" (
  cadence: GuessedCadence,
  seed: u32,
) {
  var rng = random.new(seed)
  dates = wobbling_dates(edit rng, cadence, 30)

  // With only a few prices, the charge often comes back to one that it had before.
  prices = List.filled_by(2 + rng.below(8), _ => 500 + rng.below(3000))
  percent_changed = 20 + rng.below(81)
  var charges = List<Purchase>(), cents = prices[0], column = List<Int>()
  for date in dates {
    if rng.below(100) < percent_changed { cents = prices[rng.below(prices.size)] }
    charges.append(bought_on("Club", cents, [date]))
    columns = freeze(numbered(charges)).stacks
      .filter(stack => stack.cadence == cadence)
      .map(stack => stack.charges.map(charge => charge.line))
    if not column.is_empty() { expect columns == [column + [charges.size]] }
    column = columns.first() else []
  }
}

// The claims say nothing about a call that panics, so this tries crowds, ties and extreme values.
test "any statement freezes, and a shop's stacks don't depend on the other shops" (seed: u32) {
  var rng = random.new(seed), purchases = List<Purchase>()
  start = day(["1970-01-01", "2026-01-31", "2084-12-31"][rng.below(3)])
  for _ in 0..rng.below(8) {
    (shop, dates) = (
      ["Club", "Gym"][rng.below(2)],
      every_days(
        [0, 1, 7, 30, 365][rng.below(5)],
        "{days_after(start, rng.below(60))}",
        rng.below(15),
      ),
    )
    var cents = 1000
    for date in dates {
      if rng.below(4) == 0 {
        cents = [1, 1000, 1200, 3000, 1_000_000_000_000][rng.below(5)]
      }

      purchases.append(bought_on(shop, cents, [date]))
    }
  }

  rng.shuffle(edit purchases)
  expect found(purchases)
    == ["club", "gym"].flat_map(key => found(purchases.filter(it => it.shop.key == key)))
}
