import random
import time { Date }
import ./cadence { Cadence }
import ./freeze { freeze }
import ./purchase { Cents, Purchase }
import ./shop { Shop }

pub type GuessedCadence = Cadence where it is :weekly | :monthly | :yearly

pub fn day(text: Str) -> Date { Date.parse(text) else panic("that isn't a date") }

pub fn days_after(start: Date, days: Int) -> Date {
  start.plus_days(days) else panic("that's in range")
}

pub fn months_after(start: Date, months: Int) -> Date {
  start.plus_months(months) else panic("that's in range")
}

pub fn every_days(days: Int, start: Str, count: Size) -> List<Date> {
  List.filled_by(count, i => days_after(day(start), i * days))
}

pub fn every_months(months: Int, start: Str, count: Size) -> List<Date> {
  List.filled_by(count, i => months_after(day(start), i * months))
}

// One purchase on each of the dates, which have spaces between them.
pub fn bought(shop: Str, cents: Cents, dates: Str) -> List<Purchase> {
  bought_on(shop, cents, dates.words().list().map(day))
}

pub fn bought_on(shop: Str, cents: Cents, dates: [Date]) -> List<Purchase> {
  numbered(dates.map(date => Purchase { line: 0, export: 0, date, shop: Shop(shop), cents }))
}

pub fn numbered(take purchases: List<Purchase>) -> List<Purchase> {
  for i, edit purchase in purchases { purchase.line = i + 1 }
  purchases
}

// One shop's purchases in 2026, as in "01-17 1499, 02-12 1550", where the prices are in cents.
pub fn priced(shop: Str, purchases: Str) -> List<Purchase> {
  numbered(purchases.split(',').list().flat_map(purchase => {
    [date, cents] = purchase.words().list() else panic("that's a date and a price")
    bought(shop, cents.to_int() else panic("that's a number"), "2026-{date}")
  }))
}

// Each stack, as in "Gym monthly 3", in alphabetical order.
pub fn found(purchases: List<Purchase>) -> List<Text> {
  lake = freeze(numbered(purchases))
  lake.stacks.map(stack => "{stack.name()} {stack.cadence.name} {stack.charges.size}").sorted()
}

// Purchases on random days from the start of 2026, at random prices.
pub fn visits(
  edit rng: random.Rng,
  count: Size,
  days: Int,
  cheapest: Int,
  dearest: Int,
) -> List<Purchase> {
  var purchases = List<Purchase>()
  for _ in 0..count {
    date = days_after(day("2026-01-01"), rng.below(days))
    purchases.append(bought_on("Shop", cheapest + rng.below(dearest - cheapest + 1), [date]))
  }

  purchases
}

// Each of these dates is on time after the one before it.
pub fn wobbling_dates(edit rng: random.Rng, cadence: Cadence, count: Size) -> List<Date> {
  start = "{days_after(day("2023-01-01"), rng.below(730))}"
  (dates, wobble) = match cadence {
    :weekly => (every_days(7, start, count), 1)
    :monthly => (every_months(1, start, count), 2)
    :yearly => (every_months(12, start, count), 6)
    else => panic("the page never guesses that")
  }

  dates.map(date => days_after(date, rng.below(2 * wobble + 1) - wobble))
}
