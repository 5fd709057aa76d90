import ./helpers { bought, bought_on, day, days_after, months_after }

test "it takes three appearances to make a stack" {
  expect Stack.of(:monthly, bought("Gym", 3000, "2026-01-05 2026-02-05")) is none
  expect Stack.of(:monthly, bought("Gym", 3000, "2026-01-05 2026-02-05 2026-03-05")) is not none
}

test "a stack has one shop, separate days and the right cadence" {
  start = bought("Gym", 4000, "2026-01-05 2026-02-05 2026-03-05")
  expect Stack.of(:monthly, start + bought("Gym", 5000, "2026-04-05")) is not none
  expect Stack.of(:monthly, start + bought("Pool", 4000, "2026-04-05")) is none
  expect Stack.of(:monthly, start + bought("Gym", 4000, "2026-03-05")) is none
  expect Stack.of(:monthly, start + bought("Gym", 4000, "2026-05-05 2026-07-05")) is none
  expect Stack.of(:weekly, start) is none
}

test "a stack's price can jump to a new one only on time, and after its third charge" {
  start = bought("Gym", 4000, "2026-01-05 2026-02-05 2026-03-05")
  expect Stack.of(:monthly, start + bought("Gym", 5001, "2026-04-05")) is not none
  expect Stack.of(:monthly, start + bought("Gym", 5000, "2026-05-05")) is not none
  expect Stack.of(:monthly, start + bought("Gym", 5001, "2026-05-05")) is none
  expect Stack.of(:monthly, start[1..].list() + bought("Gym", 5001, "2026-04-05")) is none
}

test "after a pause, a stack's price can go back to one that it had, or near it" {
  start = bought("Gym", 4000, "2026-01-05 2026-02-05 2026-03-05") + bought("Gym", 500, "2026-04-05")
  for (cents, is_near) in [(3199, false), (3200, true), (5000, true), (5001, false)] {
    expect (Stack.of(:monthly, start + bought("Gym", cents, "2026-09-18")) is not none) == is_near
  }
}

test "a year's cost goes by the latest price" {
  charges = bought("Gym", 3000, "2026-01-05 2026-02-05") + bought("Gym", 3250, "2026-03-05")
  stack = Stack.of(:monthly, charges) else panic("that's a stack")
  expect stack.yearly_cost() == 39_000 and stack.total() == 9250
}

test "a monthly charge hasn't stopped until it has missed two months" {
  stack = Stack.of(:monthly, bought("Gym", 3000, "2026-01-05 2026-02-05 2026-03-05"))
    else panic("that's a stack")
  expect not stack.has_stopped(day("2026-05-14"))
  expect stack.has_stopped(day("2026-05-15"))
}

test "a weekly charge has stopped after 28 days, and a yearly one after 400" {
  (cadence, dates, last_running, first_stopped) = each(
    (Cadence.weekly, "2026-02-15 2026-02-22 2026-03-01", "2026-03-29", "2026-03-30"),
    (Cadence.yearly, "2024-01-01 2025-01-01 2026-01-01", "2027-02-05", "2027-02-06"),
  )
  stack = Stack.of(cadence, bought("Gym", 3000, dates)) else panic("that's a stack")
  expect not stack.has_stopped(day(last_running))
  expect stack.has_stopped(day(first_stopped))
}

test "from its fifth charge on, a year without a steady charge saves what its next year would cost" (
  offset: u16,
) {
  start = days_after(day("1970-01-01"), offset)
  (cadence, days, months) =
    each((Cadence.weekly, 7, 0), (:monthly, 28, 0), (:monthly, 0, 1), (:yearly, 0, 12))
  dates = List.filled_by(70, i => days_after(months_after(start, i * months), i * days))
  for count in 5..=16 {
    stack = Stack.of(cadence, bought_on("Gym", 2500, dates[..count])) else panic("that's a stack")
    payments = dates[count..].count(it => time.days_between(dates[count - 1], it) <= 366)
    expect stack.yearly_cost() == 2500 * payments
  }
}

fn payments_a_year(gaps: Str) -> Int {
  var dates: List<Date> = [day("2026-01-02")]
  for gap in gaps.words() {
    dates.push(days_after(dates[dates.size - 1], gap.to_int() else panic("that's a number")))
  }

  stack = Stack.of(:monthly, bought_on("Times", 1, dates)) else panic("that's a stack")
  stack.yearly_cost()
}

test payments_a_year {
  "28 28 28"       => 12
  "27 29 29 27"    => 13
  "61 28 28 28 28" => 13
  "30 28 28 28"    => 12
  "28 26 28 28"    => 12
  "28 28 28 28 30" => 12
  "28 28 28 28 56" => 12
}

test "a charge every four weeks stops when a monthly one would" {
  dates = "2026-01-02 2026-01-30 2026-02-27 2026-03-27 2026-04-24"
  stack = Stack.of(:monthly, bought("Times", 2500, dates)) else panic("that's a stack")
  expect not stack.has_stopped(day("2026-07-03"))
  expect stack.has_stopped(day("2026-07-04"))
}

test "a cadence that only a person can choose has its own days, payments and silence" {
  (cadence, soonest, latest, payments, silence) = each(
    (Cadence.fortnightly, 11, 17, 26, 42),
    (Cadence.quarterly, 82, 99, 4, 130),
    (Cadence.half_yearly, 171, 194, 2, 220),
  )
  start = day("2026-01-02")
  on_time =
    List.filled_by(400, i => i).filter(it => cadence.is_on_time(start, days_after(start, it)))
  expect on_time.first() == soonest and on_time.last() == latest

  end = days_after(start, soonest + latest)
  charges = bought_on("Water", 8000, [start, days_after(start, soonest), end])
  expect Stack.of(cadence, charges) is none
  stack = Stack.of(cadence, charges, is_mine: true) else panic("that's a stack")
  expect stack.yearly_cost() == 8000 * payments
  expect not stack.has_stopped(days_after(end, silence))
  expect stack.has_stopped(days_after(end, silence + 1))
}

test "only a guess needs its first two price changes to be small" {
  charges = bought("Gym", 4000, "2026-01-05 2026-02-05") + bought("Gym", 9000, "2026-03-05")
  expect Stack.of(:monthly, charges) is none
  expect Stack.of(:monthly, charges, is_mine: true) is not none
  expect Stack.of(:monthly, charges[1..], is_mine: true) is none
}
