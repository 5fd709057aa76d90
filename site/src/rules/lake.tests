import ./helpers { bought, day, numbered }

test "a purchase that's in a stack can't be gathered again" {
  gym = bought("Gym", 3000, "2026-03-05 2026-01-05 2026-02-05 2026-04-05")
  var lake = Lake(numbered(gym + bought("Bakery", 451, "2025-12-24")))
  expect not lake.gather("bakery", :monthly, Set.of([1, 2, 3]))
  expect lake.gather("gym", :monthly, Set.of([1, 2, 3]))
  expect not lake.gather("gym", :monthly, Set.of([1, 3, 4]))
  expect lake.totals() == Totals { stacked: 9000, loose: 3451, all: 12_451 }
  expect lake.span() == Span { first: day("2025-12-24"), last: day("2026-04-05") }
}

expect Lake([]).span() is none
