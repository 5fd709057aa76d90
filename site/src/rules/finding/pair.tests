import random
import ../freeze { freeze }
import ../helpers { bought, bought_on, days_after, every_months, found, numbered }

// A charge for each of these months, on its billing day or up to two days after.
fn billed_monthly(
  edit rng: random.Rng,
  cents: Int,
  billing_day: Int,
  months: [Date],
) -> List<Purchase> {
  bought_on("Apple", cents, months.map(it => days_after(it.with_day(billing_day), rng.below(3))))
}

test "a shop's only two monthly charges are two columns, each at its own price" (seed: u32) {
  var rng = random.new(seed)
  months = every_months(1, "2026-10-01", 50)[rng.below(20)..].list()
  for second_day in 1..=31 {
    first_count = 3 + rng.below([2, 12][rng.below(2)])
    first = billed_monthly(edit rng, 999, 1 + rng.below(31), months[..first_count])

    // They share two months or more, so no one charge could have made them all.
    start = rng.below(first_count - 1)
    cents = [999, 999, 1099, 299][rng.below(4)]
    second = billed_monthly(edit rng, cents, second_day, months[start..start + 3 + rng.below(12)])
    var purchases = first + second
    rng.shuffle(edit purchases)
    lake = freeze(numbered(purchases))
    expect lake.loose == []
    expect lake.stacks.map(it => it.yearly_cost()).sorted() == [12 * 999, 12 * cents].sorted()
    for stack in lake.stacks {
      for i in 1..stack.charges.size {
        (before, charge) = (stack.charges[i - 1], stack.charges[i])
        expect charge.cents == before.cents
        expect 26 <= time.days_between(before.date, charge.date) <= 33
      }
    }
  }
}

test "a second monthly charge that begins in the first's last month has its own column" {
  first = bought("Tv", 999, "2026-01-05 2026-02-05 2026-03-05")
  second = bought_on("Tv", each(999, 1099), every_months(1, "2026-03-{each(5..28).zero_pad(2)}", 3))
  expect found(first + second) == ["Tv monthly 3", "Tv monthly 3"]
}

test "one monthly charge that pauses, or changes its price or its day, isn't taken for two" {
  spring = bought("Tv", 999, "2026-01-14 2026-02-14 2026-03-14")
  start = each("2026-04-06", "2026-04-14", "2026-04-28", "2026-05-14", "2026-09-02")
  expect found(spring + bought_on("Tv", each(999, 1099), every_months(1, start, 3)))
    == ["Tv monthly 6"]
}
