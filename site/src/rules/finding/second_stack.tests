import random
import ../helpers { bought }
import ./pass_helpers { billed, followed, monthly, stepping_prices }

test "a second stack doesn't fill in a missed month" {
  expect followed(monthly("3 3 3 - 3 3") + monthly("- - - 7 7 7"))
    == ["monthly 3 3 3 3 3", "monthly 7 7 7"]
}

test "two subscriptions can jump in the same month" {
  expect followed(monthly("3 3 3 5 5") + billed(:monthly, "2026-01-20", "7 7 7 10 10"))
    == ["monthly 3 3 3 5 5", "monthly 7 7 7 10 10"]
  expect followed(monthly("30 30 30 50") + billed(:weekly, "2026-02-10", "7 7 7 7 10 10"))
    == ["monthly 30 30 30 50", "weekly 7 7 7 7 10 10"]
}

test "a subscription keeps its new price, though another at the shop once cost the same" {
  (first, second) = each(
    ("10 10 10 20 20 20", "20 20 20 10 10 10"),
    ("10 10 10 10 13 13", "7 7 7 7 10 10"),
    ("10 10 10", "7 7 7 7 7 10 10"),
  )
  expect followed(monthly(first) + billed(:monthly, "2026-01-20", second))
    == ["monthly {first}", "monthly {second}"]
}

test "a stack that has ended doesn't take a charge that keeps to another's day" {
  expect followed(monthly("7 7 7 7") + billed(:monthly, "2026-01-04", "3 3 3 - 3 3"))
    == ["monthly 7 7 7 7", "monthly 3 3 3 3 3"]
}

test "a stack of another cadence isn't in a jump's way" {
  expect followed(billed(:yearly, "2024-04-01", "99 99 99") + monthly("3 3 3 5"))
    == ["yearly 99 99 99", "monthly 3 3 3 5"]
  expect followed(billed(:yearly, "2023-04-01", "60 60 60 99") + monthly("3 3 3 3"))
    == ["yearly 60 60 60 99", "monthly 3 3 3 3"]
}

test "a move to a plan of another cadence leaves that plan its column" {
  expect followed(monthly("10 10 10") + billed(:yearly, "2026-04-03", "99 99 99"))
    == ["monthly 10 10 10", "yearly 99 99 99"]
  expect followed(billed(:yearly, "2023-01-03", "99 99 99") + monthly("10 10 10"))
    == ["yearly 99 99 99", "monthly 10 10 10"]
}

test "a bill that's high each April isn't also a yearly charge" {
  prices = "10 10 10 90 10 10 10 10 10 10 10 10 ".repeat(3)
  expect followed(monthly(prices)) == ["monthly {prices.trim()}"]
}

test "a second stack neither carries a stack on nor gets in its way" (seed: u32) {
  var rng = random.new(seed)
  jumps = List.filled_by(rng.below(4), i => " {20 << i}".repeat(1 + rng.below(4)))
  prices = "10 10 10{jumps.join("")}"
  others = "3 3 3{" 3".repeat(rng.below(15))}"
  second = billed(:monthly, "2026-01-{(4 + rng.below(28)).zero_pad(2)}", others)
  expect followed(monthly(prices) + second) == ["monthly {prices}", "monthly {others}"]
}

test "at most one in 200 pairs of subscriptions that share prices is mixed up" {
  var rng = random.new(1), mistakes = 0
  for _ in 0..2000 {
    count = 3 + rng.below(12)
    (first, second) = (stepping_prices(edit rng, count), stepping_prices(edit rng, count))
    charges = monthly(first) + billed(:monthly, "2026-01-{13 + rng.below(10)}", second)
    if followed(charges) != ["monthly {first}", "monthly {second}"] { mistakes += 1 }
  }

  expect mistakes <= 10
}

test "a second stack that changes its day isn't in a jump's way" {
  moved = billed(:monthly, "2025-12-24", "20 20 20") + monthly("- - - 20 20 20")
  expect followed(moved + monthly("5 5 5") + bought("Club", 900, "2026-04-06"))
    == ["monthly 20 20 20 20 20 20", "monthly 5 5 5 9"]
}

test "a second stack isn't broken up for the sake of a charge that has changed its day" {
  moved = billed(:monthly, "2026-01-20", "5 5") + monthly("- - - - 5 5")
  expect followed(monthly("20 20 20 20") + moved) == ["monthly 20 20 20 20", "monthly 5 5 5 5"]
}

test "a second charge at the old price is taken for the first, until the new price has come thrice" {
  second = billed(:monthly, "2026-04-20", "10 10 10")
  expect followed(monthly("10 10 10 10 20 20") + second) == ["monthly 10 10 10 10 10 10"]
  expect followed(monthly("10 10 10 10 20 20 20") + second).map(it => "{it.last_bytes(2)}").sorted()
    == ["10", "20"]
}

test "what could be one subscription's new day is another's new price, if it's on time there" {
  expect followed(monthly("10 10 10 10") + billed(:monthly, "2026-01-20", "5 5 5 5 10"))
    == ["monthly 10 10 10 10", "monthly 5 5 5 5 10"]
}
