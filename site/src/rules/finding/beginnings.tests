import ../cadence { Cadence }
import ../helpers { bought }
import ./pass_helpers { billed, followed, monthly }

test "later prices don't hide a stack's beginning" {
  cadence = each(Cadence.weekly, :monthly, :yearly)
  prices = each(
    "10 10 10 50 10 50 10 50 10",
    "100 100 124 500 100 100 100",
    "10 10 10 20 40 80 10 20 40 80 10 20 40 80 10 20 40 80",
  )
  charges = billed(cadence, "2026-01-31", prices)
  expect followed(charges) == ["{cadence.name} {prices}"]
  expect followed(charges + bought("Club", 99, "2026-01-30")) == ["{cadence.name} {prices}"]
}

test "later prices don't move the beginning of a shop's only charge" {
  later = "6 6 6 6 6 32 32 32 32 32 32 6 6 32 6 32"
  expect followed(monthly("32 32 6 32 32 {later}")) == ["monthly 32 32 32 32 {later}"]
}

test "a stack can begin after twenty years of weekly purchases that make none" {
  prices = "10 20 40 80 160 320 640 ".repeat(150) + "1 ".repeat(30)
  expect followed(billed(:weekly, "2006-01-02", prices)) == ["weekly{" 1".repeat(30)}"]
}
