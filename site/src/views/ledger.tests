import test_tabs { css }
import ../helpers { open_still, open_with, spring }

with test_tabs

test "the ledger lists each charge, and doesn't count one that has stopped" {
  tab = open_with(spring)
  expect tab.texts(css(".period")) == ["Feb 29, 2024 to Apr 30, 2026"]
  expect tab.texts(css(".charge")) == [
    "Box $520.00 $10.00 a week",
    "Gym $504.00 $42.00 a month",
    "Tv $137.88 $11.49 a month, up from $9.99",
    "Club $60.00 $60.00 a year",
    "Paper Stopped $7.00 a month, until Aug 5, 2025",
  ]
  expect tab.texts(css("aside h2")) == ["4 running charges cost $1,221.88 a year"]
}

test "the columns and the loose bubbles add up to the cent" {
  tab = open_with("{spring}\n2026-04-03 Shoes -$80.01")
  expect tab.texts(css("dt")) == ["16 in columns", "3 loose", "19 purchases"]
  expect tab.texts(css("dd")) == ["$430.47", "+ $164.57", "= $595.04"]
  share = tab.bounding_box(css(".share div")).width / tab.bounding_box(css(".share")).width
  expect share.to_fixed(2) == "0.72"
  expect tab.is_visible("1 pasted line isn't counted. Edit your purchases to see why.")
}

test "a lake with no columns says why" {
  tab = open_with("2026-01-31 Gym €42\n2026-02-28 Gym €42")
  expect tab.texts(css("aside h2")) == ["Nothing repeats yet"]
  expect tab.texts(css("dd")) == ["€0.00", "+ €84.00", "= €84.00"]
}

test "the sample is marked as one" {
  expect open_still().texts(css(".period .badge")) == ["Sample"]
}
