import test_tabs { css }
import ../helpers {
  charges, columns, counts, headline, open_still, open_with, spring, total_saving, totals,
}

with test_tabs

test "the ledger lists each charge, and doesn't count one that has stopped" {
  tab = open_with(spring)
  expect tab.texts(css(".period")) == ["Feb 29, 2024 to Apr 30, 2026"]
  expect tab.texts(charges) == [
    "Box $520.00 $10.00 a week",
    "Gym $504.00 $42.00 a month",
    "Tv $137.88 $11.49 a month, up from $9.99",
    "Club $60.00 $60.00 a year",
    "Paper Stopped $7.00 a month, until Aug 5, 2025",
  ]
  expect headline(tab) == "4 running charges cost $1,221.88 a year"
}

test "the columns and the loose bubbles add up to the cent" {
  tab = open_with("{spring}\n2026-04-03 Shoes -$80.01")
  expect counts(tab) == "16 in columns, 3 loose, 19 purchases"
  expect totals(tab) == "$430.47 + $164.57 = $595.04"
  share = tab.bounding_box(css(".share div")).width / tab.bounding_box(css(".share")).width
  expect share.to_fixed(2) == "0.72"
  expect tab.is_visible("1 pasted line isn't counted. Edit your purchases to see why.")
}

test "a lake with no columns says why" {
  tab = open_with("2026-01-31 Gym €42\n2026-02-28 Gym €42")
  expect headline(tab) == "Nothing repeats yet"
  expect totals(tab) == "€0.00 + €84.00 = €84.00"
}

test "the sample is marked as one" {
  expect open_still().texts(css(".period .badge")) == ["Sample"]
}

// The card's export ends on June 9, and the bank's on December 1.
fn card_and_bank() -> Text {
  var text = "Transaction Date,Description,Amount\n"
  for month in 1..=6 { text.add("2026-0{month}-09,Netflix,$15.49\n") }
  for month in 1..=3 { text.add("2026-0{month}-05,Hulu,$17.99\n") }
  text.add("Date,Payee,Debit,Credit\n")
  for month in 1..=12 { text.add("2026-{month.zero_pad(2)}-01,Rent,$900.00,\n") }
  text
}

test "a charge that lasts to the end of its own export is running, and says when it was last seen" {
  tab = open_with(card_and_bank())
  expect tab.texts(charges) == [
    "Rent $10,800.00 $900.00 a month",
    "Netflix $185.88 $15.49 a month, last seen Jun 9, 2026",
    "Hulu Stopped $17.99 a month, until Mar 5, 2026",
  ]
  expect tab.texts(columns) == ["Rent", "Netflix", "Hulu"]
  expect headline(tab) == "2 running charges cost $10,985.88 a year"
  tab.click("Melt Netflix, $15.49 a month")
  expect tab.texts(total_saving) == ["Melting 1 saves $185.88 a year"]
  expect tab.count(css(".saving .note")) == 0
}

test "a column that spans two exports is judged by the one that has its latest charge" {
  tab = open_with("{card_and_bank()}2026-07-09,Netflix,$15.49,\n2026-08-09,Netflix,$15.49,")
  expect tab.texts(charges) == [
    "Rent $10,800.00 $900.00 a month",
    "Hulu Stopped $17.99 a month, until Mar 5, 2026",
    "Netflix Stopped $15.49 a month, until Aug 9, 2026",
  ]
  expect counts(tab) == "23 in columns, 0 loose, 23 purchases"
  expect headline(tab) == "1 running charge costs $10,800.00 a year"
}

test "a charge that says when it was last seen still shows its rise" {
  tab = open_with(card_and_bank().replace("01-09,Netflix,$15.49", "01-09,Netflix,$14.49"))
  expect tab.texts(css("li:nth-child(2) small"))
    == ["$15.49 a month, up from $14.49, last seen Jun 9, 2026"]
}
