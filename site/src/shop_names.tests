// Which descriptions the page takes for one shop, and what it calls that shop.
import test_tabs
import ./helpers { charges, columns, counts, headline, monthly, open_with, totals }

with test_tabs

test "a month's name in the description doesn't hide a subscription" {
  var text = monthly("Cape May Gym", 9, "20.00 20.00 20.00")
  for i, (short, long, salon) in [
    ("JAN", "January", "April"), ("FEB", "February", "May"), ("MAR", "March", "June"),
  ] {
    text.add(monthly("NETFLIX.COM ON 15 {short} BCC", 16, "10.99", first_month: i + 1))
    text.add(monthly("Rent {long}", 1, "900.00", first_month: i + 1))
    text.add(monthly("{salon} Salon", 12, "40.00", first_month: i + 1))
  }

  tab = open_with(text)
  expect tab.texts(columns) == ["Rent", "Cape May Gym", "Netflix On BCC"]
  expect headline(tab) == "3 running charges cost $11,171.88 a year"
  expect counts(tab) == "9 in columns, 3 loose, 12 purchases"
  expect totals(tab) == "$2,792.97 + $120.00 = $2,912.97"
}

test "neither Sept nor a day and month before the name splits a shop" {
  var text = ""
  for i, (rent, netflix) in [("Aug", "15AUG"), ("Sept", "15SEP"), ("Oct", "15OCT")] {
    text.add(monthly("Rent {rent}", 1, "900.00", first_month: 8 + i))
    text.add(monthly("{netflix} NETFLIX", 16, "10.99", first_month: 8 + i))
  }

  tab = open_with(text)
  expect tab.texts(charges) == ["Rent $10,800.00 $900.00 a month", "Netflix $131.88 $10.99 a month"]
  expect counts(tab) == "6 in columns, 0 loose, 6 purchases"
}
