import test_tabs { css }
import ../helpers {
  box_after_its_offer, charges, columns, counts, headline, monthly, open_still, open_with, spring,
  total_saving, totals,
}

with test_tabs

test "the ledger lists each charge, and doesn't count one that has stopped" {
  tab = open_with(spring)
  expect tab.texts(css(".period")) == ["Feb 29, 2024 to Apr 30, 2026"]
  expect tab.texts(charges) == [
    "Box $520.00 $10.00 a week",
    "Gym $504.00 $42.00 a month",
    "Tv $137.88 $11.49 a month, up from $9.99",
    "Club $60.00 $60.00 a year",
    "Paper Stopped $7.00 a month, until Aug 5, 2025",
  ]
  expect headline(tab) == "4 running charges cost $1,221.88 a year"
}

test "the columns and the loose bubbles add up to the cent" {
  tab = open_with("{spring}\n2026-04-03 Shoes -$80.01")
  expect counts(tab) == "16 in columns, 3 loose, 19 purchases"
  expect totals(tab) == "$430.47 + $164.57 = $595.04"
  share = tab.bounding_box(css(".share div")).width / tab.bounding_box(css(".share")).width
  expect share.to_fixed(2) == "0.72"
  expect tab.is_visible("1 pasted line isn't counted. Edit your purchases to see why.")
}

test "a lake with no columns says why" {
  tab = open_with("2026-01-31 Gym €42\n2026-02-28 Gym €42")
  expect headline(tab) == "Nothing repeats yet"
  expect totals(tab) == "€0.00 + €84.00 = €84.00"
}

test "the sample is marked as one" {
  expect open_still().texts(css(".period .badge")) == ["Sample"]
}

test "a charge is still running after a steep rise, and melting it saves the new price" {
  mouse = monthly("Mouse", 5, "7.99 ".repeat(10) + "10.99 10.99")
  tab = open_with("{mouse}2026-12-31 Cafe $4.00")
  expect tab.texts(charges) == ["Mouse $131.88 $10.99 a month, up from $7.99"]
  expect counts(tab) == "12 in columns, 1 loose, 13 purchases"
  expect totals(tab) == "$101.88 + $4.00 = $105.88"
  tab.click("Melt Mouse, $10.99 a month")
  expect tab.texts(total_saving) == ["Melting 1 saves $131.88 a year"]
  expect tab.count(css(".saving .note")) == 0
}

test "a bill that follows the seasons is one column" {
  tab = open_with(monthly("Power", 10, "150 148 140 100 70 66 68 72 95 125 160 152"))
  expect tab.texts(charges) == ["Power $1,824.00 $152.00 a month, up from $150.00"]
  expect totals(tab) == "$1,346.00 + $0.00 = $1,346.00"
}

test "a box whose opening offer ended is counted once" {
  tab = open_with(box_after_its_offer)
  expect headline(tab) == "1 running charge costs $3,120.00 a year"
  expect counts(tab) == "9 in columns, 0 loose, 9 purchases"
}

test "a shop's second subscription doesn't get in the way of a steep rise" {
  rising = monthly("Apple", 20, "6.99 ".repeat(6) + "9.99 9.99")
  tab = open_with(monthly("Apple", 3, "2.99 ".repeat(8)) + rising)
  expect tab.texts(charges)
    == ["Apple $119.88 $9.99 a month, up from $6.99", "Apple $35.88 $2.99 a month"]
  expect headline(tab) == "2 running charges cost $155.76 a year"
  expect counts(tab) == "16 in columns, 0 loose, 16 purchases"
}

test "a shop's second subscription doesn't carry on one that has stopped" {
  tab = open_with(monthly("Apple", 3, "2.99 ".repeat(8)) + monthly("Apple", 3, "6.99 ".repeat(4)))
  expect tab.texts(charges)
    == ["Apple $35.88 $2.99 a month", "Apple Stopped $6.99 a month, until Apr 3, 2026"]
  expect counts(tab) == "12 in columns, 0 loose, 12 purchases"
}

test "a jump among a shop's other orders isn't followed" {
  orders = "2026-05-02 Bazaar $61.20\n2026-05-18 Bazaar $33.00\n2026-08-01 Bazaar $95.00"
  tab = open_with(monthly("Bazaar", 17, "14.99 ".repeat(4)) + orders)
  expect tab.texts(charges) == ["Bazaar Stopped $14.99 a month, until Apr 17, 2026"]
  expect totals(tab) == "$59.96 + $189.20 = $249.16"
}

test "a large jump at the third appearance makes no column" {
  tab = open_with(monthly("Club", 1, "8.00 8.00 10.01"))
  expect headline(tab) == "Nothing repeats yet"
}

test "a month's name in the description doesn't hide a subscription" {
  var text = monthly("Cape May Gym", 9, "20.00 20.00 20.00")
  for i, (short, long, salon) in [
    ("JAN", "January", "April"), ("FEB", "February", "May"), ("MAR", "March", "June"),
  ] {
    text.add(monthly("NETFLIX.COM ON 15 {short} BCC", 16, "10.99", first_month: i + 1))
    text.add(monthly("Rent {long}", 1, "900.00", first_month: i + 1))
    text.add(monthly("{salon} Salon", 12, "40.00", first_month: i + 1))
  }

  tab = open_with(text)
  expect tab.texts(columns) == ["Rent", "Cape May Gym", "Netflix On BCC"]
  expect headline(tab) == "3 running charges cost $11,171.88 a year"
  expect counts(tab) == "9 in columns, 3 loose, 12 purchases"
  expect totals(tab) == "$2,792.97 + $120.00 = $2,912.97"
}

test "with no headings, pay that's marked CR or Credit is listed as money in" {
  rows = each(
    "2026-0#-03,Gym,$42.00,DR\n2026-0#-25,Payroll,$3000.00,CR\n",
    "2026-0#-03,DEBIT,Gym,$42.00\n2026-0#-25,CREDIT,Payroll,$3000.00\n",
  )
  tab = open_with(["1", "2", "3", "4"].map(month => rows.replace("#", month)).join(""))
  expect tab.texts(charges) == ["Gym $504.00 $42.00 a month"]
  expect totals(tab) == "$168.00 + $0.00 = $168.00"
  tab.click("Edit your purchases")
  tab.click("4 lines are left out")
  expect tab.texts(css("details li span")) == [2, 4, 6, 8].map(line => "Line {line}: Money in")
}

// The card's export ends on June 9, and the bank's on December 1.
fn card_and_bank() -> Text {
  var text = "Transaction Date,Description,Amount\n"
  for month in 1..=6 { text.add("2026-0{month}-09,Netflix,$15.49\n") }
  for month in 1..=3 { text.add("2026-0{month}-05,Hulu,$17.99\n") }
  text.add("Date,Payee,Debit,Credit\n")
  for month in 1..=12 { text.add("2026-{month.zero_pad(2)}-01,Rent,$900.00,\n") }
  text
}

test "a charge that lasts to the end of its own export is running, and says when it was last seen" {
  tab = open_with(card_and_bank())
  expect tab.texts(charges) == [
    "Rent $10,800.00 $900.00 a month",
    "Netflix $185.88 $15.49 a month, last seen Jun 9, 2026",
    "Hulu Stopped $17.99 a month, until Mar 5, 2026",
  ]
  expect tab.texts(columns) == ["Rent", "Netflix", "Hulu"]
  expect headline(tab) == "2 running charges cost $10,985.88 a year"
  tab.click("Melt Netflix, $15.49 a month")
  expect tab.texts(total_saving) == ["Melting 1 saves $185.88 a year"]
  expect tab.count(css(".saving .note")) == 0
}

test "a column that spans two exports is judged by the one that has its latest charge" {
  tab = open_with("{card_and_bank()}2026-07-09,Netflix,$15.49,\n2026-08-09,Netflix,$15.49,")
  expect tab.texts(charges) == [
    "Rent $10,800.00 $900.00 a month",
    "Hulu Stopped $17.99 a month, until Mar 5, 2026",
    "Netflix Stopped $15.49 a month, until Aug 9, 2026",
  ]
  expect counts(tab) == "23 in columns, 0 loose, 23 purchases"
  expect headline(tab) == "1 running charge costs $10,800.00 a year"
}

test "a charge that says when it was last seen still shows its rise" {
  tab = open_with(card_and_bank().replace("01-09,Netflix,$15.49", "01-09,Netflix,$14.49"))
  expect tab.texts(css("li:nth-child(2) small"))
    == ["$15.49 a month, up from $14.49, last seen Jun 9, 2026"]
}

fn bazaar_renewed_at(price: Str) -> Text {
  """
    2023-03-01 Bazaar $139.00
    2024-03-01 Bazaar $139.00
    2025-03-01 Bazaar $139.00
    2025-08-02 Bazaar $61.20
    2026-03-22 Bazaar {price}
    2026-05-02 Bazaar $33.00
    """
}

test "a late renewal among a shop's other orders keeps its column running" {
  tab = open_with(bazaar_renewed_at("$139.00"))
  expect headline(tab) == "1 running charge costs $139.00 a year"
  expect counts(tab) == "4 in columns, 2 loose, 6 purchases"
  expect totals(tab) == "$556.00 + $94.20 = $650.20"
}

test "among a shop's other orders, a late purchase at any other price stays loose" {
  tab = open_with(bazaar_renewed_at("$140.00"))
  expect tab.texts(charges) == ["Bazaar Stopped $139.00 a year, until Mar 1, 2025"]
  expect totals(tab) == "$417.00 + $234.20 = $651.20"
}

test "neither Sept nor a day and month before the name splits a shop" {
  var text = ""
  for i, (rent, netflix) in [("Aug", "15AUG"), ("Sept", "15SEP"), ("Oct", "15OCT")] {
    text.add(monthly("Rent {rent}", 1, "900.00", first_month: 8 + i))
    text.add(monthly("{netflix} NETFLIX", 16, "10.99", first_month: 8 + i))
  }

  tab = open_with(text)
  expect tab.texts(charges) == ["Rent $10,800.00 $900.00 a month", "Netflix $131.88 $10.99 a month"]
  expect counts(tab) == "6 in columns, 0 loose, 6 purchases"
}
