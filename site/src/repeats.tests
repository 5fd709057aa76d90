// The columns that the page finds by itself, and what it says they cost. Each figure was worked out
// by hand.
import test_tabs { css }
import ./helpers {
  box_after_its_offer, charges, counts, figures, fortnightly_boxes, freeze_in, headline, monthly,
  on_working_days, open_with, total_saving, totals, weekly_boxes,
}

with test_tabs

test "a charge is still running after a steep rise, and melting it saves the new price" {
  mouse = monthly("Mouse", 5, "7.99 ".repeat(10) + "10.99 10.99")
  tab = open_with("{mouse}2026-12-31 Cafe $4.00")
  expect tab.texts(charges) == ["Mouse $131.88 $10.99 a month, up from $7.99"]
  expect counts(tab) == "12 in columns, 1 loose, 13 purchases"
  expect totals(tab) == "$101.88 + $4.00 = $105.88"
  tab.click("Melt Mouse, $10.99 a month")
  expect tab.texts(total_saving) == ["Melting 1 saves $131.88 a year"]
  expect tab.count(css(".saving .note")) == 0
}

test "a bill that follows the seasons is one column" {
  tab = open_with(monthly("Power", 10, "150 148 140 100 70 66 68 72 95 125 160 152"))
  expect tab.texts(charges) == ["Power $1,824.00 $152.00 a month, up from $150.00"]
  expect totals(tab) == "$1,346.00 + $0.00 = $1,346.00"
}

test "a box whose opening offer ended is counted once" {
  tab = open_with(box_after_its_offer)
  expect headline(tab) == "1 running charge costs $3,120.00 a year"
  expect counts(tab) == "9 in columns, 0 loose, 9 purchases"
}

test "a shop's second subscription doesn't get in the way of a steep rise" {
  rising = monthly("Apple", 20, "6.99 ".repeat(6) + "9.99 9.99")
  tab = open_with(monthly("Apple", 3, "2.99 ".repeat(8)) + rising)
  expect tab.texts(charges)
    == ["Apple $119.88 $9.99 a month, up from $6.99", "Apple $35.88 $2.99 a month"]
  expect headline(tab) == "2 running charges cost $155.76 a year"
  expect counts(tab) == "16 in columns, 0 loose, 16 purchases"
}

test "a shop's second subscription doesn't carry on one that has stopped" {
  tab = open_with(monthly("Apple", 3, "2.99 ".repeat(8)) + monthly("Apple", 3, "6.99 ".repeat(4)))
  expect tab.texts(charges)
    == ["Apple $35.88 $2.99 a month", "Apple Stopped $6.99 a month, until Apr 3, 2026"]
  expect counts(tab) == "12 in columns, 0 loose, 12 purchases"
}

test "a jump among a shop's other orders isn't followed" {
  orders = "2026-05-02 Bazaar $61.20\n2026-05-18 Bazaar $33.00\n2026-08-01 Bazaar $95.00"
  tab = open_with(monthly("Bazaar", 17, "14.99 ".repeat(4)) + orders)
  expect tab.texts(charges) == ["Bazaar Stopped $14.99 a month, until Apr 17, 2026"]
  expect totals(tab) == "$59.96 + $189.20 = $249.16"
}

test "a large jump at the third appearance makes no column" {
  tab = open_with(monthly("Club", 1, "8.00 8.00 10.01"))
  expect headline(tab) == "Nothing repeats yet"
}

fn bazaar_renewed_at(price: Str) -> Text {
  """
    2023-03-01 Bazaar $139.00
    2024-03-01 Bazaar $139.00
    2025-03-01 Bazaar $139.00
    2025-08-02 Bazaar $61.20
    2026-03-22 Bazaar {price}
    2026-05-02 Bazaar $33.00
    """
}

test "a late renewal among a shop's other orders keeps its column running" {
  tab = open_with(bazaar_renewed_at("$139.00"))
  expect headline(tab) == "1 running charge costs $139.00 a year"
  expect counts(tab) == "4 in columns, 2 loose, 6 purchases"
  expect totals(tab) == "$556.00 + $94.20 = $650.20"
}

test "among a shop's other orders, a late purchase at any other price stays loose" {
  tab = open_with(bazaar_renewed_at("$140.00"))
  expect tab.texts(charges) == ["Bazaar Stopped $139.00 a year, until Mar 1, 2025"]
  expect totals(tab) == "$417.00 + $234.20 = $651.20"
}

test "two monthly charges at one shop are two columns, though weekends shift them" {
  (first, second, price, months) =
    each((12, 17, "9.99", 12), (2, 26, "10.99", 12), (1, 15, "10.99", 4))
  tab = open_with(
    on_working_days("Apple", first, "9.99", months)
      + on_working_days("Apple", second, price, months)
  )
  dearer = if price == "9.99" { "119.88" } else { "131.88" }
  expect tab.texts(charges) == ["Apple ${dearer} ${price} a month", "Apple $119.88 $9.99 a month"]
  expect counts(tab) == "{2 * months} in columns, 0 loose, {2 * months} purchases"
}

test "two monthly charges are two columns, though each is on time after the other's last" {
  days = ["01-06", "01-30", "02-06", "02-28", "03-06", "03-30"]
  tab = open_with(days.map(day => "2026-{day} Apple $9.99").join("\n"))
  expect headline(tab) == "2 running charges cost $239.76 a year"
  expect counts(tab) == "6 in columns, 0 loose, 6 purchases"
}

test "a weekly box keeps its column after it has gone fortnightly" {
  tab = open_with(weekly_boxes + fortnightly_boxes)

  // Twelve of the later ones are late renewals, which leaves two gaps in three on time.
  expect figures(tab) == ["= $1,560.00", "Box Stopped $30.00 a week, until Dec 15, 2025"]
  expect counts(tab) == "38 in columns, 14 loose, 52 purchases"
  freeze_in(tab, fortnightly_boxes)
  expect figures(tab) == ["= $780.00"]
}
