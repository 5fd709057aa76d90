import test_tabs { css }
import ../helpers {
  charges, freeze_in, headline, melted_columns, open_with, saving_card, spring, total_saving,
  totals,
}

with test_tabs

test "tapping a column shows what a year without it would save, at its latest price" {
  tab = open_with(spring)
  for (shop, saving) in [
    ("Box", "$520.00"), ("Gym", "$504.00"), ("Club", "$60.00"), ("Tv", "$137.88"),
  ] {
    tab.click(css(".column", text: shop))
    expect tab.texts(saving_card) == ["A year without {shop} would save {saving}"]
  }

  expect tab.texts(css(".saving p")) == [
    "That's 12 payments of $11.49. Since Feb 13, 2026 you've paid 3 times, $31.47 in all.",
    "With all you've melted, that's $1,221.88 a year.",
  ]

  // What's been spent stays spent.
  expect totals(tab) == "$430.47 + $164.57 = $595.04"
}

test "a second tap refreezes a column, whether in the lake or in the ledger" {
  tab = open_with(spring)
  tab.click("Melt Box, $10.00 a week")
  tab.click(css("li:nth-child(2) .charge"))
  expect tab.texts(melted_columns) == ["Box", "Gym"]
  expect tab.texts(total_saving) == ["Melting 2 saves $1,024.00 a year"]
  tab.press_in("Melt Gym, $42.00 a month", "enter")
  expect tab.texts(total_saving) == ["Melting 1 saves $520.00 a year"]
    and tab.count(saving_card) == 0
  expect tab.texts(css(".charge[aria-pressed=true] .name")) == ["Box"]
  tab.click("Refreeze")
  expect tab.count(melted_columns) == 0
}

test "a charge that has stopped shows its cost, but adds nothing to the saving" {
  tab = open_with(spring)
  tab.click("Melt Club, $60.00 a year")
  tab.click("Melt Paper, $7.00 a month")
  expect tab.texts(saving_card) == ["A year without Paper would save $84.00"]
  expect tab.has_text(css(".saving .note"), "It hasn't come since Aug 5, 2025")
  expect tab.texts(total_saving) == ["Melting 2 saves $60.00 a year"]
}

test "dismissing the card leaves the column melted, and new purchases start frozen" {
  tab = open_with(spring)
  tab.click("Melt Box, $10.00 a week")
  tab.click("Dismiss")
  expect tab.count(saving_card) == 0 and tab.texts(melted_columns) == ["Box"]
  freeze_in(tab, spring.replace("Box", "Milk"))
  expect tab.count(melted_columns) == 0
}

test "a yearly charge that was renewed three weeks late hasn't stopped" {
  renewals = ["2023-01-05", "2024-01-05", "2025-01-05", "2026-01-26"].map(it => "{it} Club $60\n")
  tab = open_with("{renewals.join("")}2026-06-01 Cafe $4")
  tab.click("Melt Club, $60.00 a year")
  expect tab.texts(total_saving) == ["Melting 1 saves $60.00 a year"]
}

test "one mistyped year doesn't stop every charge" {
  tab = open_with("{spring}\n2062-04-20 Cafe $4.00")
  tab.click("Melt Gym, $42.00 a month")
  expect tab.texts(total_saving) == ["Melting 1 saves $504.00 a year"]
  expect tab.texts(css(".stopped .name")) == ["Paper"]
}

fn times_on(days: Str) -> Text {
  days.words().list().map(it => "2026-{it} Times $25.00").join("\n")
}

test "a charge every four weeks is 13 payments a year, and is called that everywhere" {
  tab = open_with(times_on("01-02 01-30 02-27 03-27 04-24"))
  expect headline(tab) == "1 running charge costs $325.00 a year"
  expect tab.texts(charges) == ["Times $325.00 $25.00 every 4 weeks"]
  tab.click("Melt Times, $25.00 every 4 weeks")
  expect tab.texts(saving_card) == ["A year without Times would save $325.00"]
  expect tab.has_text(css(".saving p"), "That's 13 payments of $25.00.")
  expect tab.texts(total_saving) == ["Melting 1 saves $325.00 a year"]
  tab.click("See every purchase")
  expect tab.texts(css("tbody tr:first-child")) == ["Times 2026-04-24 every 4 weeks $25.00"]
}

test "a charge is monthly unless each of its last four gaps is about four weeks" {
  days = each("01-02 01-30 02-27 03-27", "01-02 01-30 02-27 03-27 04-24 05-24")
  gym = ["02-02", "03-02", "03-31", "04-30", "06-01"].map(it => "2026-{it} Gym $44.00\n")
  tab = open_with("{gym.join("")}{times_on(days)}")
  expect tab.texts(charges) == ["Gym $528.00 $44.00 a month", "Times $300.00 $25.00 a month"]
  expect tab.is_visible("0 loose")
}
