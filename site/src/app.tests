import random
import test_tabs { css, open_tab, wait }
import time { Date }
import ./helpers {
  charges, columns, counts, headline, open_still, open_with, paste_over, rename_to, saving_card,
  spring, totals,
}
import ./rules/helpers as dates { days_after, months_after }

with test_tabs

test "the first screen shows the sample's columns, with the dearest first" {
  tab = open_tab("/")
  expect tab.texts(columns) == [
    "Greenbox Meals", "North Mobile", "Ironworks Gym", "Flixly", "Daily Ledger", "Tunebird",
    "Lingo Owl", "Cloudlocker", "Spark Dating",
  ]
  expect tab.attribute(css("#loose"), "aria-label") == "258 loose bubbles"
}

test "README.md's example gives the figures that it shows" {
  tab = open_still()
  tab.click("Paste your purchases")
  paste_over(tab, """
    2026-01-14 Flixly $15.99
    2026-01-31 Ironworks Gym $44.00
    2026-02-16 Flixly $15.99
    2026-02-28 Ironworks Gym $44.00
    2026-03-13 Flixly $17.99
    2026-03-20 Corner Market $23.80
    2026-03-31 Ironworks Gym $44.00
    """)
  expect tab.is_visible("7 purchases for $205.77, from Jan 14, 2026 to Mar 31, 2026")
  tab.click("Freeze")
  expect headline(tab) == "2 running charges cost $743.88 a year"
  expect tab.texts(charges)
    == ["Ironworks Gym $528.00 $44.00 a month", "Flixly $215.88 $17.99 a month, up from $15.99"]
  expect counts(tab) == "6 in columns, 1 loose, 7 purchases"
  expect totals(tab) == "$181.97 + $23.80 = $205.77"
  tab.click(css(".column", text: "Flixly"))
  expect tab.texts(saving_card) == ["A year without Flixly would save $215.88"]
}

test "the sky is dark behind the title, and the surface is pale behind the columns' names" {
  tab = open_tab("/")
  tab.resize(each(1280, 390), 800)
  wait(100ms)
  shore = css(".shore canvas")
  expect tab.color_at(shore, 40.0, 40.0).g < 60
  expect tab.color_at(shore, 380.0, tab.bounding_box(css("main")).y - 20.0).g > 200
}

// Five years of rent, 29 other monthly charges, and 8,200 visits to 20 shops.
fn long_statement() -> Text {
  start = Date { year: 2022, month: 1, day: 31 }
  var rng = random.new(2), lines = List<Text>()
  for month in 0..60 {
    date = months_after(start, month)
    lines.push("{date},Rent,$1450.00")
    for club in 1..=29 { lines.push("{date},The Very Long Name of Club{club},$25.00") }
  }

  for i in 0..8200 {
    date = days_after(start, rng.below(1790))
    lines.push("{date} Shop{i % 20} ${4 + i / 20 % 5}.00")
  }

  lines.join("\n")
}

test "ten thousand purchases add up, and their thirty columns scroll within a phone's screen" {
  set_time_limit(120s)
  tab = open_with(long_statement())
  expect tab.count(columns) == 30
  expect totals(tab) == "$130,500.00 + $49,200.00 = $179,700.00"
  tab.resize(360, 700)
  wait(100ms)
  tab.click(css(".column:last-of-type"))
  expect tab.texts(css(".saving strong")) == ["$300.00"]
  expect not tab.overflows_horizontally(css("html"))

  tab.click(css(".saving button", text: "Rename"))
  rename_to(tab, "Rent")
  expect tab.texts(columns).count(it => it == "Rent") == 2
  expect totals(tab) == "$130,500.00 + $49,200.00 = $179,700.00"

  tab.click(css(".saving .correct"))
  expect totals(tab) == "$129,000.00 + $50,700.00 = $179,700.00"
  expect not tab.overflows_horizontally(css("html"))
}

test "no run of clicks, keys and reloads breaks the page" {
  set_time_limit(120s)
  open_with(spring).run_random_steps(60)
}
