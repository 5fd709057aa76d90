import test_tabs { css, wait }
import ../helpers {
  charges, columns, counts, fortnightly_boxes, freeze_in, grocer_and_netflix, has_frozen_bubble,
  headline, hundred_days, listed, melted_columns, monthly, only_column_x, open_still, open_with,
  totals, weekly_boxes,
}

with test_tabs

const not_grocer = "Mark as not recurring: Grocer, $150.00 a week"
const undo = css(".corrections button")

test "a column that's not recurring stays loose through a reload and an edit, until it's undone" {
  tab = open_with(grocer_and_netflix)
  expect headline(tab) == "2 running charges cost $7,985.88 a year"
  tab.click("Melt Netflix, $15.49 a month")
  tab.click(not_grocer)
  for _ in 0..2 {
    expect headline(tab) == "1 running charge costs $185.88 a year"
    expect tab.texts(melted_columns) == ["Netflix"] and totals(tab) == "$46.47 + $452.00 = $498.47"
    expect listed(tab) == ["Grocer is not recurring $150.00 on Mar 28, 2026, and 3 before it"]
    tab.reload()
    wait(100ms)
  }

  freeze_in(tab, "2026-04-04 Grocer $90.00\n{grocer_and_netflix}")
  expect totals(tab) == "$46.47 + $542.00 = $588.47"
  tab.click(undo)
  expect tab.texts(charges) == ["Grocer $4,680.00 $90.00 a week", "Netflix $185.88 $15.49 a month"]
  expect tab.is_visible("8 in columns") and listed(tab) == []
}

test "the button says what it does, in the list and on the card, and covers no small print" {
  set_time_limit(120s)
  tab = open_still()
  tab.resize(each(1280, 390), 800)
  tab.click(css("li:first-child .charge"))
  expect tab.texts(css("aside .correct")) == List<Text>.filled(9, "Mark as not recurring")
  expect tab.texts(css(".saving .correct")) == ["Mark as not recurring"]
  rise = tab.bounding_box(css("li:first-child .rise"))
  expect rise.x + rise.width <= tab.bounding_box(css("li:first-child .correct")).x
}

test "of two columns that are alike, just one is not recurring, however the lines are sorted" {
  twice = monthly("Netflix", 5, "15.49 15.49 15.49").repeat(2)
  tab = open_with(twice)
  expect headline(tab) == "2 running charges cost $371.76 a year"
  tab.click(css("li:nth-child({each(1, 2)}) .correct"))
  for _ in 0..2 {
    expect headline(tab) == "1 running charge costs $185.88 a year"
    expect totals(tab) == "$46.47 + $46.47 = $92.94"
    freeze_in(tab, twice.lines().sorted().join("\n"))
  }
}

test "a column that's not recurring stays loose, though it holds six charges in a row" {
  tab = open_with(weekly_boxes + fortnightly_boxes)
  tab.click("Mark as not recurring: Box, $30.00 a week")
  expect counts(tab) == "0 in columns, 52 loose, 52 purchases"
  expect totals(tab) == "$0.00 + $1,560.00 = $1,560.00"
}

test "forgetting erases the corrections too" {
  tab = open_with(grocer_and_netflix)
  tab.click(not_grocer)
  expect tab.stored(:local, "spending")?.contains("not_recurring") == true
  tab.click("Forget them")
  tab.click("Forget")
  for key in ["spending", "spending.unread", "spending.replaced"] {
    expect tab.stored(:local, key) is none
  }

  freeze_in(tab, grocer_and_netflix)
  expect listed(tab) == [] and headline(tab) == "2 running charges cost $7,985.88 a year"
}

test "a correction of the sample outlasts a reload, but not the person's own purchases" {
  tab = open_still()
  tab.click("Mark as not recurring: Cloudlocker, $3.99 a month")
  tab.reload()
  expect headline(tab) == "7 running charges cost $3,432.55 a year" and listed(tab).size == 1
  freeze_in(tab, grocer_and_netflix)
  expect listed(tab) == []
}

test "a column is corrected from the list or its card, by touch or by keyboard" {
  set_time_limit(120s)
  tab = open_with(grocer_and_netflix)
  (place, is_touch) = (each("aside li:first-child", ".saving"), each(true, false))
  if is_touch { tab.resize(390, 800) }
  if place == ".saving" { tab.click("Melt Grocer, $150.00 a week") }
  for (button, names) in [(css("{place} .correct"), "Netflix"), (undo, "Grocer Netflix")] {
    // Any sooner, and the page would drop a press in the same place as half of a double tap.
    wait(1s)
    if is_touch { tab.tap(button) } else { tab.press_in(button, "enter") }
    expect tab.texts(columns).join(" ") == names
    expect is_touch or tab.count(css("aside:focus, .dock:focus")) == 1
  }
}

test "two tabs keep each other's corrections, and either can undo one" {
  (first, second) = (open_with(grocer_and_netflix), open_still())
  first.click(not_grocer)
  second.click("Mark as not recurring: Netflix, $15.49 a month")
  expect listed(first).size == 2 and listed(first) == listed(second)
  second.click(css(".corrections li:first-child button"))
  expect first.texts(columns) == ["Grocer"]
  freeze_in(first, hundred_days)
  expect listed(second) == [
    "Netflix is not recurring $15.49 on Mar 9, 2026, and 2 before it Idle. The page has no such guess now.",
  ]
}

test "a correction doesn't freeze the lake afresh, so a melted column's bubbles stay gone" {
  set_time_limit(120s)
  tab = open_with("{hundred_days}\n{monthly("Tv", 5, "9 9 9", first_month: 2)}")
  tab.click(css(".column", text: "Gym"))
  tab.set_reduced_motion(false)
  tab.set_frame_rate(10)
  wait(3s)
  tab.click("Mark as not recurring: Tv, $9.00 a month")
  for _ in 0..16 {
    wait(200ms)
    expect tab.count(css(".forming")) == 0 and not has_frozen_bubble(tab, only_column_x(tab), 336.0)
  }
}
