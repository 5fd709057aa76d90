import test_tabs { BrowserTab, css, role, wait }
import ../helpers {
  charges, columns, counts, fortnightly_boxes, freeze_in, headline, listed, monthly,
  on_working_days, only_column_x, open_still, open_with, rename_to, shops_in_table, total_saving,
  totals, weekly_boxes,
}

with test_tabs

const dialog_box = css("dialog.purchase")

// A purchase is given as in "Gym, $16.00 on 2026-01-31".
fn open_dialog(tab: BrowserTab, purchase: Str) {
  tab.click("See every purchase")
  tab.click("Correct {purchase}")
}

fn choose(tab: BrowserTab, choice: Str) {
  tab.click(css("dialog.purchase button", text: choice))
  tab.click("Close")
}

fn correct(tab: BrowserTab, purchase: Str, choice: Str) {
  open_dialog(tab, purchase)
  choose(tab, choice)
}

test "a one-off isn't a new price, but counts in the total and for its export's last day" {
  set_time_limit(120s)
  bazaar = monthly("Bazaar", 17, "14.99 ".repeat(4)) + "2026-05-15 Bazaar $249.00"
  tab = open_with(bazaar)
  expect headline(tab) == "1 running charge costs $2,988.00 a year"
  correct(tab, "Bazaar, $249.00 on 2026-05-15", "One-off")
  expect headline(tab) == "1 running charge costs $179.88 a year"
  expect totals(tab) == "$59.96 + $249.00 = $308.96"

  freeze_in(tab, "{bazaar}\n2026-07-01 Cafe $4.00")
  correct(tab, "Cafe, $4.00 on 2026-07-01", "One-off")
  expect tab.texts(charges) == ["Bazaar Stopped $14.99 a month, until Apr 17, 2026"]
  expect listed(tab)
    == ["Bazaar is a one-off $249.00 on May 15, 2026", "Cafe is a one-off $4.00 on Jul 1, 2026"]

  // The oldest bubble is 448 pixels deep.
  wait(100ms)
  color = tab.color_at(css("#columns"), only_column_x(tab) - 4.0, 448.0)
  expect color.a > 200 and color.b < 150
}

test "two monthly charges that weekends shift are found once a stray order is a one-off" {
  set_time_limit(120s)
  apple = on_working_days("Apple", 12, "9.99") + on_working_days("Apple", 17, "9.99")
  tab = open_with("{apple}2026-06-03 Apple $49.00")
  correct(tab, "Apple, $49.00 on 2026-06-03", "One-off")
  expect tab.texts(charges) == List<Text>.filled(2, "Apple $119.88 $9.99 a month")
  expect headline(tab) == "2 running charges cost $239.76 a year"
  expect totals(tab) == "$239.76 + $49.00 = $288.76"
}

test "a weekly box that has gone fortnightly is running once I say so" {
  set_time_limit(120s)
  tab = open_with(weekly_boxes + fortnightly_boxes)
  correct(tab, "Box, $30.00 on 2026-06-29", "every 2 weeks")
  expect tab.texts(charges) == ["Box Mine $780.00 $30.00 every 2 weeks"]
  expect counts(tab) == "39 in columns, 13 loose, 52 purchases"
  expect totals(tab) == "$1,170.00 + $390.00 = $1,560.00"
}

test "a cadence that doesn't fit is refused, and every 2 weeks melts and stops like any other" {
  set_time_limit(120s)
  cleaner =
    ["01-02", "01-16", "01-30", "02-27", "03-13"].map(it => "2026-{it} Cleaner $80.00\n").join("")
  tab = open_with(cleaner)
  expect tab.is_visible("5 loose")
  open_dialog(tab, "Cleaner, $80.00 on 2026-01-30")
  for (label, lack) in [
    ("every 3 months", "charges. A column needs three."),
    ("weekly", "gaps on time. A column needs two in three."),
  ] {
    tab.click(css(".rhythms button", text: label))
    expect tab.texts(role(:alert)) == ["That can't repeat {label}. It has too few {lack}"]
  }

  choose(tab, "every 2 weeks")
  expect listed(tab) == ["Cleaner repeats every 2 weeks $80.00 on Jan 30, 2026"]
  expect tab.texts(charges) == ["Cleaner Mine $2,080.00 $80.00 every 2 weeks"]
  expect tab.is_visible("5 in columns")
  tab.click("Melt Cleaner, $80.00 every 2 weeks")
  expect tab.texts(total_saving) == ["Melting 1 saves $2,080.00 a year"]
  expect tab.has_text(css(".saving p"), "That's 26 payments of $80.00.")
  expect tab.texts(css(".correct")) == ["Undo", "Undo"]

  freeze_in(tab, "{cleaner}2026-04-24 Cafe $4.00")
  expect headline(tab) == "1 running charge costs $2,080.00 a year"
  freeze_in(tab, "{cleaner}2026-04-25 Cafe $4.00")
  expect headline(tab) == "Every recurring charge has stopped"
}

test "a correction is idle while its column is too short or its purchase is gone" {
  set_time_limit(120s)
  (january, april, july) =
    ("2026-01-10 Water $90.00\n", "2026-04-10 Water $130.00\n", "2026-07-10 Water $85.00\n")
  said = "Water repeats every 3 months $130.00 on Apr 10, 2026"
  tab = open_with("{january}{april}{july}")
  correct(tab, "Water, $130.00 on 2026-04-10", "every 3 months")
  expect tab.texts(charges) == ["Water Mine $340.00 $85.00 every 3 months"]

  freeze_in(tab, "{january}{april}")
  expect tab.is_visible("2 loose")
  expect listed(tab) == ["{said} Idle. It has too few charges. A column needs three."]
  freeze_in(tab, "{january}{july}")
  expect listed(tab) == ["{said} Idle. That purchase isn't here now."]

  freeze_in(tab, "{january}{april}{july}2026-10-10 Water $95.00")
  expect headline(tab) == "1 running charge costs $380.00 a year"
  expect tab.is_visible("4 in columns") and listed(tab) == [said]
}

test "my column takes the place of two guesses in every tab, until it's undone" {
  set_time_limit(120s)
  years =
    ["2024", "2025", "2026"].map(it => "{it}-03-01 Insurer $612.00\n{it}-09-01 Insurer $612.00")
  (tab, other) = (open_with(years.join("\n")), open_still())
  yearly = List<Text>.filled(2, "Insurer $612.00 $612.00 a year")
  expect tab.texts(charges) == yearly
  correct(tab, "Insurer, $612.00 on 2026-09-01", "every 6 months")
  for shown in [tab, other] {
    expect shown.texts(charges) == ["Insurer Mine $1,224.00 $612.00 every 6 months"]
    shown.click("See every purchase")
    expect shown.texts(css("tbody td:nth-child(3)")) == List<Text>.filled(6, "every 6 months")
    shown.click("Close")
  }

  other.click("Undo: Insurer, $612.00 every 6 months")
  expect tab.texts(charges) == yearly and listed(tab) == []
}

test "a one-off changes my column, or makes its correction idle" {
  set_time_limit(120s)
  orders = "2026-02-12 Bazaar $15.50\n2026-04-02 Bazaar $61.20\n2026-04-18 Bazaar $33.00"
  tab = open_with(monthly("Bazaar", 17, "14.99 ".repeat(3)) + orders)
  correct(tab, "Bazaar, $14.99 on 2026-01-17", "monthly")
  expect tab.texts(charges) == ["Bazaar Mine $179.88 $14.99 a month"]
  expect totals(tab) == "$44.97 + $109.70 = $154.67"

  // Neither a purchase in my column nor a one-off is offered a cadence.
  open_dialog(tab, "Bazaar, $14.99 on 2026-02-17")
  expect tab.count(css(".rhythms")) == 0
  choose(tab, "One-off")
  expect totals(tab) == "$45.48 + $109.19 = $154.67"
  open_dialog(tab, "Bazaar, $14.99 on 2026-02-17")
  expect tab.texts(css("tbody td:nth-child(3)"))
    == ["no", "no", "monthly", "one-off", "monthly", "monthly"]
  expect tab.count(css(".rhythms")) == 0
  choose(tab, "Undo")

  correct(tab, "Bazaar, $14.99 on 2026-01-17", "One-off")
  expect totals(tab) == "$0.00 + $154.67 = $154.67"
  expect listed(tab) == [
    "Bazaar repeats monthly $14.99 on Jan 17, 2026 Idle. That purchase is a one-off.",
    "Bazaar is a one-off $14.99 on Jan 17, 2026",
  ]
}

test "a purchase is corrected from the table by touch or by keyboard" {
  set_time_limit(120s)
  tab = open_with(monthly("Club", 1, "8.00 8.00 20.00"))
  is_touch = each(true, false)
  if is_touch { tab.resize(390, 800) }
  pencil = "Correct Club, $20.00 on 2026-03-01"
  for button in [
    "See every purchase",
    pencil,
    css(".rhythms button", text: "monthly"),
    pencil,
    "One-off",
  ] {
    wait(1s)
    if is_touch { tab.tap(button) } else { tab.press_in(button, "enter") }
  }

  expect tab.count(dialog_box) == 0 and (is_touch or tab.is_focused(pencil))
  tab.press("escape")
  expect listed(tab).size == 2
}

test "the dialog closes if another tab edits the purchases, but not for a correction there" {
  gym = monthly("Gym", 5, "40 40 40")
  (tab, other) = (open_with(gym), open_still())
  open_dialog(tab, "Gym, $40.00 on 2026-01-05")
  other.click("Mark as not recurring: Gym, $40.00 a month")
  expect tab.count(dialog_box) == 1
  freeze_in(other, "2026-01-01 Cafe $4\n{gym}")
  expect tab.count(dialog_box) == 0
}

test "a melted column that a correction changes stays melted while it has its first charge" {
  set_time_limit(120s)
  tab = open_with(monthly("Gym", 5, "40 40 40 40 40"))
  tab.click(columns)
  correct(tab, "Gym, $40.00 on 2026-05-05", "One-off")
  expect tab.attribute(columns, "aria-pressed") == "true"
  correct(tab, "Gym, $40.00 on 2026-01-05", "One-off")
  expect tab.attribute(columns, "aria-pressed") == "false"
}

test "a monthly column of mine is 13 payments a year if it comes every four weeks" {
  days = ["01-02", "01-30", "02-27", "03-27", "04-24"]
  tab = open_with(days.map(it => "2026-{it} Times $25.00").join("\n"))
  correct(tab, "Times, $25.00 on 2026-01-02", "monthly")
  expect tab.texts(charges) == ["Times Mine $325.00 $25.00 every 4 weeks"]
}

fn rename_from(tab: BrowserTab, purchase: Str, name: Str) {
  open_dialog(tab, purchase)
  rename_to(tab, name)
  tab.click("Close")
}

const hbo_then_max =
  monthly("HBO MAX", 12, "15.99 15.99") + monthly("MAX.COM", 12, "16.99 16.99", first_month: 3)

test "two halves of a subscription are one column once a shop is renamed, until that's undone" {
  set_time_limit(120s)
  tab = open_with(hbo_then_max)
  expect totals(tab) == "$0.00 + $65.96 = $65.96"
  rename_from(tab, "Hbo Max, $15.99 on 2026-01-12", "max")
  expect tab.texts(charges) == ["max $203.88 $16.99 a month, up from $15.99"]
  expect tab.is_visible("4 in columns") and shops_in_table(tab) == ["max", "max", "max", "max"]

  // The newest bubble is 48 pixels deep.
  tab.point_at(css(".scene"), only_column_x(tab), 48.0)
  expect tab.texts(css(".tip")) == ["max $16.99 on Apr 12, 2026"]

  tab.click("Undo: Hbo Max is now max")
  expect totals(tab) == "$0.00 + $65.96 = $65.96"
  expect shops_in_table(tab) == ["Max", "Max", "Hbo Max", "Hbo Max"]
}

test "a rename outlasts the Undo of an earlier one, and is idle while it finds no such shop" {
  set_time_limit(120s)
  (alder, birch, cedar) =
    ("2026-01-05 Alder $10.00\n", "2026-02-05 Birch $10.00\n", "2026-03-05 Cedar $10.00\n")
  tab = open_with("{alder}{birch}{cedar}")
  rename_from(tab, "Alder, $10.00 on 2026-01-05", "Birch")
  rename_from(tab, "Birch, $10.00 on 2026-01-05", "Cedar")
  expect tab.texts(charges) == ["Cedar $120.00 $10.00 a month"] and tab.is_visible("3 in columns")
  tab.click("Undo: Alder is now Birch")
  expect shops_in_table(tab) == ["Cedar", "Cedar", "Alder"]
  expect totals(tab) == "$0.00 + $30.00 = $30.00"
  freeze_in(tab, "{alder}{cedar}")
  expect listed(tab) == ["Birch is now Cedar Idle. There's no such shop now."]
  freeze_in(tab, birch)
  expect listed(tab) == ["Birch is now Cedar"] and shops_in_table(tab) == ["Cedar"]
}

test "corrections outlast a rename and its Undo, and are listed under the shop's present name" {
  set_time_limit(120s)
  tab = open_with("{hbo_then_max}2026-05-12 HBO MAX $17.99")
  correct(tab, "Hbo Max, $17.99 on 2026-05-12", "One-off")
  rename_from(tab, "Hbo Max, $17.99 on 2026-05-12", "max")
  correct(tab, "max, $15.99 on 2026-01-12", "monthly")
  expect tab.texts(charges) == ["max Mine $203.88 $16.99 a month, up from $15.99"]
  rename_from(tab, "max, $16.99 on 2026-04-12", "Tv")
  expect listed(tab) == [
    "Hbo Max is now max",
    "max is now Tv",
    "Tv is a one-off $17.99 on May 12, 2026",
    "Tv repeats monthly $15.99 on Jan 12, 2026",
  ]

  tab.click("Undo: Tv, $16.99 a month")
  wait(1s)
  tab.click("Mark as not recurring: Tv, $16.99 a month")
  tab.reload()
  expect totals(tab) == "$0.00 + $83.95 = $83.95"
  tab.click("Undo: Hbo Max is now max")
  expect listed(tab) == [
    "max is now Tv",
    "Hbo Max is a one-off $17.99 on May 12, 2026",
    "Tv is not recurring $16.99 on Apr 12, 2026, and 3 before it Idle. The page has no such guess now.",
  ]
}

test "a shop is renamed from the table by touch or by keyboard, and the preview is as it was" {
  set_time_limit(120s)
  tab = open_with("2026-03-01 Club $20.00")
  is_touch = each(true, false)
  if is_touch { tab.resize(390, 800) }
  for button in ["See every purchase", "Correct Club, $20.00 on 2026-03-01", "Rename"] {
    if button == "Rename" { tab.type("New name for the shop", "Pool") }
    wait(1s)
    if is_touch { tab.tap(button) } else { tab.press_in(button, "enter") }
  }

  expect tab.count(dialog_box) == 0
  expect is_touch or tab.is_focused("Correct Pool, $20.00 on 2026-03-01")
  tab.press("escape")
  expect listed(tab) == ["Club is now Pool"]
  tab.click("Edit your purchases")
  expect tab.value(css("textarea")) == "2026-03-01 Club $20.00"
  expect tab.texts(css(".paste p[role=status]"))
    == ["1 purchase for $20.00, from Mar 1, 2026 to Mar 1, 2026"]
}
