import test_tabs { BrowserTab, css, role, wait }
import ../helpers {
  charges, columns, counts, freeze_in, has_frozen_bubble, headline, hundred_days, listed,
  melted_columns, monthly, on_working_days, only_column_x, open_still, open_with, rename_to,
  saving_card, shops_in_table, total_saving, totals,
}

with test_tabs

const bank_line = "PURCHASE AUTHORIZED ON NETFLIX.COM CA CARD 4821"
const netflix = monthly(bank_line, 9, "15.49 15.49 15.49")
const fit_club_then_ironworks = """
  2026-01-31 Fit Club $40.00
  2026-02-28 Fit Club $40.00
  2026-03-31 Fit Club $40.00
  2026-04-30 Ironworks $44.00
  2026-05-31 Ironworks $44.00
  2026-06-30 Ironworks $44.00
  """

const rename_button = css(".saving button", text: "Rename")

fn melt_and_rename(tab: BrowserTab, column: Str, name: Str) {
  tab.click(css(".column", text: column))
  tab.click(rename_button)
  rename_to(tab, name)
}

test "a column that's renamed stays melted, and later purchases take its name in every tab" {
  set_time_limit(120s)
  tab = open_with(netflix)
  melt_and_rename(tab, "Authorized On Netflix Ca Card", " Netflix ")
  expect tab.texts(melted_columns) == ["Netflix"]
  expect tab.texts(saving_card) == ["A year without Netflix would save $185.88"]
  expect tab.texts(charges) == ["Netflix $185.88 $15.49 a month"]
  expect shops_in_table(tab) == ["Netflix", "Netflix", "Netflix"]
  expect listed(tab) == ["Authorized On Netflix Ca Card is now Netflix"]
  tab.click("Edit your purchases")
  expect tab.value(css("textarea")) == netflix
  tab.click("Close")

  freeze_in(tab, "{netflix}2026-04-09 {bank_line} $15.49")
  tab.reload()
  wait(100ms)
  for shown in [tab, open_still()] {
    expect shown.texts(columns) == ["Netflix"] and shown.is_visible("4 in columns")
    expect totals(shown) == "$61.96 + $0.00 = $61.96"
  }
}

test "a stopped column and a running one become one, and the card stays with it" {
  set_time_limit(120s)
  (from, to) = each(("Fit Club", "Ironworks"), ("Ironworks", "Fit Club"))
  tab = open_with(fit_club_then_ironworks)
  apart: List<Text> = [
    "Ironworks $528.00 $44.00 a month",
    "Fit Club Stopped $40.00 a month, until Mar 31, 2026",
  ]
  expect tab.texts(charges) == apart
  melt_and_rename(tab, from, to)
  expect headline(tab) == "1 running charge costs $528.00 a year"
    and tab.texts(melted_columns) == [to]
  expect tab.has_text(css(".saving p"), "you've paid 6 times, $252.00 in all.")
  tab.click("Undo: {from} is now {to}")
  expect tab.texts(charges) == apart and tab.texts(melted_columns) == [from] and listed(tab) == []
}

test "two subscriptions at shops that are joined are still two columns" {
  tab = open_with(
    monthly("APPLE.COM/BILL", 3, "2.99 2.99 2.99") + monthly("ITUNES", 20, "10.99 10.99 10.99")
  )
  melt_and_rename(tab, "Itunes", "Apple")
  expect tab.texts(charges) == ["Apple $131.88 $10.99 a month", "Apple $35.88 $2.99 a month"]
  expect tab.texts(total_saving) == ["Melting 1 saves $131.88 a year"]
}

test "two charges at one price that weekends shift are still two columns once they're joined" {
  set_time_limit(120s)
  tab = open_with(on_working_days("Apple", 12, "9.99") + on_working_days("Itunes", 17, "9.99"))
  melt_and_rename(tab, "Itunes", "Apple")
  expect tab.texts(charges) == List<Text>.filled(2, "Apple $119.88 $9.99 a month")
  expect counts(tab) == "24 in columns, 0 loose, 24 purchases"
  expect tab.has_text(css(".saving p"), "you've paid 12 times")
}

test "a name needs 1 to 40 characters, fits a phone, and is forgotten with the purchases" {
  set_time_limit(120s)
  tab = open_with(netflix)
  tab.resize(390, 800)
  tab.click(columns)
  tab.click(rename_button)
  for (name, fault) in [("   ", "empty"), ("W".repeat(41), "too long")] {
    rename_to(tab, name)
    expect tab.texts(role(:alert)) == ["That name is {fault}. A name needs 1 to 40 characters."]
    expect listed(tab) == []
  }

  longest = "W".repeat(40)
  rename_to(tab, longest)
  expect tab.texts(charges) == ["{longest} $185.88 $15.49 a month"]
  (name, amount) = (tab.bounding_box(css(".name")), tab.bounding_box(css(".yearly")))
  expect name.x + name.width <= amount.x and amount.x + amount.width <= 390.0
  expect tab.bounding_box(css("aside .correct")).y >= name.y + name.height
  expect not tab.overflows_horizontally(css("html"))
    and not tab.overflows_horizontally(css("aside"))

  expect tab.stored(:local, "spending")?.contains(longest) == true
  tab.click("Forget them")
  tab.click("Forget")
  for key in ["spending", "spending.unread", "spending.replaced"] {
    expect tab.stored(:local, key) is none
  }
}

test "the spaces inside a name show as they were typed" {
  set_time_limit(120s)
  tab = open_with(monthly("Gym", 5, "40 40 40"))
  melt_and_rename(tab, "Gym", "A B")
  places = [css(".column span"), css(".name")]
  widths = places.map(it => tab.bounding_box(it).width)
  tab.click(rename_button)
  rename_to(tab, "A     B")
  for i, place in places { expect tab.bounding_box(place).width > widths[i] + 5.0 }
}

test "a rename in the sample outlasts a reload, but not the person's own purchases" {
  set_time_limit(120s)
  tab = open_still()
  melt_and_rename(tab, "Flixly", "Films")
  tab.reload()
  expect listed(tab) == ["Flixly is now Films"]
  freeze_in(tab, monthly("Flixly", 5, "9 9 9"))
  expect listed(tab) == [] and tab.texts(columns) == ["Flixly"]
}

test "a rename that's made twice is listed twice, and Undo takes away just one" {
  set_time_limit(120s)
  tab = open_with(monthly("Gym", 5, "40 40 40"))
  tab.click(columns)
  for name in ["Pool", "Gym", "Pool"] {
    tab.click(rename_button)
    rename_to(tab, name)
  }

  expect listed(tab) == ["Gym is now Pool", "Pool is now Gym", "Gym is now Pool"]
  tab.click(css(".corrections li:last-child button"))
  expect listed(tab) == ["Gym is now Pool", "Pool is now Gym"]
    and tab.texts(melted_columns) == ["Gym"]
}

test "a column is renamed from its card by touch or by keyboard" {
  set_time_limit(120s)
  tab = open_with(fit_club_then_ironworks)
  name = each("Iron", "Fit Club")
  if each(true, false) {
    tab.resize(390, 800)
    tab.tap("Melt Ironworks, $44.00 a month")
    wait(1s)
    tab.tap(rename_button)
    tab.type("New name for the shop", name)
    wait(1s)
    tab.tap(css("dialog button", text: "Rename"))
  } else {
    tab.press_in("Melt Ironworks, $44.00 a month", "enter")
    tab.press_in(rename_button, "enter")
    expect tab.is_focused("New name for the shop") and tab.value(css("input")) == "Ironworks"
    rename_to(tab, name)
    expect tab.count(css(".dock:focus-within")) == 1
  }

  expect tab.texts(saving_card) == ["A year without {name} would save $528.00"]
  expect tab.count(css("dialog")) == 0
}

test "two tabs keep each other's renames, and a dialog closes if its shop may have gone" {
  set_time_limit(120s)
  (first, second) = (open_with(fit_club_then_ironworks), open_still())
  melt_and_rename(first, "Fit Club", "Old gym")
  first.click(rename_button)
  expect first.count(css("dialog")) == 1
  melt_and_rename(second, "Ironworks", "New gym")
  expect first.count(css("dialog")) == 0
  expect listed(first) == ["Fit Club is now Old gym", "Ironworks is now New gym"]
  second.click("Undo: Fit Club is now Old gym")
  expect first.texts(columns) == ["New gym", "Fit Club"]
}

test "a rename doesn't freeze the lake afresh, so a melted column's bubbles stay gone" {
  set_time_limit(120s)
  tab = open_with(hundred_days)
  tab.click(columns)
  tab.set_reduced_motion(false)
  tab.set_frame_rate(10)
  wait(3s)
  tab.click(rename_button)
  rename_to(tab, "Pool")
  for _ in 0..16 {
    wait(200ms)
    expect tab.count(css(".forming")) == 0 and not has_frozen_bubble(tab, only_column_x(tab), 336.0)
  }
}
