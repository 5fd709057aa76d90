import test_tabs { BrowserTab, css, role }
import ../helpers { columns, freeze_in, hundred_days, open_still, open_with, paste_over, spring }

with test_tabs

const field = css("textarea")
const summary = css("form [role=status]")

fn start_pasting(text: Str) -> BrowserTab {
  tab = open_still()
  tab.click("Paste your purchases")
  paste_over(tab, text)
  tab
}

test "pasted purchases take the sample's place" {
  tab = start_pasting(spring)
  expect tab.texts(summary) == ["19 purchases for $595.04, from Feb 29, 2024 to Apr 30, 2026"]
  tab.double_click("Freeze")
  expect tab.count(field) == 0
  expect tab.texts(columns) == ["Box", "Gym", "Tv", "Club", "Paper"]
}

test "a third appearance, added later, makes a column" {
  tab = open_with(spring)
  tab.click("Edit your purchases")
  expect tab.value(field) == spring
  paste_over(tab, "{spring}\n2025-12-10 Shoes 80.01")
  tab.click("Freeze")
  expect tab.texts(columns) == ["Box", "Gym", "Tv", "Club", "Shoes", "Paper"]
}

test "text with no purchases can't be frozen, and each line says why" {
  tab = start_pasting("Date,Shop,Amount\n2026-01-03,Pay,+900\n\nJan 3 Gym 42")
  expect tab.is_disabled("Freeze")
  tab.click("2 lines are left out")
  expect tab.texts(css("details li"))
    == ["Line 4: No full date Jan 3 Gym 42", "Line 2: Money in 2026-01-03,Pay,+900"]
}

test "closing the dialog keeps what was typed, and leaves the lake alone" {
  tab = start_pasting("2026-01-03 Gym 4")
  if each(true, false) { tab.press("escape") } else { tab.click("Close") }
  expect tab.count(columns) == 9
  tab.click("Paste your purchases")
  expect tab.value(field) == "2026-01-03 Gym 4"
}

test "what's typed isn't lost when another tab freezes its purchases" {
  tab = start_pasting("2026-01-03 Gym 4")
  expect tab.count(css("form .alert")) == 0
  freeze_in(open_still(), spring)
  expect tab.value(field) == "2026-01-03 Gym 4"
  expect tab.has_text(css("form .alert"), "Another tab has changed your purchases.")

  if each(true, false) {
    tab.click("Discard my edits")
    expect tab.value(field) == spring
  } else {
    tab.click("Freeze")
    tab.click("Edit your purchases")
    expect tab.value(field) == "2026-01-03 Gym 4"
  }

  expect tab.count(css("form .alert")) == 0
}

test "a draft follows another tab just when it hasn't been edited, or all is to be forgotten" {
  set_time_limit(120s)
  (is_edited, is_open, forgets) = (each(true, false), each(true, false), each(false, true))
  (tab, other) = (open_with(spring), open_still())
  typed = "{spring}\n2026-05-01 Cafe 4"
  tab.click("Edit your purchases")
  if is_edited { paste_over(tab, typed) }
  if not is_open { tab.click("Close") }

  other.click("Melt Gym, $42.00 a month")
  freeze_in(other, hundred_days)
  if forgets {
    other.click("Forget them")
    other.click("Forget")
  }

  if not is_open { tab.click(css(".shore .primary")) }
  expect tab.value(field) == if forgets { "" } else if is_edited { typed } else { hundred_days }
}

test "a person can overrule the guesses, but only while there's doubt" {
  tab = start_pasting("03/04/2026 Gym 42\n03/04/2026 Cafe 4\n05/04/2026 Shoes -80")
  expect tab.texts(summary) == ["2 purchases for 46.00, from Mar 4, 2026 to Mar 4, 2026"]
  tab.click("The day comes first, so 03/04 is 3 April")
  tab.click("Purchases are the amounts with a minus")
  expect tab.texts(summary) == ["1 purchase for 80.00, from Apr 5, 2026 to Apr 5, 2026"]

  paste_over(tab, "03/04/2026 Gym 42\n03/31/2026 Cafe 4")
  expect tab.count(role(:checkbox)) == 0
  expect tab.texts(summary) == ["2 purchases for 46.00, from Mar 4, 2026 to Mar 31, 2026"]
}

test "the guess at each bank's sign can be overruled by itself, and the choice is kept" {
  tab = start_pasting("""
    2026-01-03 Gym -42
    Date,Payee,Amount
    2026-01-04,Interest,1
    2026-02-04,Interest,2
    2026-02-05,Fee,-7
    """)
  expect tab.texts(summary) == ["3 purchases for 45.00, from Jan 3, 2026 to Feb 4, 2026"]
  expect tab.is_checked("Purchases are the amounts with a minus, before any headings")
  tab.click("Purchases are the amounts with a minus, under “Date, Payee, Amount”")
  tab.click("Freeze")
  tab.reload()
  tab.click("Edit your purchases")
  expect tab.texts(summary) == ["2 purchases for 49.00, from Jan 3, 2026 to Feb 5, 2026"]
}

test "files are added to what's there, but not twice" {
  tab = start_pasting("2026-01-03 Gym 42")
  tab.add_file("a.csv", "text/csv", "2026-01-04,Cafe,4\r\n".bytes)
  tab.add_file("b.csv", "text/csv", "2026-01-05,Shoes,80".bytes)
  tab.drop_files(field, ["a.csv", "b.csv"])
  tab.drop_files(field, ["a.csv"])
  expect tab.value(field) == "2026-01-03 Gym 42\n2026-01-04,Cafe,4\n2026-01-05,Shoes,80"
  expect tab.is_visible("a.csv has nothing that isn't here already.")
}

test "each of a file's purchases is added once, however its lines end and whatever they resemble" {
  set_time_limit(120s)
  ending = each("\n", "\r\n", "\r")
  (there, total) = each(
    ("1/3/2026,Tv,10\n1/4/2026,Bus,2", "58.00"),
    ("1/3/2026,Gym,42\n1/4/2026,Cafe,45", "133.00"),
    ("11/3/2026,Gym,42\n1/4/2026,Cafe,4", "92.00"),
  )
  tab = start_pasting(there)
  tab.add_file("a.csv", "text/csv", "1/3/2026,Gym,42{ending}1/4/2026,Cafe,4{ending}".bytes)
  tab.drop_files(field, ["a.csv", "a.csv"])
  expect tab.texts(summary).map(it => "{it.cut(',').0}") == ["4 purchases for {total}"]
}

test "a file that isn't text is refused, with advice" {
  tab = start_pasting("")
  tab.add_file("bank.pdf", "application/pdf", [0xff, 0xfe, 0x80])
  tab.drop_files(field, ["bank.pdf"])
  expect tab.is_visible(
    "bank.pdf isn't plain UTF-8 text. Try opening it, and pasting its lines here."
  )
  expect tab.value(field) == ""
}
