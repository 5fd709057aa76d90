// A choice of sign stays with its own export, through edits, reloads and older saves.
import json
import test_tabs { BrowserTab, css, wait }
import ./helpers { figures, for_three_months, freeze_in, open_still, paste_over }

with test_tabs

const unheaded_bank = "2026-01-05,Gym,-40.00\n2026-01-06,Pay,2000.00"
const bank = "Date,Payee,Amount\n{unheaded_bank}"
const card = "Date,Description,Amount\n{for_three_months("2026-#-09,Tv,10.00")}"

fn open_with_minus_chosen(text: Str) -> BrowserTab {
  tab = open_still()
  tab.click("Paste your purchases")
  paste_over(tab, text)
  tab.click("Purchases are the amounts with a minus")
  tab.click("Freeze")
  expect figures(tab) == ["= 40.00"]
  tab
}

test "a choice of sign stays with its export when another is put above it" {
  tab = open_with_minus_chosen(bank)
  freeze_in(tab, "{card}\n{bank}")
  expect figures(tab) == ["= 70.00", "Tv 120.00 10.00 a month"]
  tab.reload()
  wait(100ms)
  expect figures(tab) == ["= 70.00", "Tv 120.00 10.00 a month"]
}

test "a choice of sign doesn't move to a line that's typed above its export" {
  tab = open_with_minus_chosen(bank)
  freeze_in(tab, "2026-01-02 Market 12.00\n{bank}")
  expect figures(tab) == ["= 52.00"]
}

test "a choice of sign doesn't apply to lines that have replaced its own" {
  tab = open_with_minus_chosen(each(bank, unheaded_bank))
  freeze_in(tab, "{for_three_months("2026-#-05 Gym $40.00")}\n2026-03-09 Shoes -$9.00")
  expect figures(tab) == ["= $120.00", "Gym $480.00 $40.00 a month"]
}

test "a choice of sign is forgotten with the purchases" {
  tab = open_with_minus_chosen(bank)
  tab.click("Forget them")
  tab.click("Forget")
  freeze_in(tab, bank)
  expect figures(tab) == ["= 2,000.00"]
}

test "a choice against the minus stays with its export too" {
  set_time_limit(120s)
  gym = "Date,Payee,Amount\n2026-01-05,Gym,40.00\n2026-01-06,Refund,-9.00\n2026-01-07,Refund,-1.00"
  tab = open_still()
  tab.click("Paste your purchases")
  paste_over(tab, gym)
  expect tab.has_text(css("form [role=status]"), "2 purchases for 10.00")
  tab.click("Purchases are the amounts with a minus")
  tab.click("Freeze")
  expect figures(tab) == ["= 40.00"]
  freeze_in(tab, "Date,Description,Amount\n2026-01-02,Tv,-10.00\n{gym}")
  expect figures(tab) == ["= 50.00"]
  tab.reload()
  wait(100ms)
  expect figures(tab) == ["= 50.00"]
}

// Each export's guess is that its plain amounts are spent. No two sets of them have one total.
table Export | headings: Str       | plain: Int | minus: Int {
  notes      | ""                  | 1          | 100
  checking   | "Date,Payee,Amount" | 2          | 200
  wallet     | "Date,Name,Gross"   | 4          | 400
}

fn text_of(exports: [Export]) -> Text {
  exports
    .map(it => """
      {it.headings}
      2026-01-05,Cafe,{it.plain}.00
      2026-01-06,Bus,{it.plain}.00
      2026-01-07,Gym,-{it.minus}.00
      """)
    .join("\n")
}

fn total_with_minus(chosen: [Export], exports: [Export]) -> List<Text> {
  ["= {exports.sum(it => if chosen.has(it) { it.minus } else { 2 * it.plain })}.00"]
}

const arrangements: List<List<Export>> = [
  [:notes, :checking, :wallet],
  [:notes, :wallet, :checking],
  [:wallet, :checking],
  [:checking],
  [:checking, :wallet],
]

test "a choice of sign turns round just its own export, however the exports are then arranged" {
  set_time_limit(120s)
  (start, at) = each((0, 0), (0, 1), (2, 0), (2, 1))
  chosen = arrangements[start][at]
  tab = open_still()
  tab.click("Paste your purchases")
  paste_over(tab, text_of(arrangements[start]))
  tab.click(css("form label:nth-of-type({at + 1}) [type=checkbox]"))
  tab.click("Freeze")
  for exports in arrangements {
    freeze_in(tab, text_of(exports))
    expect figures(tab) == total_with_minus([chosen], exports)
  }
}

test "a choice that was saved for the first export applies to it, and stays with it" {
  set_time_limit(120s)
  saved = arrangements[each(0, 2, 4)]
  tab = open_still()
  pasted = `{"text":` + json.encode(text_of(saved)) + `,"choices":{"is_minus_spent":true}}`
  tab.store(:local, "spending", `{"pasted":` + pasted + "}")
  wait(100ms)
  expect figures(tab) == total_with_minus([saved[0]], saved)
  for exports in arrangements {
    freeze_in(tab, text_of(exports))
    expect figures(tab) == total_with_minus([saved[0]], exports)
  }
}

test "a choice for lines with no headings lasts while one is left, and then is gone for good" {
  set_time_limit(120s)
  tab = open_with_minus_chosen("My notes\n{unheaded_bank}")
  others = "My notes\n2026-02-01,Tv,10.00\n2026-02-02,Bus,2.00\n2026-02-03,Shoes,-9.00"
  freeze_in(tab, "{others}\n2026-01-05,Gym,-40.00")
  tab.reload()
  wait(100ms)
  expect figures(tab) == ["= 49.00"]
  freeze_in(tab, others)
  expect figures(tab) == ["= 12.00"]
  expect tab.stored(:local, "spending")?.contains("Gym") == false
  freeze_in(tab, unheaded_bank)
  expect figures(tab) == ["= 2,000.00"]
}

// The space keeps this byte-order mark in the headings, where it can't be seen.
const january = " \u{feff}{bank}"
const february = "Date,Payee,Amount\n2026-02-05,Gym,-40.00\n2026-02-06,Pay,2000.00"

// Returns the preview's count and total, and leaves the dialog open.
fn preview_of(tab: BrowserTab, text: Str) -> Text {
  tab.click("Edit your purchases")
  paste_over(tab, text)
  tab.texts(css("form [role=status]")).join("").cut_text(", from").0
}

fn figures_after_reload(tab: BrowserTab) -> List<Text> {
  tab.reload()
  wait(100ms)
  figures(tab)
}

fn warnings_on_editing(tab: BrowserTab) -> List<Text> {
  tab.click("Edit your purchases")
  tab.texts(css("form .alert"))
}

test "a choice for headings with a stray mark applies to the same headings without it" {
  tab = open_with_minus_chosen(january)
  expect preview_of(tab, "{january}\n{february}") == "2 purchases for 80.00"
  tab.click("Freeze")
  expect figures(tab) == ["= 80.00"]
  expect figures_after_reload(tab) == ["= 80.00"]
}

test "the preview and the lake agree once the headings with a stray mark are replaced" {
  tab = open_with_minus_chosen(january)
  expect preview_of(tab, february) == "1 purchase for 40.00"
  tab.click("Freeze")
  expect figures(tab) == ["= 40.00"]
  expect warnings_on_editing(tab) == []
}

test "removing headings with a stray mark isn't taken for another tab's change" {
  tab = open_with_minus_chosen(january)
  freeze_in(tab, "Date,Name,Amount\n2026-01-02,Tv,10.00")
  expect figures(tab) == ["= 10.00"]
  expect warnings_on_editing(tab) == []
}

test "a choice for headings with a stray mark leaves other headings alone" {
  tab = open_with_minus_chosen(january)
  rows = "2026-02-05,Tv,10.00\n2026-02-06,Bus,2.00\n2026-02-07,Refund,-9.00"
  freeze_in(tab, "{january}\nDate,Name,Amount\n{rows}")
  expect figures(tab) == ["= 52.00"]
}

test "the same headings without the stray mark can have a choice of their own" {
  tab = open_with_minus_chosen(january)
  _ = preview_of(tab, "{january}\n{february}")
  tab.click(css("form label:nth-of-type(2) [type=checkbox]"))
  tab.click("Freeze")
  expect figures(tab) == ["= 2,040.00"]
  expect figures_after_reload(tab) == ["= 2,040.00"]
}

test "a file that has its byte-order mark twice has a stray one" {
  set_time_limit(120s)
  cafe = "2026-01-01 Cafe 3.00"
  text = "{cafe}\n\u{feff}\u{feff}{bank}"
  tab = open_still()
  tab.click("Paste your purchases")
  paste_over(tab, text)
  tab.click(css("form label:nth-of-type(2) [type=checkbox]"))
  tab.click("Freeze")
  expect figures(tab) == ["= 43.00"]
  freeze_in(tab, "{text}\n{february}")
  expect figures(tab) == ["= 83.00"]
  freeze_in(tab, cafe)
  expect figures(tab) == ["= 3.00"]
  expect warnings_on_editing(tab) == []
}

test "a saved choice for headings with a stray mark applies with and without it" {
  text = `" \ufeffDate,Payee,Amount\n2026-01-05,Gym,-40.00\n2026-01-06,Pay,2000.00\n`
    + `Date,Payee,Amount\n2026-02-05,Gym,-40.00\n2026-02-06,Pay,2000.00"`
  choices = `{"is_minus_spent_under":{"\ufeffDate,Payee,Amount":true},"unheaded_lines":[]}`
  rest = `"melted":[],"corrections":[],"renames":[]`
  tab = open_still()
  pasted = `{"text":` + text + `,"choices":` + choices + "}"
  tab.store(:local, "spending", `{"pasted":` + pasted + "," + rest + "}")
  wait(100ms)
  expect figures(tab) == ["= 80.00"]
}
