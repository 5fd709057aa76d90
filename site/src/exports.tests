// What the page makes of whole exports. Each figure was worked out by hand.
import json
import test_tabs { BrowserTab, css, wait }
import time { Date }
import ./helpers {
  charges, counts, figures, freeze_in, headline, open_still, open_with, paste_over, shops_in_table,
}
import ./rules/helpers as dates { days_after }

with test_tabs

fn left_out(tab: BrowserTab) -> List<Text> {
  tab.click("Edit your purchases")
  tab.click(css("form summary"))
  lines = tab.texts(css("form li span"))
  tab.click("Close")
  lines
}

// This row for January to March, with the month's number in place of the #.
fn for_three_months(row: Str) -> Text {
  ["01", "02", "03"].map(month => row.replace("#", month)).join("\n")
}

fn three_streamers(headings: Str, second_cell: Str) -> Text {
  """
    {headings}
    2026-01-05,{second_cell},Netflix,15.49
    2026-02-05,{second_cell},Spotify,13.99
    2026-03-05,{second_cell},Hulu,14.99
    """
}

test "a cost center isn't the cost" {
  tab = open_with("Date,Vendor,Cost Center,Cost\n" + for_three_months("2026-#-05,Zoom,4100,15.99"))
  expect figures(tab) == ["= 47.97", "Zoom 191.88 15.99 a month"]
}

test "Amount In is money in, and Amount Out is spending" {
  tab = open_with(
    "Date,Description,Amount In,Amount Out\n2026-01-05,Pay,2000.00,\n2026-01-06,Gym,,40.00"
  )
  expect figures(tab) == ["= 40.00"]
  expect left_out(tab) == ["Line 2: Money in"]
}

test "a merchant's city isn't the shop, but a payee's name is" {
  tab = open_with(three_streamers("Date,Merchant City,Merchant,Amount", "Boston"))
  expect figures(tab) == ["= 44.47"]
  expect shops_in_table(tab) == ["Hulu", "Spotify", "Netflix"]
  freeze_in(tab, "Date,Payee Name,Memo,Amount\n2026-01-05,Zoom,Calls,15.99")
  expect shops_in_table(tab) == ["Zoom"]
}

test "a purchase is dated by its transaction, and not by its statement" {
  rows = ["05", "12", "19", "26"].map(day => "2026-01-31,2026-01-{day},Box,10.00")
  tab = open_with("Statement Date,Transaction Date,Merchant,Amount\n" + rows.join("\n"))
  expect figures(tab) == ["= 40.00", "Box 520.00 10.00 a week"]
}

test "a conversion fee isn't a currency" {
  tab = open_with("""
    Date,Description,Amount,Currency Conversion Fee
    2026-01-05,Gym,40.00,0.00
    2026-01-06,Aldi,21.80,0.00
    2026-01-07,Hotel,108.00,3.24
    """)
  expect figures(tab) == ["= 169.80"]
}

test "the shop is under its heading, though the amount's heading isn't known" {
  tab = open_with(three_streamers("Date,Category,Shop,{each("Total", "Outlay")}", "Subscriptions"))
  expect figures(tab) == ["= 44.47"]
  expect shops_in_table(tab) == ["Hulu", "Spotify", "Netflix"]
}

test "a time zone isn't the shop" {
  tab = open_with("""
    Date,Time,TimeZone,Name,Type,Status,Currency,Gross
    01/15/2026,10:00:00,PST,Spotify,Payment,Completed,USD,-11.99
    02/15/2026,10:00:00,PST,Spotify,Payment,Completed,USD,-11.99
    03/15/2026,10:00:00,PDT,Spotify,Payment,Completed,USD,-11.99
    """)
  expect figures(tab) == ["= $35.97", "Spotify $143.88 $11.99 a month"]
}

test "an export whose amount's heading isn't known isn't read by the headings above it" {
  tab = open_with("""
    Date,Description,Debit,Credit
    2026-01-15,Aldi,4.47,
    Date,Description,Value,Balance
    2026-01-16,Gym,-40.00,100.00
    2026-01-17,Pay,2000.00,2100.00
    2026-02-16,Gym,-40.00,2060.00
    """)
  expect figures(tab) == ["= 84.47"]
  expect left_out(tab) == ["Line 5: Money in"]
}

test "a note of three lines neither loses its purchase nor makes one up" {
  headings = each("Date,Description,Amount,Notes", "")
  tab = open_with("""
    {headings}
    03/20/2026,DELTA,415.00,"DELTA AIR LINES
    Departs 04/15/2026 Flight 1482
    Seat 12A"
    oops
    """)
  expect figures(tab) == ["= 415.00"] and shops_in_table(tab) == ["Delta"]
  expect tab.texts(css(".period")) == ["Mar 20, 2026 to Mar 20, 2026"]
  expect left_out(tab) == ["Line 5: No full date"]
}

test "an export with an address of two lines in every row gives its purchases" {
  rows = for_three_months("2026-#-20,Netflix,15.49,\"121 Albright Way\nLos Gatos, CA\"")
  tab = open_with("Date,Description,Amount,Address\n{rows}")
  expect figures(tab) == ["= 46.47", "Netflix 185.88 15.49 a month"]
}

test "a quote that isn't closed swallows no other line" {
  tab = open_with("""
    Date,Description,Amount
    2026-01-06,"Aldi,4.00
    2026-01-07,Gym,40.00
    2026-01-08,"Tv",10.00
    """)
  expect figures(tab) == ["= 50.00"]
  expect left_out(tab) == ["Line 2: No full date"]
}

const unheaded_bank = "2026-01-05,Gym,-40.00\n2026-01-06,Pay,2000.00"
const bank = "Date,Payee,Amount\n{unheaded_bank}"
const card = "Date,Description,Amount\n{for_three_months("2026-#-09,Tv,10.00")}"

fn open_with_minus_chosen(text: Str) -> BrowserTab {
  tab = open_still()
  tab.click("Paste your purchases")
  paste_over(tab, text)
  tab.click("Purchases are the amounts with a minus")
  tab.click("Freeze")
  expect figures(tab) == ["= 40.00"]
  tab
}

test "a choice of sign stays with its export when another is put above it" {
  tab = open_with_minus_chosen(bank)
  freeze_in(tab, "{card}\n{bank}")
  expect figures(tab) == ["= 70.00", "Tv 120.00 10.00 a month"]
  tab.reload()
  wait(100ms)
  expect figures(tab) == ["= 70.00", "Tv 120.00 10.00 a month"]
}

test "a choice of sign doesn't move to a line that's typed above its export" {
  tab = open_with_minus_chosen(bank)
  freeze_in(tab, "2026-01-02 Market 12.00\n{bank}")
  expect figures(tab) == ["= 52.00"]
}

test "a choice of sign doesn't apply to lines that have replaced its own" {
  tab = open_with_minus_chosen(each(bank, unheaded_bank))
  freeze_in(tab, "{for_three_months("2026-#-05 Gym $40.00")}\n2026-03-09 Shoes -$9.00")
  expect figures(tab) == ["= $120.00", "Gym $480.00 $40.00 a month"]
}

// Each export's guess is that its plain amounts are spent. No two sets of them have one total.
table Export | headings: Str       | plain: Int | minus: Int {
  notes      | ""                  | 1          | 100
  checking   | "Date,Payee,Amount" | 2          | 200
  wallet     | "Date,Name,Gross"   | 4          | 400
}

fn text_of(exports: [Export]) -> Text {
  exports
    .map(it => """
      {it.headings}
      2026-01-05,Cafe,{it.plain}.00
      2026-01-06,Bus,{it.plain}.00
      2026-01-07,Gym,-{it.minus}.00
      """)
    .join("\n")
}

fn total_with_minus(chosen: [Export], exports: [Export]) -> List<Text> {
  ["= {exports.sum(it => if chosen.has(it) { it.minus } else { 2 * it.plain })}.00"]
}

const arrangements: List<List<Export>> = [
  [:notes, :checking, :wallet],
  [:notes, :wallet, :checking],
  [:wallet, :checking],
  [:checking],
  [:checking, :wallet],
]

test "a choice of sign turns round just its own export, however the exports are then arranged" {
  set_time_limit(120s)
  (start, at) = each((0, 0), (0, 1), (2, 0), (2, 1))
  chosen = arrangements[start][at]
  tab = open_still()
  tab.click("Paste your purchases")
  paste_over(tab, text_of(arrangements[start]))
  tab.click(css("form label:nth-of-type({at + 1}) [type=checkbox]"))
  tab.click("Freeze")
  for exports in arrangements {
    freeze_in(tab, text_of(exports))
    expect figures(tab) == total_with_minus([chosen], exports)
  }
}

test "a choice that was saved for the first export applies to it, and stays with it" {
  set_time_limit(120s)
  saved = arrangements[each(0, 2, 4)]
  tab = open_still()
  pasted = `{"text":` + json.encode(text_of(saved)) + `,"choices":{"is_minus_spent":true}}`
  tab.store(:local, "spending", `{"pasted":` + pasted + "}")
  wait(100ms)
  expect figures(tab) == total_with_minus([saved[0]], saved)
  for exports in arrangements {
    freeze_in(tab, text_of(exports))
    expect figures(tab) == total_with_minus([saved[0]], exports)
  }
}

test "a choice for lines with no headings lasts while one is left, and then is gone for good" {
  set_time_limit(120s)
  tab = open_with_minus_chosen("My notes\n{unheaded_bank}")
  others = "My notes\n2026-02-01,Tv,10.00\n2026-02-02,Bus,2.00\n2026-02-03,Shoes,-9.00"
  freeze_in(tab, "{others}\n2026-01-05,Gym,-40.00")
  tab.reload()
  wait(100ms)
  expect figures(tab) == ["= 49.00"]
  freeze_in(tab, others)
  expect figures(tab) == ["= 12.00"]
  expect tab.stored(:local, "spending")?.contains("Gym") == false
  freeze_in(tab, unheaded_bank)
  expect figures(tab) == ["= 2,000.00"]
}

test "gallons aren't a price, and a hotel abroad costs what it did in dollars" {
  tab = open_with("""
    2026-01-01 Hotel EUR 100.00 $108.00
    2026-01-02 Shell 10.52 gal $38.10
    2026-01-03 Gym 42.00 $958.51
    2026-01-04 Museum EUR 12.00
    2026-01-05 Cafe $3.00
    2026-01-06 Cafe $3.00
    2026-01-07 Cafe $3.00
    """)
  expect figures(tab) == ["= $197.10"]
  expect left_out(tab) == ["Line 4: Another currency"]
  tab.click("See every purchase")
  expect tab.texts(css("tbody tr > :nth-child(4)"))
    == ["$3.00", "$3.00", "$3.00", "$42.00", "$38.10", "$108.00"]
}

// Apple's charges from January on. One that's due on a weekend comes on the next Monday.
fn on_working_days(price: Str, day: time.Day, months: Size) -> Text {
  List
    .filled_by(months, i => {
      due = Date.of(2026, i + 1, day) else panic("every month has that day")
      days = if due.weekday() > 5 { 8 - due.weekday() } else { 0 }
      "{days_after(due, days)} Apple ${price}\n"
    })
    .join("")
}

test "two monthly charges at one shop are two columns, though weekends shift them" {
  (first, second, price, months) =
    each((12, 17, "9.99", 12), (2, 26, "10.99", 12), (1, 15, "10.99", 4))
  tab = open_with(on_working_days("9.99", first, months) + on_working_days(price, second, months))
  dearer = if price == "9.99" { "119.88" } else { "131.88" }
  expect tab.texts(charges) == ["Apple ${dearer} ${price} a month", "Apple $119.88 $9.99 a month"]
  expect counts(tab) == "{2 * months} in columns, 0 loose, {2 * months} purchases"
}

test "two monthly charges are two columns, though each is on time after the other's last" {
  days = ["01-06", "01-30", "02-06", "02-28", "03-06", "03-30"]
  tab = open_with(days.map(day => "2026-{day} Apple $9.99").join("\n"))
  expect headline(tab) == "2 running charges cost $239.76 a year"
  expect counts(tab) == "6 in columns, 0 loose, 6 purchases"
}

// 26 boxes, this many days apart.
fn boxes(start: Date, days: Int) -> Text {
  List.filled_by(26, i => "{days_after(start, i * days)} Box $30.00\n").join("")
}

test "a weekly box keeps its column after it has gone fortnightly" {
  fortnightly = boxes(Date { year: 2025, month: 7, day: 14 }, 14)
  tab = open_with(boxes(Date { year: 2025, month: 1, day: 6 }, 7) + fortnightly)

  // Twelve of the later ones are late renewals, which leaves two gaps in three on time.
  expect figures(tab) == ["= $1,560.00", "Box Stopped $30.00 a week, until Dec 15, 2025"]
  expect counts(tab) == "38 in columns, 14 loose, 52 purchases"
  freeze_in(tab, fortnightly)
  expect figures(tab) == ["= $780.00"]
}
