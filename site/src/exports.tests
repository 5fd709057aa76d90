// What the page makes of whole exports. Each figure was worked out by hand.
import test_tabs { BrowserTab, css }
import ./helpers {
  charges, figures, for_three_months, freeze_in, open_with, shops_in_table, totals,
}

with test_tabs

fn left_out(tab: BrowserTab) -> List<Text> {
  tab.click("Edit your purchases")
  tab.click(css("form summary"))
  lines = tab.texts(css("form li span"))
  tab.click("Close")
  lines
}

fn three_streamers(headings: Str, second_cell: Str) -> Text {
  """
    {headings}
    2026-01-05,{second_cell},Netflix,15.49
    2026-02-05,{second_cell},Spotify,13.99
    2026-03-05,{second_cell},Hulu,14.99
    """
}

test "a cost center isn't the cost" {
  tab = open_with("Date,Vendor,Cost Center,Cost\n" + for_three_months("2026-#-05,Zoom,4100,15.99"))
  expect figures(tab) == ["= 47.97", "Zoom 191.88 15.99 a month"]
}

test "Amount In is money in, and Amount Out is spending" {
  tab = open_with(
    "Date,Description,Amount In,Amount Out\n2026-01-05,Pay,2000.00,\n2026-01-06,Gym,,40.00"
  )
  expect figures(tab) == ["= 40.00"]
  expect left_out(tab) == ["Line 2: Money in"]
}

test "a merchant's city isn't the shop, but a payee's name is" {
  tab = open_with(three_streamers("Date,Merchant City,Merchant,Amount", "Boston"))
  expect figures(tab) == ["= 44.47"]
  expect shops_in_table(tab) == ["Hulu", "Spotify", "Netflix"]
  freeze_in(tab, "Date,Payee Name,Memo,Amount\n2026-01-05,Zoom,Calls,15.99")
  expect shops_in_table(tab) == ["Zoom"]
}

test "a purchase is dated by its transaction, and not by its statement" {
  rows = ["05", "12", "19", "26"].map(day => "2026-01-31,2026-01-{day},Box,10.00")
  tab = open_with("Statement Date,Transaction Date,Merchant,Amount\n" + rows.join("\n"))
  expect figures(tab) == ["= 40.00", "Box 520.00 10.00 a week"]
}

test "a conversion fee isn't a currency" {
  tab = open_with("""
    Date,Description,Amount,Currency Conversion Fee
    2026-01-05,Gym,40.00,0.00
    2026-01-06,Aldi,21.80,0.00
    2026-01-07,Hotel,108.00,3.24
    """)
  expect figures(tab) == ["= 169.80"]
}

test "the shop is under its heading, though the amount's heading isn't known" {
  tab = open_with(three_streamers("Date,Category,Shop,{each("Total", "Outlay")}", "Subscriptions"))
  expect figures(tab) == ["= 44.47"]
  expect shops_in_table(tab) == ["Hulu", "Spotify", "Netflix"]
}

test "a time zone isn't the shop" {
  tab = open_with("""
    Date,Time,TimeZone,Name,Type,Status,Currency,Gross
    01/15/2026,10:00:00,PST,Spotify,Payment,Completed,USD,-11.99
    02/15/2026,10:00:00,PST,Spotify,Payment,Completed,USD,-11.99
    03/15/2026,10:00:00,PDT,Spotify,Payment,Completed,USD,-11.99
    """)
  expect figures(tab) == ["= $35.97", "Spotify $143.88 $11.99 a month"]
}

test "an export whose amount's heading isn't known isn't read by the headings above it" {
  tab = open_with("""
    Date,Description,Debit,Credit
    2026-01-15,Aldi,4.47,
    Date,Description,Value,Balance
    2026-01-16,Gym,-40.00,100.00
    2026-01-17,Pay,2000.00,2100.00
    2026-02-16,Gym,-40.00,2060.00
    """)
  expect figures(tab) == ["= 84.47"]
  expect left_out(tab) == ["Line 5: Money in"]
}

test "with no headings, pay that's marked CR or Credit is listed as money in" {
  rows = each(
    "2026-0#-03,Gym,$42.00,DR\n2026-0#-25,Payroll,$3000.00,CR\n",
    "2026-0#-03,DEBIT,Gym,$42.00\n2026-0#-25,CREDIT,Payroll,$3000.00\n",
  )
  tab = open_with(["1", "2", "3", "4"].map(month => rows.replace("#", month)).join(""))
  expect tab.texts(charges) == ["Gym $504.00 $42.00 a month"]
  expect totals(tab) == "$168.00 + $0.00 = $168.00"
  tab.click("Edit your purchases")
  tab.click("4 lines are left out")
  expect tab.texts(css("details li span")) == [2, 4, 6, 8].map(line => "Line {line}: Money in")
}

test "a note of three lines neither loses its purchase nor makes one up" {
  headings = each("Date,Description,Amount,Notes", "")
  tab = open_with("""
    {headings}
    03/20/2026,DELTA,415.00,"DELTA AIR LINES
    Departs 04/15/2026 Flight 1482
    Seat 12A"
    oops
    """)
  expect figures(tab) == ["= 415.00"] and shops_in_table(tab) == ["Delta"]
  expect tab.texts(css(".period")) == ["Mar 20, 2026 to Mar 20, 2026"]
  expect left_out(tab) == ["Line 5: No full date"]
}

test "an export with an address of two lines in every row gives its purchases" {
  rows = for_three_months("2026-#-20,Netflix,15.49,\"121 Albright Way\nLos Gatos, CA\"")
  tab = open_with("Date,Description,Amount,Address\n{rows}")
  expect figures(tab) == ["= 46.47", "Netflix 185.88 15.49 a month"]
}

test "a quote that isn't closed swallows no other line" {
  tab = open_with("""
    Date,Description,Amount
    2026-01-06,"Aldi,4.00
    2026-01-07,Gym,40.00
    2026-01-08,"Tv",10.00
    """)
  expect figures(tab) == ["= 50.00"]
  expect left_out(tab) == ["Line 2: No full date"]
}

test "gallons aren't a price, and a hotel abroad costs what it did in dollars" {
  tab = open_with("""
    2026-01-01 Hotel EUR 100.00 $108.00
    2026-01-02 Shell 10.52 gal $38.10
    2026-01-03 Gym 42.00 $958.51
    2026-01-04 Museum EUR 12.00
    2026-01-05 Cafe $3.00
    2026-01-06 Cafe $3.00
    2026-01-07 Cafe $3.00
    """)
  expect figures(tab) == ["= $197.10"]
  expect left_out(tab) == ["Line 4: Another currency"]
  tab.click("See every purchase")
  expect tab.texts(css("tbody tr > :nth-child(4)"))
    == ["$3.00", "$3.00", "$3.00", "$42.00", "$38.10", "$108.00"]
}

test "lines in two currencies are in the first, until the second is written more" {
  tunes = """
    2026-01-05 Tunes EUR 9.99 $10.80
    2026-02-05 Tunes EUR 9.99 $10.95
    2026-03-05 Tunes EUR 9.99 $10.70
    """
  tab = open_with(tunes)
  expect figures(tab) == ["= €29.97", "Tunes €119.88 €9.99 a month"]
  freeze_in(tab, "{tunes}\n2026-03-06 Cafe $3.00")
  expect figures(tab) == ["= $35.45", "Tunes $128.40 $10.70 a month"]
}

test "a shop that's a number isn't the price, and a row that's left out has its first line" {
  tab = open_with("""
    Date;Shop;Total;Note
    2026-01-05;76;40,00;"pump
    2"
    2026-01-06;Pay;+900,00;"for
    December"
    oops
    """)
  expect figures(tab) == ["= 40.00"] and shops_in_table(tab) == ["76"]
  expect left_out(tab) == ["Line 6: No full date", "Line 4: Money in"]
  tab.click("Edit your purchases")
  expect tab.is_visible("2 lines are left out")
}
