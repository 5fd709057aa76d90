import ./helpers { summary }

fn reading(headings: Str, line: Str) -> Text {
  known = parse_headings(headings) else panic("those are headings")
  summary(known.parse_row(line)) catch reason { reason.label }
}

test "headings pick out the right cells" {
  headings = "Details,Posting Date,Balance,Description,Amount,Type"
  expect reading(headings, `DEBIT,01/03/2026,958.00,"GYM, THE",-42.00,ACH,`)
    == "2026-01-03 | GYM, THE | 4200 minus"
  expect reading("Date;Libellé;Montant", "2026-01-03;Loyer;-1 200,50")
    == "2026-01-03 | Loyer | 120050 minus"
}

test "separate columns say which way the money went" {
  headings = "Date\tPayee\tPaid out\tPaid in\tBalance"
  expect reading(headings, "2026-01-03\tGym\t42.00\t\t958.00")
    == "2026-01-03 | Gym | 4200 money_out"
  expect reading(headings, "2026-01-04\tPay\t0.00\t900.00\t1858.00")
    == "2026-01-04 | Pay | 90000 money_in"
  expect reading(headings, "2026-01-01\tOpening balance\t\t\t1000.00") == "No amount"
}

test "so does a column that says credit" {
  expect reading("Date,Description,Amount,Transaction Type", "2026-01-04,Pay,900.00,credit")
    == "2026-01-04 | Pay | 90000 money_in"
}

test "an empty cell for the shop gives way to the next best" {
  expect reading("Date,Payee,Memo,Amount", "2026-01-03,,Gym,42") == "2026-01-03 | Gym | 4200 plain"
  expect reading("Date,Payee,Memo,Amount", "2026-01-03,,,42") == "No shop"
}

test "a line that doesn't fit the headings is read by itself" {
  line = each("2026-01-03,Rent,1,200.50", "2026-01-03 Rent 1200.50", "Jan 3, 2026,Rent,1200.50")
  expect reading("Date,Shop,Amount", line) == "2026-01-03 | Rent | 120050 plain"
}

test "a purchase isn't taken for headings" {
  expect parse_headings(each("2026-01-03,Date Night,Shop,Costco,12.00", "Updated prices", ""))
    is none
}

test "a card's number isn't the amount" {
  expect reading("Date,Description,Debit Card,Amount", "2026-01-03,Gym,4417,42.00")
    == "2026-01-03 | Gym | 4200 plain"
}

test "a row of headings needs three of them, with a date and a shop" {
  expect parse_headings(each("Date,Shop,Total", "Description 1|Posting Date|CAD$")) is not none
  expect parse_headings(
    each("Date,Shop", "Date,Shop,", "Date,Item,Total", "When,Shop,Total", "Shop dates, times, fees")
  ) is none
}

test "a line that has a date or a price doesn't become headings by the words in it" {
  line = each(
    "Jan 3, 2026,Date Night,Shop Rite,12",
    "Jan 3,Date Night,Shop Rite,12.00",
    "Name: Ann Lee, Statement date: 01/31/2026, Page one",
  )
  expect parse_headings(line) is none
}

test "with no heading for the amount, the price is found as with no headings" {
  expect reading("Date,Shop,Total,Notes", "2026-01-03,Rent,$1,200.50")
    == "2026-01-03 | Rent | 120050 plain"
  expect reading("Date,Shop,Total", "2026-01-03,76,120.00") == "2026-01-03 | 76 | 12000 plain"
  expect reading("Date,Shop,Total", each("2026-01-03,Gym,", "2026-01-03,76,")) == "No amount"
}

test "a cell that's passed over for the price still keeps its neighbors apart" {
  headings = "Date,Shop,Total,Paid with,Notes"
  expect reading(headings, "2026-01-03,Gym,42.00,Credit,CR") == "2026-01-03 | Gym | 4200 plain"
  expect reading(headings, "2026-01-03,Gym,$42,500,100") == "2026-01-03 | Gym | 4200 plain"
}
