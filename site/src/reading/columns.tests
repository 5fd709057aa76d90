import ./helpers { summary }

fn reading(headings: Str, line: Str) -> Text {
  columns = parse_headings(headings) else panic("those are headings")
  summary(columns.parse_row(line)) catch reason { reason.label }
}

test "headings pick out the right cells" {
  headings = "Details,Posting Date,Balance,Description,Amount,Type"
  expect reading(headings, `DEBIT,01/03/2026,958.00,"GYM, THE",-42.00,ACH,`)
    == "2026-01-03 | GYM, THE | 4200 minus"
  expect reading("Date;Libellé;Montant", "2026-01-03;Loyer;-1 200,50")
    == "2026-01-03 | Loyer | 120050 minus"
}

test "separate columns say which way the money went" {
  headings = "Date\tPayee\tPaid out\tPaid in\tBalance"
  expect reading(headings, "2026-01-03\tGym\t42.00\t\t958.00")
    == "2026-01-03 | Gym | 4200 money_out"
  expect reading(headings, "2026-01-04\tPay\t0.00\t900.00\t1858.00")
    == "2026-01-04 | Pay | 90000 money_in"
  expect reading(headings, "2026-01-01\tOpening balance\t\t\t1000.00") == "No amount"
}

test "so does a column that says credit" {
  expect reading("Date,Description,Amount,Transaction Type", "2026-01-04,Pay,900.00,credit")
    == "2026-01-04 | Pay | 90000 money_in"
}

test "an empty cell for the shop gives way to the next best" {
  expect reading("Date,Payee,Memo,Amount", "2026-01-03,,Gym,42") == "2026-01-03 | Gym | 4200 plain"
  expect reading("Date,Payee,Memo,Amount", "2026-01-03,,,42") == "No shop"
}

test "a line that doesn't fit the headings is read by itself" {
  line = each("2026-01-03,Rent,1,200.50", "2026-01-03 Rent 1200.50", "Jan 3, 2026,Rent,1200.50")
  expect reading("Date,Shop,Amount", line) == "2026-01-03 | Rent | 120050 plain"
}

test "a purchase isn't taken for headings" {
  expect parse_headings(each("2026-01-03,Date Night,Shop,Costco,12.00", "Updated prices", ""))
    is none
}

test "a card's number isn't the amount" {
  expect reading("Date,Description,Debit Card,Amount", "2026-01-03,Gym,4417,42.00")
    == "2026-01-03 | Gym | 4200 plain"
}
