import random
import time { Date }

fn purchases(statement: Statement) -> List<Text> {
  statement.purchases.map(it => "{it.line}: {it.date} {it.shop.name} {it.cents}")
}

fn left_out(statement: Statement) -> List<Text> {
  statement.left_out.map(it => "{it.line}: {it.reason.label}")
}

// This is as if the preview's first box were ticked.
fn minus_chosen_for(text: Str) -> Choices {
  var choices = Choices {}
  choices.choose_sign(read_statement(text).survey.exports[0].id, true)
  choices
}

test "a bank's export gives its purchases, and a reason for each other line" {
  statement = read_statement("""
    \u{feff}Account ending 4417

    Date,Description,Amount,Currency\r
    01/31/2026,NETFLIX.COM 866-579,-15.49,USD\r
    02/01/2026,PAYROLL,2100.00,USD
    02/02/2026,CARD CHECK,0.00,USD
    02/03/2026,LE CAFE,-4.50,EUR
    02/04/2026,SQ *BLUE CUP,-4.75,USD
    """)
  expect purchases(statement) == ["4: 2026-01-31 Netflix 1549", "8: 2026-02-04 Blue Cup 475"]
  expect left_out(statement)
    == ["1: No full date", "3: Headings", "5: Money in", "6: No amount", "7: Another currency"]
  expect statement.currency == "$"
}

test "one telling date settles the order of all of them" {
  statement = read_statement("03/04/2026 Gym 42\n13/04/2026 Gym 42", prefers_month_first: true)
  expect purchases(statement) == ["1: 2026-04-03 Gym 4200", "2: 2026-04-13 Gym 4200"]
  expect not statement.survey.has_unclear_dates
}

test "with no telling date, the reader's custom decides until they choose" {
  text = "03/04/2026 Gym 42"
  expect read_statement(text).survey.has_unclear_dates
  expect purchases(read_statement(text, true)) == ["1: 2026-03-04 Gym 4200"]
  expect purchases(read_statement(text, false)) == ["1: 2026-04-03 Gym 4200"]
  expect purchases(read_statement(text, true, Choices { is_month_first: false }))
    == ["1: 2026-04-03 Gym 4200"]
}

test "the commoner sign is spending, unless the person says otherwise" {
  text = "2026-01-03 Gym 42\n2026-01-04 Cafe 4\n2026-01-05 Shoes -80"
  expect read_statement(text).survey.has_mixed_signs
  expect left_out(read_statement(text)) == ["3: Money in"]
  expect purchases(read_statement(text, choices: minus_chosen_for(text)))
    == ["3: 2026-01-05 Shoes 8000"]
}

test "a date from a web page may have no-break spaces" {
  expect purchases(read_statement("Jan\u{a0}3,\u{a0}2026\tGym\t42")) == ["1: 2026-01-03 Gym 4200"]
}

test "a second export brings its own headings" {
  statement = read_statement(
    "Date,Shop,Amount\n2026-01-03,Gym,42\nBalance;Date;Debit;Payee\n958;2026-01-04;4;Cafe"
  )
  expect purchases(statement) == ["2: 2026-01-03 Gym 4200", "4: 2026-01-04 Cafe 400"]
}

table Scrap | text: Str {
  date      | "2026-01-03"
  us_date   | "1/13/26"
  uk_date   | "13/1/26"
  shop      | "Café"
  price     | "4.50"
  refund    | "-€9"
  zero      | "0"
  headings  | "\nDate,Shop,Amount\n"
  purchase  | "\n2026-01-03,Gym,42"
  comma     | ","
  space     | " "
  quote     | "\""
  new_line  | "\n"
}

test "every line that isn't blank is in a row that's a purchase or is listed, and never both" (
  scraps: List<Scrap>,
) {
  text = scraps.map(scrap => scrap.text).join("")
  statement = read_statement(text)
  lines = text.lines()
  rows = rows_of(text)
  expected = List
    .filled_by(lines.size, i => i + 1)
    .filter(
      number => not lines[number - 1].is_blank()
        and not rows.any(it => it.first < number <= it.last)
    )
  expect (statement.purchases.map(it => it.line) + statement.left_out.map(it => it.line)).sorted()
    == expected
}

// How a bank writes an export. The rows have blanks such as <date>, which `row` fills in.
data Format { headings: Text = "", purchase: Text, other: Text = "" }

const shop_names: List<Text> = ["Gym", "Blue Cup", "Corner Market"]

fn row(pattern: Str, date: Date, shop: Str, cents: Int) -> Text {
  price = "{cents / 100}.{(cents % 100).zero_pad(2)}"
  weekday =
    "Monday Tuesday Wednesday Thursday Friday Saturday Sunday".words().list()[date.weekday() - 1]
  pattern
    .replace("<date>", "{date}")
    .replace("<day>", "{date.day}")
    .replace("<month>", "{date.month}")
    .replace("<weekday>", weekday)
    .replace("<wkd>", weekday.first_bytes(3))
    .replace("<shop>", shop)
    .replace("<short>", price.without_trailing_zeros())
    .replace("<price>", price)
}

// Writes drawn purchases in each format, with a few rows that aren't, and expects just those back.
fn expect_read_back(formats: [Format], seed: u32) {
  var rng = random.new(seed), lines = List<Text>(), expected = List<Text>()
  for format in formats {
    lines.push(format.headings)
    for i in 0..4 + rng.below(12) {
      // The first row's day can't be taken for a month.
      day = if i == 0 { 13 + rng.below(16) } else { 1 + rng.below(28) }
      date = Date.of(2026, 1 + rng.below(12), day) else panic("every month has that day")
      shop = shop_names[rng.below(shop_names.size)]
      cents = (1 + rng.below([30, 999][rng.below(2)])) * [1, 10, 100][rng.below(3)]
      is_purchase = i % 4 != 3
      lines.push(row(if is_purchase { format.purchase } else { format.other }, date, shop, cents))
      if is_purchase { expected.push("{lines.size}: {date} {shop} {cents}") }
    }
  }

  expect purchases(read_statement(lines.join("\n"))) == expected
}

test "a column of something else makes no difference, though its heading is similar" (seed: u32) {
  for heading in [
    "Debit Card", "Credit Card No.", "Store Number", "Store #", "Payee ID", "Vendor Code",
    "Amount Type", "Amount Currency", "Last Updated",
  ] {
    for cell in ["4417", "2020-01-01"] {
      headings = "{heading},Date,Description,Amount"
      expect_read_back([Format { headings, purchase: "{cell},<date>,<shop>,<price>" }], seed)
    }
  }
}

// Some columns of an export, as (heading, cell in a purchase, cell in a row of pay).
fn format_of(columns: [(Text, Text, Text)]) -> Format {
  Format {
    headings: columns.map(it => "{it.0}").join(","),
    purchase: columns.map(it => "{it.1}").join(","),
    other: columns.map(it => "{it.2}").join(","),
  }
}

test "beside a known heading, one that only begins with it makes no difference" (seed: u32) {
  var rng = random.new(seed)
  shop = [
    "Merchant Name", "Payee", "Shop", "Store", "Vendor", "Description", "Merchant", "Name", "Memo",
  ][rng.below(9)]
  var columns: List<(Text, Text, Text)> = [
    (["Date", "Transaction Date"][rng.below(2)], "<date>", "<date>"),
    (shop, "<shop>", "Pay"),
  ]

  if rng.below(2) == 0 {
    columns.push((["Amount", "Price", "Cost"][rng.below(3)], "<price>", "<price>"))
    columns.push(("Type", "Debit", "Credit"))
  } else {
    (spent, received) =
      [("Debit", "Credit"), ("Money Out", "Money In"), ("Amount Out", "Amount In")][rng.below(3)]
    columns.extend([(spent, "<price>", ""), (received, "", "<price>")])
  }

  for (heading, _, _) in copy columns {
    ending = [" Center", " City", " Name Local", " Posted", "s Note", " (old)"][rng.below(6)]
    cell = ["4100", "7.25", "Boston", "2020-01-01"][rng.below(4)]
    columns.push(("{heading}{ending}", cell, cell))
  }

  columns.push((["Statement Date", "Posting Date"][rng.below(2)], "2020-01-01", "2020-01-01"))
  rng.shuffle(edit columns)
  expect_read_back([format_of(columns)], seed)
}

test "a heading that only begins like Amount In or Amount Out doesn't turn a purchase round" {
  (headings, cells) = each(
    ("Amount in EUR", "<price>"),
    ("Amount in (EUR)", "<price>"),
    ("Amount INR", "<price>"),
    ("Amount incl. VAT", "<price>"),
    ("Amount in USD,Amount", "7.25,<price>"),
    ("Amount Outstanding,Amount", "7.25,<price>"),
    ("Amount In (EUR),Amount Out (EUR)", ",<price>"),
    ("Amount In GBP,Amount Out GBP", ",<price>"),
  )
  format = Format { headings: "Date,Shop,{headings}", purchase: "<date>,<shop>,{cells}" }
  expect_read_back([format], 1)
}

test "a number is never a currency" {
  heading = each("Currency", "Currency Conversion Fee", "Currency Rate")
  number = each("0.00", "3.24", "-3.24", "$3.24", "1.0834", "3%", "840")
  statement = read_statement("Date,Shop,Amount (EUR),{heading}\n2026-01-03,Gym,42,{number}")
  expect (purchases(statement), statement.currency) == (["2: 2026-01-03 Gym 4200"], "€")
}

test "a currency's code is the currency" {
  text = "Date,Shop,Amount,Currency Code\n2026-01-03,Gym,42,EUR"
  expect read_statement(text).currency == "€"
}

test "pay that's marked CR isn't a purchase" {
  text = "Date,Description,Amount,Debit/Credit\n2026-01-03,Gym,42,DR\n2026-01-04,Pay,2000,CR"
  expect purchases(read_statement(text)) == ["2: 2026-01-03 Gym 4200"]
}

test "money in is never a purchase, however the export says which way it went" (seed: u32) {
  for (headings, spent, received) in [
    ("Amount", "-<price>", "<price>"),
    ("Amount", "<price>", "<price> CR"),
    ("Amount,Type", "<price>,Debit", "<price>,Credit"),
    ("Amount,Type", "-<price>,Sale", "<price>,Return"),
    ("Amount,Debit/Credit", "<price>,DR", "<price>,CR"),
    ("Amount,Credit/Debit Code", "<price>,D", "<price>,C"),
    ("Dr/Cr,Amount", "Dr,<price>", "Cr,<price>"),
    ("Amount,Transaction Type,Credit Debit Indicator", "<price>,POS,Debit", "<price>,ACH,Credit"),
    ("Debit/Credit", "-<price>", "<price>"),
    ("Credit/Debit", "-<price>", "+<price>"),
    ("Debit,Credit", "<price>,", ",-<price>"),
    ("Debit,Credit", "-<price>,", ",<price>"),
    ("Debit,Credit", "<price>,", "-<price>,"),
    ("Debit,Credit", "<price>,", "<price> CR,"),
  ] {
    format = Format {
      headings: "Date,Description,{headings}",
      purchase: "<date>,<shop>,{spent}",
      other: "<date>,Pay,{received}",
    }

    expect_read_back([format], seed)
  }
}

test "a bank's export and a card's may write spending with opposite signs" {
  bank = "Date,Payee,Amount\n2026-01-03,Gym,-42\n2026-01-04,Tv,-9\n2026-01-05,Pay,2000\n"
  card = "Date,Description,Amount\n" + "2026-01-06,Cafe,4\n".repeat(3)
  expect read_statement(bank + card).purchases.map(it => it.cents) == [4200, 900, 400, 400, 400]
}

table Bank | headings: Str             | purchase: Str                      | other: Str {
  card     | "Date,Description,Amount" | "<month>/<day>/26,<shop>,<price>"  | "<date>,Thanks,-<price>"
  checking | "Date,Payee,Amount"       | "<month>/<day>/26,<shop>,-<price>" | "<date>,Pay,<price>"
  french   | "Date;Libellé;Montant"    | "<day>/<month>/26;<shop>;-<price>" | "<date>;Paie;<price>"
  british  | "Date,Name,Paid out"      | "<day>/<month>/26,<shop>,<price>"  | "<date>,Back,-<price>"
  union    | "Date,Memo,Debit,Credit"  | "<date>,<shop>,-<price>,"          | "<date>,Pay,,<price>"
  wallet   | "Date,Zone,Name,Gross"    | "<date>,PST,<shop>,-<price>"       | "<date>,PST,Ann,<price>"
  sheet    | "Kind;Shop;Date;Outlay"   | "Fun;<shop>;<date>;<short>"        | "Fun;Back;<date>;-<price>"
}

test "an export is read rightly beside any others" (banks: List<Bank>, seed: u32) {
  formats =
    banks.map(it => Format { headings: it.headings, purchase: it.purchase, other: it.other })
  expect_read_back(formats, seed)
}

test "whatever the amount's heading is, the shop is the one under its own" (seed: u32) {
  var rng = random.new(seed)
  var columns: List<(Text, Text, Text)> = [
    ("Date", "<date>", "<date>"),
    (["Shop", "Name", "Payee Name"][rng.below(3)], "<shop>", "Pay"),
    (["Total", "Value", "Sum (net)", ""][rng.below(4)], "-<price>", "<price>"),
    ("Category", "Subscriptions", "Income"),
  ]
  for (heading, cell) in [("Time", "10:00:00"), ("Status", "Completed"), ("Branch", "4417")] {
    if rng.below(2) == 0 { columns.push((heading, cell, cell)) }
  }

  rng.shuffle(edit columns)
  expect_read_back([format_of(columns)], seed)
}

test "with no heading for the amount, the other headings and marks still count" (seed: u32) {
  for (headings, spent, received) in [
    ("Value,Balance", "-<price>,958.51", "<price>,958.51"),
    ("Value,Type", "<price>,Debit", "<price>,C"),
    ("Value,Mark", "<price>,DR", "<price>,CR"),
    ("Credit,Spent", "0.00,<price>", "<price>,0.00"),
    ("Paid with,Total", "Credit,<price>", "Credit,-<price>"),
    ("Total,Credit Limit", "<price>,5000.00", "-<price>,5000.00"),
    ("Currency,Note,Total", "USD,,<price>", "EUR,,<price>"),
  ] {
    format = Format {
      headings: "Date,Category,Description,{headings}",
      purchase: "<date>,Fun,<shop>,{spent}",
      other: "<date>,Fun,Pay,{received}",
    }

    expect_read_back([format], seed)
  }
}

test "a cell that's plainly money is the price, whatever numbers are beside it" (seed: u32) {
  for pattern in [
    "<date>\t<shop>\t-<short>\t#",
    "<date>\t<shop>\t$<short>\t$#",
    "<date>\t<shop>\t- $<price>\t$#",
    "<date>;4417;<shop>;12;<price>;#",
    `"<date>","<shop>","-<short>","#"`,
  ] {
    for balance in ["958", "958.5", "958.51", "-958.51"] {
      expect_read_back([Format { purchase: pattern.replace("#", balance) }], seed)
    }
  }
}

test "pesos aren't added to dollars" {
  statement = read_statement("2026-01-03 Gym $42\n2026-01-04 Tv $9\n2026-01-05 Tacos 450.00 MXN")
  expect left_out(statement) == ["3: Another currency"]
}

test "a second currency is left out, wherever its code is written" {
  code = each("EUR", "JPY", "CAD", "MXN", "SEK", "PLN", "CNY", "THB")
  abroad = each(
    "2026-01-05 Taxi 450.00 #",
    "2026-01-05 Taxi # 450",
    "2026-01-05,Taxi,450.00,#",
    "2026-01-05;#;450,00;Taxi",
    "Date,Shop,Amount (#)\n2026-01-05,Taxi,450",
    "Date,Shop,Debit #,Credit #\n2026-01-05,Taxi,450,",
    "Date,Shop,Amount,Currency\n2026-01-05,Taxi,450,#",
  )
  home = "2026-01-03 Gym $42\n2026-01-04 Tv $9\n"
  statement = read_statement(home + abroad.replace("#", code))
  expect statement.purchases.map(it => it.cents) == [4200, 900]
  expect statement.left_out.last()?.reason == :other_currency

  alone = read_statement(abroad.replace("#", code))
  expect alone.purchases.map(it => "{it.shop.name} {it.cents}") == ["Taxi 45000"]
}

test "the shop is found behind whatever else a row begins with" (seed: u32) {
  for purchase in [
    "<weekday> <date> <shop> <price>",
    "<wkd>, <date>, <shop>, <price>",
    "<wkd>. <date>\t<shop>\tHealth\t<price>",
    "<date>\t<weekday>\t<shop>\t<price>",
    "<date>,DEBIT,<shop>,<price>",
    "<date>;POS;<price>;<shop>",
    "<date>\tDirect Debit\t<shop>\t<price>",
  ] {
    expect_read_back([Format { purchase }], seed)
  }

  headings = "Date;Category;Shop;Amount"
  expect_read_back([Format { headings, purchase: "<wkd>, <date>;Health;<shop>;<price>" }], seed)
}

test "a line reads the same whichever of its spaces are no-break ones" (seed: u32) {
  text = """
    Mon Jan 5, 2026 PAYPAL *Blue Cup 88172 $ 4.50
    2026-01-06 120.00 Motel 6
    7 Jan 2026 9:15 PM\t \tDirect Debit\tOak Rentals Inc\t1 200,50
    Date\tMerchant name\tPaid out
    Jan 8, 2026 \tCorner Market #12\t23.80
    """
  var rng = random.new(seed), pasted = ""
  for i, word in text.split_text(" ") {
    if i > 0 { pasted.add([" ", "\u{a0}", "\u{202f}"][rng.below(3)]) }
    pasted.add(word)
  }

  expect read_statement(text).purchases.size == 4
  expect purchases(read_statement(pasted)) == purchases(read_statement(text))
}

test "a spare cell beside the price changes neither the price nor the currency" {
  spare = each("-41007", "4417", "-", "KR", "US", "Sek", "")
  statement = read_statement(each("2026-01-03;Gym;{spare};42.00", "2026-01-03;Gym;42.00;{spare}"))
  expect (purchases(statement), statement.currency) == (["1: 2026-01-03 Gym 4200"], "")
}

test "a balance's CR, or Credit in a shop's name, doesn't make a purchase money in" {
  statement = read_statement("2026-01-03,Gym,$42.00,$958.51,CR\n2026-01-04,Credit Karma,$5.00")
  expect purchases(statement) == ["1: 2026-01-03 Gym 4200", "2: 2026-01-04 Credit Karma 500"]
  expect purchases(read_statement("2026-01-04 Credit Karma $5.00"))
    == ["1: 2026-01-04 Credit Karma 500"]
}

test "with no headings, a row is money in if it's marked before its price or next after it" {
  (separator, mark) = (each(",", ";", "\t", " | ", `","`), each("CR", "cr", "Credit", " CREDIT "))

  // Each order of these cells is tried. The shop comes before the balance, and so does the price.
  var cells: List<Text> =
    each(["Acme", "$42.00", "$958.51"], ["$42.00", "Acme", "$958.51"]).map(it => "{it}")
  for cell in ["2026-01-25", "", mark] { cells.insert(each(0..=cells.size), cell) }

  line = if separator == `","` { `"` + cells.join(separator) + `"` } else { cells.join(separator) }
  filled = cells.filter(it => not it.is_empty())
  price_at = filled.find("$42.00") else panic("it's there")
  statement = read_statement(line)
  if filled.first_items(price_at + 2).has(mark) {
    expect left_out(statement) == ["1: Money in"]
  } else {
    expect purchases(statement) == ["1: 2026-01-25 Acme 4200"]
  }
}

test "with no headings, an export that marks each row gives just its purchases" (seed: u32) {
  for (spent, received) in [("DR", "CR"), ("Debit", "credit"), ("", "Cr")] {
    for pattern in [
      "#,<date>,<shop>,<price>",
      "<date>,#,<shop>,-<price>",
      "<date>,<shop>,<short>,#",
      "<date>;<shop>;EUR;<price>;;#;958.51;CR",
    ] {
      format = Format {
        purchase: pattern.replace("#", spent),
        other: pattern.replace("#", received),
      }

      expect_read_back([format], seed)
    }
  }
}

test "purchases are from one export just when they're under the same row of headings" (
  banks: List<Bank>,
) {
  date = Date { year: 2026, month: 1, day: 31 }
  exports = banks.map(it => "{it.headings}\n{row(it.purchase, date, "Gym", 4200)}")
  statement = read_statement("2026-01-03 Cafe 4\n{exports.join("\n")}")
  expect statement.purchases.size == banks.size + 1
  for i, bank in banks {
    export = statement.purchases[i + 1].export
    expect statement.purchases.map(it => it.export == export)
      == [false] + banks.map(it => it == bank)
  }
}

// Parts of a note, some of which would be a purchase or headings on a line of their own.
const note_parts: List<Text> = [
  "Seat 12A", "Departs 04/15/2026 Flight 1482", "2026-02-02,Tv,10.00", "Date,Payee,Debit", "",
  `a ""quoted"" word`, `""`, "one; two, three",
]

test "a line break in a quoted cell reads as a space, and its row has its first line's number" (
  seed: u32,
) {
  var rng = random.new(seed)
  (separator, ending) = ([",", ";", "\t", "|", ", "][rng.below(5)], ["\n", "\r\n"][rng.below(2)])
  headings = ["Date", "Shop", "Amount", "\"Long\nnote\"", "More"].map(it => "{it}").join(separator)
  var rows: List<Text> = if rng.below(2) == 0 { [headings] } else { [] }
  for _ in 0..1 + rng.below(6) {
    notes = List.filled_by(2, _ => {
      parts = List.filled_by(1 + rng.below(3), _ => copy note_parts[rng.below(note_parts.size)])
      "\"{parts.join("\n")}\""
    })

    shop = ["Gym", "\"Blue\nCup\"", "Tv 55\""][rng.below(3)]
    price = ["42.00", "42.00", "+9.00", "0.00"][rng.below(4)]
    rows.push((["2026-01-03", shop, price].map(it => "{it}") + notes).join(separator))
  }

  // The same rows are written on one line each, with blank lines to keep their numbers.
  flat = rows.map(it => it.replace("\n", " ") + "\n".repeat(it.count("\n")))
  broken = read_statement(rows.join("\n").replace("\n", ending))
  whole = read_statement(flat.join("\n"))
  expect (broken.purchases, broken.left_out) == (whole.purchases, whole.left_out)
}

test "if a quote isn't closed as CSV requires, each line is read by itself" {
  opening = each(`2026-01-06,"Aldi,4.00`, `"2026-01-06,Aldi,4.00`, `2026-01-06,Aldi,4.00,"a ""b""`)
  last = each(
    "2026-01-08,Tv,10.00",
    `2026-01-08,"Tv",10.00`,
    `2026-01-08,Tv,10.00,""`,
    `2026-01-08,Tv,10.00,55" wide`,
    `2026-01-08,Tv,10.00,55","open`,
  )
  statement = read_statement("{opening}\n2026-01-07,Gym,40.00\n{last}")
  expect purchases(statement).has("2: 2026-01-07 Gym 4000")
  expect statement.purchases.size + statement.left_out.size == 3
}

test "a quote that doesn't begin a cell joins no lines" {
  text = each(
    "2026-01-06,Gym 5\",4.00\n2026-01-07,Tv 55\",10.00",
    "2026-01-06\tGym\t4.00\tsaid,\"hi\n2026-01-07\tTv\t10.00\t55\"",
    "2026-01-06,Gym,4.00,\"a;\"\n2026-01-07,Tv,10.00,55\"",
    "\"2026-01-06 Gym 4.00\n2026-01-07 Tv 10.00\"",
  )
  expect read_statement(text).purchases.map(it => it.cents) == [400, 1000]
}

test "a quote that isn't closed leaves a later row its line breaks" {
  statement = read_statement("2026-01-06,\"Aldi,4.00\nNote,\"a\nb\"\n2026-01-07,\"Blue\nCup\",4.50")
  expect purchases(statement) == ["4: 2026-01-07 Blue Cup 450"]
  expect statement.left_out.map(it => it.line) == [1, 2]
}

test "a choice for lines with no headings waits while they're under another export's" {
  lines = "2026-01-05,Gym,-40.00\n2026-01-06,Pay,2000.00"
  choices = minus_chosen_for(lines)
  above = "2026-01-01 Cafe 3.00\nDate,Shop,Amount\n2026-01-02,Tv,10.00"
  beneath = read_statement("{above}\n{lines}", choices: choices)
  expect beneath.purchases.map(it => it.cents) == [300, 1000, 200000]
  expect purchases(read_statement(lines, choices: beneath.choices)) == ["1: 2026-01-05 Gym 4000"]
}

test "among words, a quantity or a foreign price before the price makes no difference" (seed: u32) {
  var rng = random.new(seed), lines = List<Text>(), expected = List<Int>()
  minus = ["", "-"][rng.below(2)]
  for i in 0..2 + rng.below(8) {
    unit = ["gal", "L", "kg", "lb", "kWh", "GAL", "l", "KWH", "lb."][rng.below(9)]
    quantity = "{["10.52", "3,25", "7", "1,200.00"][rng.below(4)]} {unit}"
    foreign = ["EUR 100.00", "100,00 €", "{minus}£7.25", "450.00 MXN"][rng.below(4)]
    before = ["", quantity, foreign, "{quantity} {foreign}", "{foreign} {quantity}"]
    price = ["$<price>", "<price> USD", "US$<price>"][rng.below(3)]
    balance = ["", "$958.51"][rng.below(2)]
    pattern =
      "<date> <shop> {if i == 0 { "" } else { before[rng.below(5)] }} {minus}{price} {balance}"
    expected.push(1 + rng.below(90000))
    lines.push(row(pattern, Date { year: 2026, month: 1, day: 3 }, "Gym", expected[i]))
  }

  statement = read_statement(lines.join("\n"))
  expect (statement.purchases.map(it => Int(it.cents)), statement.currency) == (expected, "$")
}

// What becomes of this line, in a statement of dollars.
fn among_dollars(line: Str) -> Text {
  statement = read_statement("2026-01-01 Cafe $3.00\n".repeat(3) + line)
  statement.purchases.get(3).map(it => "{it.shop.name} {it.cents}")
    else left_out(statement).join("")
}

test among_dollars {
  "2026-01-02 Shell 10.52 gal 38"              => "Shell gal 3800"
  "2026-01-02 Shell 10.52 gal"                 => "Shell gal 1052"
  "2026-01-02 Shell 38.10 10.52 gal"           => "Shell gal 3810"
  "2026-01-02 12.00 Lbs Market 958.51"         => "Lbs Market 1200"
  "2026-01-02,Shirt,12.00,L,958.51"            => "Shirt 1200"
  "2026-01-02 Hotel EUR 100.00 $108"           => "Hotel 10800"
  "2026-01-02 Hotel $108.00 EUR 100.00"        => "Hotel 10800"
  "2026-01-02 Hotel -€100.00 $108.00"          => "4: Money in"
  "2026-01-02 Hotel €100.00 -$108.00"          => "4: Money in"
  "2026-01-02 Hotel EUR 100.00 108.00"         => "4: Another currency"
  "2026-01-02 Hotel EUR 100.00 £85.00 $958.51" => "4: Another currency"
  "2026-01-02 Hotel EUR 100.00 108.00 $958.51" => "4: Another currency"
  "2026-01-02,Hotel,EUR 100.00,$958.51"        => "4: Another currency"
}
