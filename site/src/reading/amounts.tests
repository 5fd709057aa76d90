fn cents_of(text: Str) -> Int? { parse_amount(text)?.cents }

test "thousands and cents are read however they're marked" {
  text = each("1234.50", "1,234.50", "1.234,50", "1 234,50", "1\u{202f}234,5", "1'234.5")
  expect cents_of(text) == 123450
  expect cents_of(each("1234", "1,234", "1.234")) == 123400
  expect cents_of("1,23,456.00") == 12345600
  expect cents_of(each(".99", "0.99")) == 99
}

test "a currency may come before or after the number" {
  (text, symbol) =
    each(("$5", "$"), ("USD 5.00", "$"), ("5,00 €", "€"), ("-£5", "£"), ("CA$5", "CA$"), ("5", ""))
  expect parse_amount(text)?.currency == symbol
  expect cents_of(text) == 500
}

test "each kind of sign is noticed" {
  expect parse_amount(each("-$5.00", "$-5.00", "−5,00 €", "($5.00)", "5.00-"))?.sign == :minus
  expect parse_amount(each("+5.00", "5.00 CR"))?.sign == :money_in
  expect parse_amount("5.00DR")?.sign == :money_out
  expect parse_amount("5.00")?.sign == :plain
}

test "what isn't plainly an amount is refused, and not guessed at" {
  text = each(
    "",
    "$",
    "-",
    "0.125",
    "15.4999",
    "1,2,3",
    "1.234.56",
    "6 120.00",
    "- 5",
    "7-11",
    "5 apples",
    "99999999999999999999",
  )
  expect cents_of(text) == none
}

test "any amount reads back to the cent" (cents: u32) {
  expect cents_of("${(Int(cents) / 100).with_commas()}.{(Int(cents) % 100).zero_pad(2)}")
    == Int(cents)
}

test "no text makes it panic" (text: Text) { _ = parse_amount(text) }
