// Reads a sum of money straight into whole cents, so that nothing is ever rounded.

// Some banks write spending with a minus and some without, so those two don't say by themselves
// which way the money went. Nor does a minus in a column of debits, which may be a reversal.
pub type Sign = plain | minus | money_out | minus_debit | money_in

// `currency` is empty if none was written. `has_cents` tells 12.00 from the 12 in a shop's name.
pub data Amount { cents: Int, sign: Sign, currency: Text, has_cents: Bool }

// Each way of writing a currency, with the symbol that's shown for it. Longer spellings go first.
// A code that could end a shop's name, such as CUP or PEN, is left out.
const currencies: List<(Text, Text)> = [
  ("US$", "$"), ("USD", "$"), ("CA$", "CA$"), ("CAD", "CA$"), ("A$", "A$"), ("AUD", "A$"),
  ("NZ$", "NZ$"), ("NZD", "NZ$"), ("R$", "R$"), ("$", "$"), ("EUR", "€"), ("€", "€"), ("GBP", "£"),
  ("£", "£"), ("JPY", "¥"), ("¥", "¥"), ("INR", "₹"), ("₹", "₹"), ("CHF", "CHF"), ("kr", "kr"),
  ("zł", "zł"), ("PLN", "zł"), ("BRL", "R$"), ("AED", "AED"), ("CNY", "CNY"), ("CZK", "CZK"),
  ("DKK", "DKK"), ("HKD", "HKD"), ("IDR", "IDR"), ("ILS", "ILS"), ("ISK", "ISK"), ("KRW", "KRW"),
  ("MXN", "MXN"), ("MYR", "MYR"), ("NOK", "NOK"), ("SEK", "SEK"), ("SGD", "SGD"), ("THB", "THB"),
  ("TWD", "TWD"), ("VND", "VND"), ("ZAR", "ZAR"),
]

pub fn currency_symbol(spelling: Str) -> Text? {
  known = try currencies.first_where(it => it.0 == spelling.trim())
  known.1
}

pub fn parse_amount(text: Str) -> Amount? {
  if not text.bytes.any(byte => byte.is_digit()) { return none }
  tidy = text.replace("−", "-").replace("–", "-").replace("\u{a0}", "").replace("\u{202f}", "")

  // A sign may be on either side of the currency, as in -$5 and $-5.
  (outer_sign, with_currency) = split_sign(tidy.trim())
  (currency, with_sign) = split_currency(with_currency)
  (inner_sign, number) = split_sign(with_sign)
  (whole, fraction) = split_fraction(number)
  units = try parse_whole(whole, group_marks(number, fraction))
  Amount {
    cents: 100 * units + try fraction.pad_end(2, '0').parse_digits(10),
    sign: if outer_sign == :plain { inner_sign } else { outer_sign },
    currency,
    has_cents: fraction.size == 2,
  }
}

// A cell may have a space after its sign. Among words, that would be a dash, or the + of Disney +.
pub fn parse_amount_cell(text: Str) -> Amount? {
  (first, rest) = text.trim().cut(' ')
  if first is "-" | "−" | "+" and rest is some(number) { return parse_amount("{first}{number}") }
  parse_amount(text)
}

fn split_sign(text: Str) -> (Sign, Text) {
  if (text.strip_prefix("-") else text.strip_suffix("-")) is some(rest) { return (:minus, rest) }
  if text.strip_prefix("(")?.strip_suffix(")") is some(rest) { return (:minus, rest) }
  if text.strip_prefix("+") is some(rest) { return (:money_in, rest) }
  if text.strip_suffix("CR") is some(rest) { return (:money_in, rest.trim()) }
  if text.strip_suffix("DR") is some(rest) { return (:money_out, rest.trim()) }
  (:plain, text)
}

fn split_currency(text: Str) -> (Text, Text) {
  for (spelling, symbol) in currencies {
    rest = text.strip_prefix(spelling) else text.strip_suffix(spelling) else continue
    return (symbol, rest.trim())
  }

  ("", text)
}

// A point or a comma begins the cents if one or two digits follow it. With three, it marks
// thousands.
fn split_fraction(number: Str) -> (Text, Text) {
  mark = number.bytes.find_last_where(byte => byte is '.' | ',') else return (number, "")
  digits = number.size - mark - 1
  if digits is not 1..=2 { return (number, "") }
  (if mark == 0 { "0" } else { number.first_bytes(mark) }, number.last_bytes(digits))
}

// A space marks thousands only before a decimal comma, or "Motel 6 120.00" would be a fortune.
fn group_marks(number: Str, fraction: Str) -> AsciiSet {
  if fraction.is_empty() { return ascii_set(",.'") }
  if number.ends_with(",{fraction}") { ascii_set(". '") } else { ascii_set(",'") }
}

fn parse_whole(text: Str, marks: AsciiSet) -> Int? {
  groups = text.split_in(marks)
  if groups is [first, .., last] {
    // In India, the groups before the last have two digits.
    is_grouped = first.size is 1..=3 and last.size == 3 and groups[1..].all(it => it.size is 2..=3)
    if not is_grouped or first.starts_with("0") { return none }
  }

  digits = groups.join("")
  if digits.size > 10 { none } else { digits.parse_digits(10) }
}
