// Reads a row that has only spaces between its fields. The words that are left over name the shop.
import ./amounts { Amount, parse_amount, parse_amount_cell }
import ./cells { separators }
import ./dates { is_weekday, parse_date_cell }
import ./entry { Entry, Reason }
import ./pieces { find_price, is_date, is_date_cell, is_name, rejoin }

const edge_characters = ascii_set_where(c => c == '"' or separators.has(c))

pub fn entry_among_words(row: Str) -> Entry fails Reason {
  pieces = pieces_of(row)
  date = pieces.filter_map(parse_date_cell).first() else fail Reason.no_date
  var rest = pieces.filter(it => not is_date_cell(it))
  price_at = find_price(amounts_among(rest)) else fail Reason.no_amount
  amount = parse_amount_cell(rest.remove(price_at)) else panic("it was found as an amount")
  converted = take_converted(edit rest, price_at, amount)
  names = rest.filter(is_name)
  if names.is_empty() { fail Reason.no_shop }
  Entry { date, description: names.join(" "), amount, converted }
}

// A weekday that comes first, and before the date, is left out.
fn pieces_of(row: Str) -> List<Text> {
  words = row.words().list().map(word => some("{word.trim_chars(edge_characters)}"))
  var pieces = rejoin(words, " ").filter_map(it => copy it)
  if pieces is [first, second, _, _, ..] and is_weekday(first) and is_date(second) {
    _ = pieces.remove(0)
  }

  pieces
}

// A number before a unit is a quantity, if another amount follows.
fn amounts_among(pieces: [Text]) -> List<Amount?> {
  var amounts = pieces.map(parse_amount)
  last = amounts.find_last_where(it => it is not none) else 0
  for at in 0..last {
    if amounts[at] is not none and is_unit(pieces[at + 1]) { amounts[at] = none }
  }

  amounts
}

fn is_unit(word: Str) -> Bool {
  word.trim_suffix(".").lower_ascii() is "gal" | "l" | "kg" | "lb" | "kwh"
}

// Removes the amount that came next after the price, if the two are in different currencies.
fn take_converted(edit words: List<Text>, price_at: Int, price: Amount) -> Amount? {
  if price.currency.is_empty() { return none }
  later = amounts_among(words[price_at..])
  at = try later.find_where(it => it is not none)
  next = try later[at]
  if next.currency.is_empty() or next.currency == price.currency { return none }
  _ = words.remove(price_at + at)

  // A sign that's written once is for both.
  Amount { ..next, sign: if next.sign == :plain { price.sign } else { next.sign } }
}
