// Finds the date, the shop and the amount in one line, with no headings to go by.
import csv
import ./amounts { Amount, currency_symbol, parse_amount, parse_amount_cell }
import ./cells { separators, split_cells }
import ./dates { WrittenDate, is_weekday, parse_date, parse_date_cell }

// `converted` is the line's next amount, if that and the first are written in different currencies.
pub data Entry { date: WrittenDate, description: Text, amount: Amount, converted: Amount? = none }

// Why a line isn't a purchase.
pub table Reason | label: Str {
  heading        | "Headings"
  no_date        | "No full date"
  no_amount      | "No amount"
  no_shop        | "No shop"
  money_in       | "Money in"
  other_currency | "Another currency"
}

const edge_characters = ascii_set_where(c => c == '"' or separators.has(c))

pub fn parse_entry(line: Str) -> Entry fails Reason {
  for separator in separators.bytes {
    pieces = rejoin_cells(split_cells(line, separator), line, separator)
    if pieces.size >= 3 and pieces.any(is_date_cell) { return entry_of(pieces, are_words: false) }
  }

  words = line.words().list().map(word => "{word.trim_chars(edge_characters)}")
  pieces = rejoin(words, " ")
  has_weekday = pieces is [first, second, _, _, ..] and is_weekday(first) and is_date(second)
  entry_of(if has_weekday { pieces[1..] } else { pieces[..] }, are_words: true)
}

// The price among a line's cells, some of which the caller may have hidden.
pub fn price_among(take cells: List<Text>, line: Str, separator: csv.Separator) -> Amount
    fails Reason {
  entry_of(rejoin_cells(cells, line, separator), are_words: false).amount
}

pub fn is_entry(line: Str) -> Bool {
  _ = parse_entry(line) catch _ { return false }
  true
}

pub fn has_date_or_price(line: Str, separator: csv.Separator) -> Bool {
  _ = parse_entry(line) catch reason {
    return reason != :no_date or split_cells(line, separator).any(is_plainly_money)
  }

  true
}

fn rejoin_cells(take cells: List<Text>, line: Str, separator: csv.Separator) -> List<Text> {
  may_be_cut_up = separator == ',' and not line.contains(`","`)
  if may_be_cut_up { rejoin(cells, ",") } else { cells }
}

// Splitting a line cuts up "Jan 3, 2026" and "1,200.00", so this puts them together again.
fn rejoin(parts: [Text], separator: Str) -> List<Text> {
  var pieces = List<Text>(), start = 0
  while start < parts.size {
    end = [start + 3, start + 2].first_where(
      it => it <= parts.size
        and is_date_or_amount(parts[start..it].join(separator))
        and not cuts_into_full_date(parts, start, it, separator)
    ) else (start + 1)
    pieces.push(parts[start..end].join(separator))
    start = end
  }

  pieces
}

// "Motel 6 Jan 15 2026" isn't dated 6 Jan 15. But "Rent 15 Jan 26 2000" is dated 15 Jan 26, since a
// number that's far from our time is likelier to be a price than a year.
fn cuts_into_full_date(parts: [Text], start: Int, end: Int, separator: Str) -> Bool {
  // A line's first number can't end a name, so it's the day unless it's needed as the price.
  if start == 0 and parts.any(it => parse_amount(it)?.has_cents == true) { return false }
  for year_at in max(end, start + 3)..min(end + 2, parts.size) {
    is_year = parts[year_at].trim().to_int() is some(2001..=2049)
    if is_year and is_date(parts[year_at - 2..year_at + 1].join(separator)) { return true }
  }

  false
}

// Among words, all that's left names the shop. Among cells, the later ones are categories and
// notes.
fn entry_of(pieces: [Text], are_words: Bool) -> Entry fails Reason {
  date = pieces.filter_map(parse_date_cell).first() else fail Reason.no_date
  places = List.filled_by(pieces.size, i => i).filter(i => not is_date_cell(pieces[i]))
  var rest = places.map(i => copy pieces[i])
  money_cell = if are_words { none } else { rest.find_where(is_plainly_money) }
  position = money_cell else find_price(amounts_among(rest, are_words)) else fail Reason.no_amount
  var amount = parse_amount_cell(rest.remove(position)) else panic("it was found as an amount")
  converted = if are_words { take_converted(edit rest, position, amount) } else { none }
  if not are_words and amount.currency.is_empty() {
    amount.currency = take_currency(edit rest, position) else ""
  }

  if not are_words and is_marked_as_credit(pieces, places[position]) { amount.sign = :money_in }
  names = rest.filter(is_name)
  first = names.first_where(name => parse_amount(name) is none and not is_label(name))
    else names.first_where(name => parse_amount(name) is none)
    else names.first()
    else fail Reason.no_shop
  description = if are_words { names.join(" ") } else { first.trim() }
  Entry { date, description, amount, converted }
}

// Among words, a number before a unit is a quantity, if another amount follows.
fn amounts_among(pieces: [Text], are_words: Bool) -> List<Amount?> {
  var amounts = pieces.map(parse_amount)
  if not are_words { return amounts }
  last = amounts.find_last_where(it => it is not none) else 0
  for at in 0..last {
    if amounts[at] is not none and is_unit(pieces[at + 1]) { amounts[at] = none }
  }

  amounts
}

fn is_unit(word: Str) -> Bool {
  word.trim_suffix(".").lower_ascii() is "gal" | "l" | "kg" | "lb" | "kwh"
}

// Removes the amount that came next after the price, if the two are in different currencies.
fn take_converted(edit words: List<Text>, price_at: Int, price: Amount) -> Amount? {
  if price.currency.is_empty() { return none }
  later = amounts_among(words[price_at..], are_words: true)
  at = try later.find_where(it => it is not none)
  next = try later[at]
  if next.currency.is_empty() or next.currency == price.currency { return none }
  _ = words.remove(price_at + at)

  // A sign that's written once is for both.
  Amount { ..next, sign: if next.sign == :plain { price.sign } else { next.sign } }
}

// A mark that's further along than the price's next cell may be the balance's.
fn is_marked_as_credit(cells: [Text], price_at: Int) -> Bool {
  cells[..price_at].any(is_credit_mark)
    or (cells[price_at + 1..].first_where(it => not it.is_blank()) is some(next)
      and is_credit_mark(next))
}

fn is_credit_mark(cell: Str) -> Bool { cell.trim().lower_ascii() is "cr" | "credit" }

// Removes a cell that holds just a currency, from either side of where the price was.
fn take_currency(edit cells: List<Text>, price_at: Int) -> Text? {
  for at in [price_at, price_at - 1] {
    symbol = currency_symbol(cells.get(at) else continue) else continue
    _ = cells.remove(at)
    return symbol
  }

  none
}

// A spreadsheet drops the zeros of 42.00 and 4.50, and a bare 42 could be a branch or a quantity.
// An account's last five digits may be written as -41007.
fn is_plainly_money(cell: Str) -> Bool {
  amount = parse_amount_cell(cell) else return false
  amount.has_cents
    or amount.cents % 100 != 0
    or (amount.sign != :plain and amount.cents < 10_000_00)
    or not amount.currency.is_empty()
}

// A balance comes after the price, and a branch's number before it.
fn find_price(amounts: [Amount?]) -> Int? {
  amounts.find_where(it => it is some(amount) and amount.has_cents)
    else amounts.find_where(it => it is some(amount) and not amount.currency.is_empty())
    else amounts.find_last_where(it => it is not none)
}

fn is_date(text: Str) -> Bool { parse_date(text) is not none }
fn is_date_cell(text: Str) -> Bool { parse_date_cell(text) is not none }
fn is_date_or_amount(text: Str) -> Bool { is_date(text) or parse_amount(text) is not none }

const payment_kinds: List<Text> = [
  "ach", "card payment", "cr", "credit", "dd", "deb", "debit", "debit card", "direct debit", "dr",
  "pos", "purchase", "sale",
]

// Such a cell names the shop only if no other does.
fn is_label(cell: Str) -> Bool {
  is_weekday(cell) or payment_kinds.has(cell.trim().lower_ascii())
}

fn is_name(text: Str) -> Bool {
  is_balance = parse_amount(text) is some(amount) and amount.has_cents
  not is_balance and text.trim() is not "" | "*" | "-" | "–" | "—"
}
