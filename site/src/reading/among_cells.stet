// Reads a row of cells by what they look like. A cell is none if it's to be passed over, because a
// heading has said what it is. It still keeps its neighbors apart.
import ./amounts { Amount, currency_symbol, parse_amount, parse_amount_cell }
import ./dates { is_weekday, parse_date_cell }
import ./entry { Entry, Reason }
import ./pieces { find_price, is_date_cell, is_name }

// The first name is the shop's, and the later ones are categories and notes.
pub fn entry_among_cells(cells: [Text?]) -> Entry fails Reason {
  date = cells.filter_map(it => parse_date_cell(try it)).first() else fail Reason.no_date
  (amount, rest) = split_off_price(cells)
  names = rest.filter_map(it => copy it).filter(is_name)
  shop = names.first_where(name => parse_amount(name) is none and not is_label(name))
    else names.first_where(name => parse_amount(name) is none)
    else names.first()
    else fail Reason.no_shop
  Entry { date, description: shop.trim(), amount }
}

// As for an entry, the row needs a date and a name. A cell that's passed over may be the name.
pub fn price_among_cells(cells: [Text?]) -> Amount fails Reason {
  if not cells.any(holds_date) { fail Reason.no_date }
  (amount, rest) = split_off_price(cells)
  if rest.all(it => it is some(cell) and not is_name(cell)) { fail Reason.no_shop }
  amount
}

// Returns the price, with its currency and its sign, and the other cells that aren't dates.
fn split_off_price(cells: [Text?]) -> (Amount, List<Text?>) fails Reason {
  places = List.filled_by(cells.size, i => i).filter(i => not holds_date(cells[i]))
  var rest = places.map(i => copy cells[i])
  price_at = rest.find_where(it => it is some(cell) and is_plainly_money(cell))
    else find_price(rest.map(it => parse_amount(try it)))
    else fail Reason.no_amount
  price = rest.remove(price_at) else panic("a cell that's passed over is no amount")
  var amount = parse_amount_cell(price) else panic("it was found as an amount")
  if amount.currency.is_empty() { amount.currency = take_currency(edit rest, price_at) else "" }
  if is_marked_as_credit(cells, places[price_at]) { amount.sign = :money_in }
  (amount, rest)
}

pub fn holds_date(cell: Text?) -> Bool { cell is some(text) and is_date_cell(text) }

// A spreadsheet drops the zeros of 42.00 and 4.50, and a bare 42 could be a branch or a quantity.
// An account's last five digits may be written as -41007.
pub fn is_plainly_money(cell: Str) -> Bool {
  amount = parse_amount_cell(cell) else return false
  amount.has_cents
    or amount.cents % 100 != 0
    or (amount.sign != :plain and amount.cents < 10_000_00)
    or not amount.currency.is_empty()
}

// A CR that's further along than the price's next cell may be the balance's.
fn is_marked_as_credit(cells: [Text?], price_at: Int) -> Bool {
  cells[..price_at].any(says_credit)
    or (cells[price_at + 1..].first_where(it => it?.is_blank() != true) is some(next)
      and says_credit(next))
}

fn says_credit(cell: Text?) -> Bool { cell?.trim().lower_ascii() is some("cr" | "credit") }

// Removes a cell that holds just a currency, from either side of where the price was.
fn take_currency(edit cells: List<Text?>, price_at: Int) -> Text? {
  for at in [price_at, price_at - 1] {
    some(some(cell)) = cells.get(at) else continue
    symbol = currency_symbol(cell) else continue
    _ = cells.remove(at)
    return symbol
  }

  none
}

const payment_kinds: List<Text> = [
  "ach", "card payment", "cr", "credit", "dd", "deb", "debit", "debit card", "direct debit", "dr",
  "pos", "purchase", "sale",
]

// Such a cell names the shop only if no other does.
fn is_label(cell: Str) -> Bool {
  is_weekday(cell) or payment_kinds.has(cell.trim().lower_ascii())
}
