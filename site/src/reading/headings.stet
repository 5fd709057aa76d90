// A bank's export begins with headings, which say what each cell of the later rows is.
import csv
import text_search
import ./among_cells { price_among_cells }
import ./amounts { Amount, Sign, currency_symbol, parse_amount_cell }
import ./cells { separators, split_cells }
import ./dates { parse_date_cell }
import ./entry { Entry, Reason }
import ./pieces { rejoin_cells }
import ./unheaded { has_date_or_price, parse_entry }

// Each Int is a cell's position.
pub type Headings {
  separator: csv.Separator,
  count: Int,
  date: Int,
  shops: List<Int>,
  amount: Int?,
  money_out: Int?,
  money_in: Int?,
  directions: List<Int>,
  currency: Int?,
  paid_with: Int?,
  // This is what a heading such as "Amount (EUR)" names, or else empty.
  usual_currency: Text = "",
}

// These are how the headings start, with the best first.
const shop_headings: List<Text> = [
  "merchant name",
  "payee",
  "shop",
  "store",
  "vendor",
  "counterparty",
  "counter party",
  "description",
  "transaction description",
  "merchant",
  "name",
  "details",
  "narrative",
  "memo",
  "libelle",
]

const amount_headings: List<Text> = [
  "amount", "transaction amount", "price", "cost", "betrag", "montant",
]

const out_headings: List<Text> = ["debit", "withdrawal", "paid out", "money out", "outflow"]
const in_headings: List<Text> = ["credit", "deposit", "paid in", "money in", "inflow"]
const type_headings: List<Text> = ["transaction type", "type"]

// Such a column says which way the money went, or has signed amounts if no other column has any.
const two_way_headings: List<Text> = [
  "debit/credit", "credit/debit", "debit credit", "credit debit", "dr/cr", "cr/dr",
]

// If one of these comes next, as in "Debit Card" or "Store Number", the column is about that.
const other_subjects: List<Text> = [
  "#", "balance", "card", "category", "code", "currency", "date", "id", "limit", "no", "number",
  "type",
]

// This is none unless the row is one of headings.
pub fn parse_headings(row: Str) -> Headings? {
  folded = text_search.fold(row)
  if not folded.contains("dat") { return none }
  for separator in separators.bytes {
    names = split_cells(folded, separator).map(cell => "{cell.trim()}")
    headings = headings_named(as_money_in_and_out(names), separator) else continue

    // Two known words are thin evidence, since a purchase may be a "Date night" at "Shop Rite".
    if headings.names_price() or not has_date_or_price(row, separator) { return headings }
  }

  none
}

// Amount In and Amount Out are Money In and Money Out. With more words, they have to come as a
// pair, since "Amount in EUR" is just an amount.
fn as_money_in_and_out(names: [Text]) -> List<Text> {
  is_pair = ["in", "out"].all(way => names.any(name => is_amount_going(way, name)))
  names.map(name => {
    is_one_way = name is "amount in" | "amount out"
      or (is_pair and ["in", "out"].any(way => is_amount_going(way, name)))
    if is_one_way { "money{name.trim_prefix("amount")}" } else { copy name }
  })
}

fn is_amount_going(way: Str, name: Str) -> Bool {
  name.strip_prefix("amount ")?.cut_in(ascii_set(" (")).0 == way
}

fn headings_named(names: [Text], separator: csv.Separator) -> Headings? {
  if names.count(name => not name.is_empty()) < 3 { return none }
  if names.any(name => parse_date_cell(name) is not none) { return none }
  date = try date_position(names)
  two_way = positions(names, two_way_headings, unless: [])
  var headings = Headings {
    separator,
    count: names.size,
    date,
    shops: positions(names, shop_headings).filter(it => it != date),
    amount: positions(names, amount_headings).first() else two_way.first(),
    money_out: positions(names, out_headings).first_where(it => not two_way.has(it)),
    money_in: positions(names, in_headings).first_where(it => not two_way.has(it)),
    directions: positions(names, type_headings, unless: []) + two_way,
    currency: positions(names, ["currency"], unless: []).first(),
    paid_with: names.find("paid with"),
  }

  money_heading = cell(names, headings.money_out else headings.amount).upper_ascii()
  headings.usual_currency =
    money_heading.split_in(ascii_set(" ()")).filter_map(it => currency_symbol(it)).first() else ""
  if headings.shops.is_empty() { none } else { headings }
}

// A name that only begins with a heading doesn't count if that very heading is there too.
fn positions(names: [Text], known: [Text], unless: [Text] = other_subjects) -> List<Int> {
  exact = known.filter(heading => names.has(heading))
  known.filter_map(
    heading => names.find(heading) else names.find_where(
      name => is_headed(name, heading, unless) and not exact.any(it => name.starts_with(it))
    )
  )
}

fn is_headed(name: Str, heading: Str, unless: [Text]) -> Bool {
  rest = name.strip_prefix(heading) else return false
  not unless.has(rest.trim().cut_in(ascii_set(" .")).0)
}

// When a row was last updated is its date only if it has no other.
fn date_position(names: [Text]) -> Int? {
  names.find_where(name => name is "date" | "transaction date")
    else names.find("datum")
    else names.find_where(
      name => name.replace("update", "").contains("date") or name.contains("datum")
    )
    else names.find_where(name => name.contains("update"))
}

pub fn Headings.names_price(self) -> Bool { @amount is not none or @money_out is not none }

pub fn Headings.parse_row(self, row: Str) -> Entry fails Reason {
  cells = split_cells(row, @separator)

  // A row that doesn't fit was added by hand, or has a stray separator that shifts its cells.
  fits = cells.size >= 3 and (cells.find_last_where(it => not it.is_blank()) else 0) < @count
  if not fits { return parse_entry(row) }
  date = parse_date_cell(cell(cells, @date)) else return parse_entry(row)

  var amount = @amount_in(cells) else @unheaded_price(cells, row)
  if amount.currency.is_empty() { amount.currency = @currency_in(cells) }
  is_credit = @directions.any(it => cell(cells, it).lower_ascii() is "credit" | "cr" | "c")
  if is_credit { amount.sign = :money_in }
  shop = @shops.first_where(it => not cell(cells, it).is_empty()) else fail Reason.no_shop
  Entry { date, description: cell(cells, shop), amount }
}

fn Headings.currency_in(self, cells: [Text]) -> Text {
  written = cell(cells, @currency)
  if written.is_empty() or written.bytes.any(byte => byte.is_digit()) {
    @usual_currency
  } else {
    currency_symbol(written.upper_ascii()) else written
  }
}

fn Headings.amount_in(self, cells: [Text]) -> Amount? {
  if parse_amount_cell(cell(cells, @money_out)) is some(spent) and spent.cents > 0 {
    return Amount { ..spent, sign: as_debit(spent.sign) }
  }

  if parse_amount_cell(cell(cells, @money_in)) is some(received) and received.cents > 0 {
    return Amount { ..received, sign: :money_in }
  }

  parse_amount_cell(cell(cells, @amount))
}

// With no heading of its own, the price is found as in a row with no headings. But a shop such as
// 76 isn't the price, nor is a credit of 0.00, and under "Paid with", Credit is a card.
fn Headings.unheaded_price(self, cells: [Text], row: Str) -> Amount fails Reason {
  if @names_price() { fail Reason.no_amount }
  var candidates = List<Text?>()
  for at, text in cells {
    is_numbered_shop = @shops.has(at) and parse_amount_cell(text) is not none
    is_passed_over = is_numbered_shop or at == @money_in or at == @paid_with
    candidates.push(if is_passed_over { none } else { text })
  }

  price_among_cells(rejoin_cells(candidates, row, @separator))
}

table as_debit(sign: Sign) -> Sign {
  :money_in => :money_in
  :minus    => :minus_debit
  _         => :money_out
}

fn cell(cells: [Text], position: Int?) -> Text { cells.get(position else -1)?.trim() else "" }
