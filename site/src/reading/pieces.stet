// What's the same in reading a row's cells and its words. A piece is one of those, or several that
// make up a date or an amount.
import csv
import ./amounts { Amount, parse_amount }
import ./dates { parse_date, parse_date_cell }

pub fn rejoin_cells(take cells: List<Text?>, row: Str, separator: csv.Separator) -> List<Text?> {
  may_be_cut_up = separator == ',' and not row.contains(`","`)
  if may_be_cut_up { rejoin(cells, ",") } else { cells }
}

// Splitting a row cuts up "Jan 3, 2026" and "1,200.00", so this puts them together again. A part
// that's none stays by itself.
pub fn rejoin(parts: [Text?], separator: Str) -> List<Text?> {
  var pieces = List<Text?>(), start = 0
  while start < parts.size {
    end = [start + 3, start + 2].first_where(
      it => it <= parts.size
        and joined(parts[start..it], separator) is some(piece)
        and is_date_or_amount(piece)
        and not cuts_into_full_date(parts, start, it, separator)
    ) else (start + 1)
    pieces.push(joined(parts[start..end], separator))
    start = end
  }

  pieces
}

fn joined(parts: [Text?], separator: Str) -> Text? {
  var text = try parts[0]
  for part in parts[1..] { text.add("{separator}{try part}") }
  text
}

// "Motel 6 Jan 15 2026" isn't dated 6 Jan 15. But "Rent 15 Jan 26 2000" is dated 15 Jan 26, since a
// number that's far from our time is likelier to be a price than a year.
fn cuts_into_full_date(parts: [Text?], start: Int, end: Int, separator: Str) -> Bool {
  // A row's first number can't end a name, so it's the day unless it's needed as the price.
  if start == 0 and parts.any(it => it is some(part) and has_cents(part)) { return false }
  for year_at in max(end, start + 3)..min(end + 2, parts.size) {
    if parts[year_at]?.trim().to_int() is not some(2001..=2049) { continue }
    if joined(parts[year_at - 2..year_at + 1], separator) is some(date) and is_date(date) {
      return true
    }
  }

  false
}

// A balance comes after the price, and a branch's number before it.
pub fn find_price(amounts: [Amount?]) -> Int? {
  amounts.find_where(it => it is some(amount) and amount.has_cents)
    else amounts.find_where(it => it is some(amount) and not amount.currency.is_empty())
    else amounts.find_last_where(it => it is not none)
}

// A number with cents that isn't the price is a balance.
pub fn is_name(text: Str) -> Bool {
  not has_cents(text) and text.trim() is not "" | "*" | "-" | "–" | "—"
}

pub fn is_date(text: Str) -> Bool { parse_date(text) is not none }
pub fn is_date_cell(text: Str) -> Bool { parse_date_cell(text) is not none }
fn is_date_or_amount(text: Str) -> Bool { is_date(text) or parse_amount(text) is not none }
fn has_cents(text: Str) -> Bool { parse_amount(text)?.has_cents == true }
