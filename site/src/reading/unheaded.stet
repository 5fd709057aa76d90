// Finds the date, the shop and the amount in a row that has no headings to go by.
import csv
import ./among_cells { entry_among_cells, holds_date, is_plainly_money }
import ./among_words { entry_among_words }
import ./cells { separators, split_cells }
import ./entry { Entry, Reason }
import ./pieces { rejoin_cells }

// A row has cells if a separator cuts it into three or more, with a date among them.
pub fn parse_entry(row: Str) -> Entry fails Reason {
  for separator in separators.bytes {
    cells = rejoin_cells(split_cells(row, separator).map(it => some(copy it)), row, separator)
    if cells.size >= 3 and cells.any(holds_date) { return entry_among_cells(cells) }
  }

  entry_among_words(row)
}

pub fn is_entry(row: Str) -> Bool {
  _ = parse_entry(row) catch _ { return false }
  true
}

pub fn has_date_or_price(row: Str, separator: csv.Separator) -> Bool {
  _ = parse_entry(row) catch reason {
    return reason != :no_date or split_cells(row, separator).any(is_plainly_money)
  }

  true
}
