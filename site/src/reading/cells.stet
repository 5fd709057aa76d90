// Splits a row into cells, as CSV does.
import csv

// These are tried in order. A comma is last, since dates and prices have commas of their own.
pub const separators = "\t;|,"

pub fn split_cells(row: Str, separator: csv.Separator) -> List<Text> {
  if not row.has('"') { return row.split(separator).list().map(cell => copy cell) }
  leniency = csv.Leniency { quotes: :allow_bare, trim_around_quotes: true }
  rows = csv.rows(csv.repair(row, separator, leniency), separator) catch _ { return [] }
  rows.first() else []
}
