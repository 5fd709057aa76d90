// Reads each row by the headings above it. That leaves open only what an export's habits decide,
// which is the order of a date's numbers and the meaning of a minus.
import ./entry { Entry, Reason }
import ./headings { Headings, parse_headings }
import ./rows { Row, rows_of }
import ./spaces { with_plain_spaces }
import ./unheaded { parse_entry }

pub type Content = entry(Entry) | other(Reason)

// `line` is the number of its first line, and `headings` is the nearest row of those above it.
pub data ParsedRow { line: Int, is_one_line: Bool, text: Text, headings: Text?, content: Content }

// `currency` is the statement's. If a row has two prices, its entry has the one in that currency.
pub type ParsedText { pub readonly rows: List<ParsedRow>, pub readonly currency: Text }
  claim every number: Int { @rows.count(it => it.line == number) <= 1 }

pub fn parse_text(text: Str) -> ParsedText {
  claim every number: Int {
    result.rows.count(it => it.line == number) == rows_of(text).count(it => it.first == number)
  }

  rows = parse_rows(rows_of(text))
  currency = commonest_currency(entries_by_headings(rows).values().flatten())
  ParsedText { rows: rows.map(it => priced_in(currency, it)), currency }
}

// Several exports may be pasted one after another, so any row may bring new headings.
fn parse_rows(rows: [Row]) -> List<ParsedRow> {
  claim every number: Int {
    result.count(it => it.line == number) == rows.count(it => it.first == number)
  }

  var parsed = List<ParsedRow>(), known: Headings? = none, headings: Text? = none
  for row in rows {
    text = row.text.trim()
    content = Content.entry(parse_row(row.text, edit known)) catch reason { Content.other(reason) }

    if content is :other(:heading) { headings = text }
    is_one_line = row.first == row.last
    parsed.push(ParsedRow { line: row.first, is_one_line, text, headings, content })
  }

  parsed
}

fn parse_row(written: Str, edit known: Headings?) -> Entry fails Reason {
  row = with_plain_spaces(written)
  if parse_headings(row) is some(headings) {
    known = headings
    fail Reason.heading
  }

  if known is some(headings) { headings.parse_row(row) } else { parse_entry(row) }
}

// An export is known by its row of headings. With none, it's known only by its own lines.
pub type ExportId = headings(Text) | lines(List<Text>)

pub fn ParsedText.export_under(self, headings: Text?) -> ExportId {
  if headings is some(row) { return :headings(row) }
  :lines(
    @rows.filter(it => it.headings is none and it.content is :entry(_)).map(it => copy it.text)
  )
}

pub fn ExportId.is_under(self, headings: Text?) -> Bool {
  match self {
    :headings(own) => headings == own
    :lines(_) => headings is none
  }
}

// There's a key for each export, in the order of their first entries.
pub fn entries_by_headings(rows: [ParsedRow]) -> Map<Text?, List<Entry>> {
  var by_headings = Map<Text?, List<Entry>>()
  for row in rows {
    if row.content is :entry(entry) { by_headings.get_or_insert(row.headings, []).push(entry) }
  }

  by_headings
}

// A tie goes to the one that's more often first in its row.
fn commonest_currency(entries: [Entry]) -> Text {
  var counts = Map<Text, Int>(), counts_first = Map<Text, Int>()
  for entry in entries {
    counts_first.get_or_insert(entry.amount.currency, 0) += 1
    counts.get_or_insert(entry.amount.currency, 0) += 1
    if entry.converted is some(other) { counts.get_or_insert(other.currency, 0) += 1 }
  }

  written = counts.keys().filter(it => not it.is_empty())
  written.max_by(it => (counts[it], counts_first.get(it) else 0)) else ""
}

fn priced_in(currency: Str, row: ParsedRow) -> ParsedRow {
  if row.content is :entry(entry)
      and entry.converted is some(other)
      and other.currency == currency {
    return ParsedRow { ..row, content: :entry(Entry { ..entry, amount: other, converted: none }) }
  }

  row
}
