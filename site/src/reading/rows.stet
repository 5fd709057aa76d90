// Splits pasted text into rows. A row is one line, unless a quoted cell holds line breaks.
import csv
import ./cells { separators, split_cells }
import ./unheaded { is_entry }

// `first` and `last` are its lines' numbers. In `text`, each line break has become a space.
pub data Row { first: Int, last: Int, text: Text }

pub fn rows_of(text: Str) -> List<Row> {
  // Each line that isn't blank belongs to exactly one row, and a row begins on such a line.
  claim every number: Int {
    if is_written_on(text, number) { result.count(it => it.first <= number <= it.last) == 1 }
  }

  claim every row in result { is_written_on(text, row.first) and row.first <= row.last }
  claim every number: Int { result.count(it => it.first == number) <= 1 }

  // No line is swallowed by another row, except between two quotes.
  claim every row in result {
    row.first == row.last or (has_quote_on(text, row.first) and has_quote_on(text, row.last))
  }

  lines = without_byte_order_mark(text).lines()
  endings = separators.bytes.map(separator => Endings(lines, separator))
  var rows = List<Row>(), at = 0
  while at < lines.size {
    invariant every number: Int {
      if is_written_on(text, number) {
        rows.count(it => it.first <= number <= it.last) == if number <= at { 1 } else { 0 }
      }
    }

    if lines[at].is_blank() {
      at += 1
      continue
    }

    last = last_line_of_row(lines, at, endings)
    written = joined(lines[at..last + 1])
    rows.push(Row { first: at + 1, last: last + 1, text: without_byte_order_mark(written) })
    at = last + 1
  }

  rows
}

// A file may begin with one, and so may any row, since a file can be put below another.
fn without_byte_order_mark(text: Str) -> Str { text.trim_prefix("\u{feff}") }

// Whether the text has a line with this number that isn't blank. The first is number 1.
pub spec fn is_written_on(text: Str, number: Int) -> Bool {
  lines = text.trim_prefix("\u{feff}").lines()
  1 <= number <= lines.size and not lines[number - 1].is_blank()
}

spec fn has_quote_on(text: Str, number: Int) -> Bool {
  lines = text.trim_prefix("\u{feff}").lines()
  1 <= number <= lines.size and lines[number - 1].has('"')
}

fn joined(lines: [Str]) -> Text { lines.map(line => "{line}").join(" ") }

fn last_line_of_row(lines: [Str], first: Int, endings: [Endings]) -> Int {
  proved require 0 <= first < lines.size and endings.all(it => it.are_for(lines))
  claim first <= result < lines.size
  claim result == first or (lines[first].has('"') and lines[result].has('"'))

  if not lines[first].has('"') { return first }
  for it in endings {
    if place_after(lines[first], it.separator, :cell_start) != :quoted { continue }
    last = it.last_lines[first + 1] else continue

    // With fewer than three cells, this may be a list of purchases that was copied in quotes.
    count = split_cells(joined(lines[first..last + 1]), it.separator).size
    if count >= 3 or not is_entry(lines[first]) { return last }
  }

  first
}

// `last_lines` says where a row would end, if it were inside quotes at the start of each line. It's
// none if they wouldn't be closed as CSV requires. Working backward looks at each line just once.
data Endings { separator: csv.Separator, last_lines: List<Int?> }

spec fn Endings.are_for(self, lines: [Str]) -> Bool {
  @last_lines.size == lines.size + 1 and every at, ending in @last_lines {
    if ending is some(last) { at <= last < lines.size and lines[last].has('"') }
  }
}

fn Endings.new(lines: [Str], separator: csv.Separator) -> Endings {
  claim result.are_for(lines)

  var last_lines: List<Int?> = List.filled(lines.size + 1, none)
  for at, line in reverse lines {
    place = if line.has('"') { place_after(line, separator, :quoted) } else { Place.quoted }
    last_lines[at] = match place {
      :quoted => last_lines[at + 1]
      :malformed => none
      else => at
    }
  }

  Endings { separator, last_lines }
}

// Where a reader of CSV is. The quote that it's just after may yet be the first of a doubled one.
type Place = cell_start | unquoted | quoted | just_after_quote | closed | malformed
type CharKind = quote | separator | space | other

// As in split_cells, a quoted cell may have spaces around it, and any other may hold a quote.
table next_place(place: Place, kind: CharKind) -> Place {
  :malformed                   | _          => :malformed
  :quoted                      | :quote     => :just_after_quote
  :quoted                      | _          => :quoted
  _                            | :separator => :cell_start
  :cell_start                  | :space     => :cell_start
  :cell_start                  | :quote     => :quoted
  :cell_start or :unquoted     | _          => :unquoted
  :just_after_quote            | :quote     => :quoted
  :just_after_quote or :closed | :space     => :closed
  _                            | _          => :malformed
}

fn place_after(line: Str, separator: csv.Separator, start: Place) -> Place {
  var place = start
  for byte in line.bytes {
    place = next_place(place, kind_of(byte, separator))
    if place == :malformed { break }
  }

  place
}

fn kind_of(byte: u8, separator: csv.Separator) -> CharKind {
  if byte == separator { return :separator }
  if byte == '"' { :quote } else if byte.is_space() { :space } else { :other }
}
