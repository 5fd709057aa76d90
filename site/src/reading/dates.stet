// Reads a date in the ways that banks and people write one.
import time { Date }

// 03/04/2026 is in March to some people and in April to others, and only the rest of a statement
// can say which. So a date is read both ways. Most forms give the same answer twice.
pub data WrittenDate { month_first: Date?, day_first: Date? }

pub fn WrittenDate.read_as(self, is_month_first: Bool) -> Date? {
  if is_month_first { @month_first } else { @day_first }
}

const separators = ascii_set(" -/.,")

pub fn parse_date(text: Str) -> WrittenDate? {
  if not text.bytes.any(byte => byte.is_digit()) { return none }
  bare = without_time(text.lower_ascii())
  written = try (parse_numbers(bare) else parse_with_month_name(bare))
  if written.month_first is none and written.day_first is none { return none }
  written
}

// A cell may begin with the weekday. Among words, that could be the end of Ruby Tuesday.
pub fn parse_date_cell(text: Str) -> WrittenDate? {
  (first, rest) = text.trim().cut(' ')
  if rest is some(date) and is_weekday(first) { parse_date(date) } else { parse_date(text) }
}

const weekdays: List<Text> = [
  "monday", "tuesday", "wednesday", "thursday", "friday", "saturday", "sunday",
]

pub fn is_weekday(word: Str) -> Bool {
  bare = word.trim_chars(separators).lower_ascii()
  bare.size >= 3 and weekdays.any(name => name.starts_with(bare))
}

fn without_time(text: Str) -> Text {
  (before, after) = text.cut(':')
  has_time = after is some(rest) and rest.trim_chars(ascii_set("0123456789:.+- ampzutc")).is_empty()
  if not has_time { return text.trim() }
  before.trim_end_chars(ascii_set("0123456789")).trim_end_chars(ascii_set("t, "))
}

fn parse_numbers(text: Str) -> WrittenDate? {
  mark = try ["-", "/", "."].first_where(it => text.count(it) == 2)
  [a, b, c] = text.split_text(mark) else return none
  if a.size == 4 { return either_way(date_of(a, try b.parse_digits(10), c)) }
  WrittenDate {
    month_first: date_of(c, try a.parse_digits(10), b),
    day_first: date_of(c, try b.parse_digits(10), a),
  }
}

fn parse_with_month_name(text: Str) -> WrittenDate? {
  [a, b, year] = text.split_in(separators).filter(part => not part.is_empty()) else return none
  if month_named(b) is some(month) { return either_way(date_of(year, month, a)) }

  // With a short year, the end of "Sallie May 15.49" would be a date.
  if year.size != 4 { return none }
  either_way(date_of(year, try month_named(a), b))
}

fn month_named(word: Str) -> Int? {
  if word.size < 3 { return none }
  1 + try time.month_names.find_where(name => name.lower_ascii().starts_with(word))
}

// A year far from ours is a slip of the finger, or else isn't a year at all.
fn date_of(year: Str, month: Int, day: Str) -> Date? {
  full_year = try (if year.size == 2 { "20{year}" } else { "{year}" }).parse_digits(10)
  if not (1970 <= full_year <= 2099) { return none }
  ending = ["st", "nd", "rd", "th"].first_where(it => day.ends_with(it)) else ""
  Date.of(full_year, month, try day.trim_suffix(ending).parse_digits(10))
}

fn either_way(date: Date?) -> WrittenDate { WrittenDate { month_first: date, day_first: date } }
