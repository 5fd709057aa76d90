// Recognizes a month's name in a description, as in "January", "jan", "Sept", "15JAN" or "Jan-15".
import time

const names: List<Text> = time.month_names.map(name => name.lower_ascii())
const day_endings: List<Text> = ["", "st", "nd", "rd", "th"]
const marks = ascii_set_where(c => c is not '0'..='9' | 'a'..='z')

pub fn month_in(word: Str) -> time.Month? {
  lower = word.lower_ascii()
  bare = lower.trim_chars(marks)
  if spells(bare, "sept") { return 9 }
  1 + try names.find_where(name => spells(bare, name) or spells(bare, name.first_bytes(3)))
}

pub fn is_day_and_month(word: Str) -> Bool {
  word.bytes.any(byte => byte.is_digit()) and month_in(word) is not none
}

// Whether the word is this name, with or without a day joined to it.
fn spells(word: Str, name: Str) -> Bool {
  rest = word.strip_prefix(name) else word.strip_suffix(name) else return false
  day = rest.trim_chars(marks)
  day.is_empty() or day_endings.any(it => day.strip_suffix(it)?.parse_digits(10) is some(1..=31))
}

test month_in {
  "JANUARY"   => 1
  "31Dec"     => 12
  "(May-2nd)" => 5
  "Sept"      => 9
  "Market"    => none
  "Omar"      => none
  "Maré"      => none
  "Septic"    => none
  "Mar45"     => none
  "15"        => none
}
