// Text that's copied from a web page often has no-break spaces.

const digits = ascii_set("0123456789")
const date_marks = ascii_set("-/.")

// Each becomes a plain space, unless it holds an amount together, as in - 1 200,50.
pub fn with_plain_spaces(line: Str) -> Text {
  uniform = line.replace("\u{202f}", "\u{a0}")
  var text = ""
  for i, part in uniform.split_text("\u{a0}") {
    if i > 0 {
      text.add(if is_within_amount(text, part) { "\u{a0}" } else { " " })
    }

    text.add(part)
  }

  text
}

fn is_within_amount(before: Str, after: Str) -> Bool {
  digits_after = after.bytes.skip(0, digits)
  if ["+", "-", "−", "–"].any(sign => before.ends_with(sign)) { return digits_after > 0 }
  stem = before.trim_end_chars(digits)
  ends_a_date = stem.trim_end_chars(date_marks).bytes.last()?.is_digit() == true
  digits_after == 3 and before.size - stem.size is 1..=3 and not ends_a_date
}

test with_plain_spaces {
  "Jan\u{a0}3\u{a0}2026"       => "Jan 3 2026"
  "2026-01-03\u{a0}120.00"     => "2026-01-03 120.00"
  "+\u{a0}1\u{202f}200\u{a0}€" => "+\u{a0}1\u{a0}200 €"
}
