// How the page writes sums of money.

pub fn money_in(currency: Str, cents: Int) -> Text {
  number = "{(cents / 100).with_commas()}.{(cents % 100).zero_pad(2)}"
  is_word = currency.char_count() > 1 and not currency.ends_with("$")
  if is_word { "{currency}\u{a0}{number}" } else { "{currency}{number}" }
}
