// A bank writes one shop in many ways, such as "NETFLIX.COM 866-579" and "PAYPAL *Netflix". This
// finds the name under that noise.
import text_search

// Purchases are from the same shop if their keys are equal. The name is for people to read.
pub data Shop { key: Text, name: Text }

// Banks and payment services put these before a shop's name.
const leading_noise: List<Text> = [
  "ach", "card", "checkcard", "dd", "debit", "direct", "payment", "paypal", "pos", "pp", "purchase",
  "recurring", "sq", "to", "tst", "visa",
]

const trailing_noise: List<Text> = ["bill", "gmbh", "id", "inc", "llc", "ltd", "ppd", "web"]
const web_endings: List<Text> = [".com", ".co.uk", ".net", ".org"]
const separators = ascii_set(" \t*/,")
const punctuation = ascii_set_where(c => c is '!'..='/' | ':'..='@' | '['..='`' | '{'..='~')

pub fn Shop.new(description: Str) -> Shop {
  all_words = description.split_in(separators).filter(word => not word.is_empty())
  var words = all_words.filter(word => not is_reference(word)).map(without_web_address)
  while words.size > 1 and leading_noise.has(key_of(words[0])) { _ = words.remove(0) }
  while words.size > 1 and trailing_noise.has(key_of(words[words.size - 1])) { _ = words.pop() }

  // Some names look like nothing but noise, as "1-800-FLOWERS" does.
  key = key_of(words.join(""))
  if key.is_empty() {
    return Shop { key: text_search.fold(description), name: description }
  }

  Shop { key, name: words.map(without_shouting).join(" ") }
}

// An order number, a date or a branch's number differs from one charge to the next.
fn is_reference(word: Str) -> Bool {
  digits = word.bytes.count(byte => byte.is_digit())
  is_code =
    word.size >= 8 and word.split_in(ascii_set("0123456789")).count(it => not it.is_empty()) > 2
  word.starts_with("#") or digits >= 3 or digits == word.size or is_code
}

fn without_web_address(word: Str) -> Text {
  lower = word.lower_ascii()
  ending = web_endings.first_where(it => lower.ends_with(it)) else return word
  name = word.first_bytes(word.size - ending.size)
  if lower.starts_with("www.") { name.last_bytes(name.size - "www.".size) } else { name }
}

fn key_of(name: Str) -> Text {
  text_search.fold(name).split_in(punctuation).join("").replace("’", "")
}

// A word with no vowel is probably initials, such as "CVS", and keeps its capitals.
fn without_shouting(word: Str) -> Text {
  is_shouted = word.bytes.all(byte => byte < 128) and word == word.upper_ascii()
  if not is_shouted or not word.bytes.any(byte => "AEIOUY".has(byte)) { return word }
  "{word.first_bytes(1)}{word.last_bytes(word.size - 1).lower_ascii()}"
}
