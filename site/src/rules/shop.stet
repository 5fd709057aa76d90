// A bank writes one shop in many ways, such as "NETFLIX.COM 866-579" and "PAYPAL *Netflix". This
// finds the name under that noise.
import text_search
import time
import ./month_word { is_day_and_month, month_in }

// Purchases are from the same shop if their keys are equal. The name is for people to read.
pub data Shop { key: Text, name: Text }

// Banks and payment services put these before a shop's name.
const leading_noise: List<Text> = [
  "ach", "card", "checkcard", "dd", "debit", "direct", "payment", "paypal", "pos", "pp", "purchase",
  "recurring", "sq", "to", "tst", "visa",
]

const trailing_noise: List<Text> = ["bill", "gmbh", "id", "inc", "llc", "ltd", "ppd", "web"]
const number_labels: List<Text> = ["acct", "auth", "card", "check", "invoice", "order", "xxxx"]
const web_endings: List<Text> = [".com", ".co.uk", ".net", ".org"]
const separators = ascii_set(" \t*/,")
const punctuation = ascii_set_where(c => c is '!'..='/' | ':'..='@' | '['..='`' | '{'..='~')

pub fn Shop.new(description: Str) -> Shop {
  all_words = words_of(description)
  var words = without_references(all_words)
  while words.size > 1 and is_leading_noise(words[0]) { _ = words.remove(0) }
  drop_trailing_noise(edit words)

  // Some names look like nothing but noise, as "76" does, and a month may follow one.
  key = key_of(without_months(words).join(""))
  if key.is_empty() or (is_reference(all_words[0]) and words.all(it => month_in(it) is not none)) {
    return Shop { key: text_search.fold(without_months(all_words).join(" ")), name: description }
  }

  Shop { key, name: words.map(without_shouting).join(" ") }
}

// This shop's name, less any month that the others don't all have in the same place.
pub fn Shop.name_shared_with(self, others: [Shop]) -> Text {
  words = words_of(@name)
  mentions = months_among(words)
  shared =
    mentions.filter(mention => others.all(it => months_among(words_of(it.name)).has(mention)))
  if shared == mentions { @name } else { without_months(words, kept: shared).join(" ") }
}

fn words_of(text: Str) -> List<Text> {
  text.split_in(separators).filter(word => not word.is_empty()).map(word => copy word)
}

fn without_references(words: [Text]) -> List<Text> {
  var kept = List<Text>()
  for word in words {
    bare = without_web_address(word)
    is_name = not is_reference(word) or (is_numbered_name(bare) and begins_name(bare, kept))
    if is_name { kept.push(bare) }
  }

  kept
}

fn begins_name(word: Text, earlier: [Text]) -> Bool {
  earlier.all(is_leading_noise) or dated_prefix_size(earlier + [word]) == earlier.size
}

// How many words come before the name, if a day and month is among them, as in "15JAN POS NETFLIX".
// This is 0 if no name follows. A word such as PayPal is the name if no other is.
fn dated_prefix_size(words: [Text]) -> Int {
  date_at = words.find_where(is_day_and_month) else return 0
  name_at = words.find_where(is_plainly_a_name) else words.find_last_where(is_leading_noise) else 0
  if date_at < name_at { name_at } else { 0 }
}

fn is_plainly_a_name(word: Str) -> Bool {
  not (is_day_and_month(word) or is_leading_noise(word) or is_punctuation(word))
}

fn drop_trailing_noise(edit words: List<Text>) {
  while words.size > 1 and trailing_noise.has(key_of(words[words.size - 1])) { _ = words.pop() }
}

data Mention { position: Int, month: time.Month }

// A name's first word doesn't count, or April Salon and May Salon would be one shop.
fn months_among(words: [Text]) -> List<Mention> {
  var mentions = List<Mention>()
  prefix = dated_prefix_size(words)
  for position, word in words {
    if position == prefix { continue }
    month = month_in(word) else continue
    if position < prefix or not words[..position].all(is_punctuation) {
      mentions.push(Mention { position, month })
    }
  }

  mentions
}

fn without_months(words: [Text], kept: [Mention] = []) -> List<Text> {
  dropped = months_among(words).filter(mention => not kept.has(mention))
  if dropped.is_empty() { return words }
  var rest = words.list()
  prefix = dated_prefix_size(words)
  for mention in reverse dropped {
    if mention.position > prefix { _ = rest.remove(mention.position) }
  }

  // A day and month before the name takes the noise around it along.
  if dropped[0].position < prefix { rest.remove_range(0, prefix) }

  // The month may have come after a dash or other noise, as in "Acme Ltd - March".
  while rest.size > 1 and is_punctuation(rest[rest.size - 1]) { _ = rest.pop() }
  drop_trailing_noise(edit rest)
  rest
}

fn is_leading_noise(word: Str) -> Bool { leading_noise.has(key_of(word)) }
fn is_punctuation(word: Str) -> Bool { key_of(word) is "" | "–" | "—" }

// An order number, a date or a branch's number differs from one charge to the next.
fn is_reference(word: Str) -> Bool {
  digits = word.bytes.count(byte => byte.is_digit())
  is_code =
    word.size >= 8 and word.split_in(ascii_set("0123456789")).count(it => not it.is_empty()) > 2
  word.starts_with("#") or digits >= 3 or digits == word.size or is_code
}

// A name can begin with a word such as Life360, 500px or 1-800-FLOWERS.
fn is_numbered_name(word: Str) -> Bool {
  key = key_of(word)
  letters = key.trim_chars(ascii_set("0123456789"))
  if letters.bytes.any(byte => byte.is_digit()) or number_labels.has(letters) { return false }
  if key.strip_prefix(letters) is some(number) { return letters.size >= 4 and number.size == 3 }
  number = key.strip_suffix(letters) else return false
  letters.size >= 2 and (number.size == 3 or number == "1800") and not word.starts_with("#")
}

fn without_web_address(word: Str) -> Text {
  lower = word.lower_ascii()
  ending = web_endings.first_where(it => lower.ends_with(it)) else return word
  name = word.first_bytes(word.size - ending.size)
  if lower.starts_with("www.") { name.last_bytes(name.size - "www.".size) } else { name }
}

fn key_of(name: Str) -> Text {
  text_search.fold(name).split_in(punctuation).join("").replace("’", "")
}

// A word with no vowel is probably initials, such as "CVS", and keeps its capitals. So does
// LIFE360.
fn without_shouting(word: Str) -> Text {
  is_shouted = word.bytes.all(byte => byte < 128) and word == word.upper_ascii()
  if not is_shouted or is_reference(word) or not word.bytes.any(byte => "AEIOUY".has(byte)) {
    return word
  }

  "{word.first_bytes(1)}{word.last_bytes(word.size - 1).lower_ascii()}"
}
