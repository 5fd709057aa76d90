// Turns pasted text into purchases, and accounts for each line that isn't one.
import json { Json }
import ../rules/purchase { Purchase, are_on_separate_lines }
import ../rules/shop { Shop }
import ./amounts { Sign }
import ./columns { Columns, parse_headings }
import ./entry { Entry, Reason, parse_entry }

// These are the things that a single line can't say about itself.
pub data Habits { is_month_first: Bool, is_minus_spent: Bool, is_minus_debit_spent: Bool }

// The person may overrule two of those guesses.
pub data Choices { is_month_first: Bool? = none, is_minus_spent: Bool? = none }
pub Choices is Json

pub data LeftOut { key line: Int, text: Text, reason: Reason }

pub type Statement {
  pub readonly purchases: List<Purchase> = [],
  pub readonly left_out: List<LeftOut> = [],
  pub readonly currency: Text,
  pub readonly habits: Habits,
  // These say whether there's any point in offering each choice.
  pub readonly has_unclear_dates: Bool,
  pub readonly has_mixed_signs: Bool,
}
  claim are_on_separate_lines(@purchases)

type Content = entry(Entry) | other(Reason)
data Line { number: Int, text: Text, content: Content }

// `prefers_month_first` is the reader's own custom, which settles dates that give no clue.
pub fn read_statement(
  text: Str,
  prefers_month_first: Bool = true,
  choices: Choices = Choices {},
) -> Statement {
  // Each line that isn't blank is one purchase or has one reason. No other line has either.
  claim every number: Int {
    times_listed(result, number) == if is_written_on(text, number) { 1 } else { 0 }
  }

  lines = parse_lines(text)
  entries =
    lines.filter_map(line => if line.content is :entry(entry) { some(copy entry) } else { none })
  var statement = survey(entries, prefers_month_first, choices)
  for at, line in lines {
    invariant every number: Int {
      times_listed(statement, number) == lines[..at].count(it => it.number == number)
    }

    prove times_listed(statement, line.number) == 0
    purchase = statement.purchase_on(line) catch reason {
      statement.left_out.push(LeftOut { line: line.number, text: line.text, reason })
      continue
    }

    statement.purchases.push(purchase)
  }

  statement
}

spec fn times_listed(statement: Statement, number: Int) -> Int {
  statement.purchases.count(it => it.line == number)
    + statement.left_out.count(it => it.line == number)
}

// Whether the text has a line with this number that isn't blank. The first is number 1.
spec fn is_written_on(text: Str, number: Int) -> Bool {
  lines = text.trim_prefix("\u{feff}").lines()
  1 <= number <= lines.size and not lines[number - 1].is_blank()
}

// Several exports may be pasted one after another, so any line may bring new headings.
fn parse_lines(text: Str) -> List<Line> {
  claim every number: Int {
    result.count(it => it.number == number) == if is_written_on(text, number) { 1 } else { 0 }
  }

  var lines = List<Line>(), columns: Columns? = none
  for i, line in text.trim_prefix("\u{feff}").lines() {
    invariant every number: Int {
      lines.count(it => it.number == number)
        == if number <= i and is_written_on(text, number) { 1 } else { 0 }
    }

    if line.is_blank() { continue }
    content = Content.entry(parse_line(line, edit columns)) catch reason { Content.other(reason) }
    lines.push(Line { number: i + 1, text: line.trim(), content })
  }

  lines
}

fn parse_line(line: Str, edit columns: Columns?) -> Entry fails Reason {
  if parse_headings(line) is some(headings) {
    columns = headings
    fail Reason.heading
  }

  if columns is some(known) { known.parse_row(line) } else { parse_entry(line) }
}

// Works out a statement's habits from all of its lines. It has no purchases yet.
fn survey(entries: [Entry], prefers_month_first: Bool, choices: Choices) -> Statement {
  only_month_first = entries.count(entry => entry.date.day_first is none)
  only_day_first = entries.count(entry => entry.date.month_first is none)
  is_tied = only_month_first == only_day_first
  seems_month_first = if is_tied { prefers_month_first } else { only_month_first > only_day_first }
  has_unclear_dates = is_tied and entries.any(it => it.date.month_first != it.date.day_first)

  // People pay more often than they're paid, so the commoner sign is the one for spending.
  minuses = entries.count(entry => entry.amount.sign == :minus)
  plains = entries.count(entry => entry.amount.sign == :plain)
  has_mixed_signs = minuses > 0 and plains > 0
  minus_debits = entries.count(entry => entry.amount.sign == :minus_debit)
  plain_debits = entries.count(entry => entry.amount.sign == :money_out)

  Statement {
    currency: commonest_currency(entries),
    habits: Habits {
      is_month_first: decide(seems_month_first, has_unclear_dates, choices.is_month_first),
      is_minus_spent: decide(minuses > plains, has_mixed_signs, choices.is_minus_spent),
      is_minus_debit_spent: minus_debits > plain_debits,
    },
    has_unclear_dates,
    has_mixed_signs,
  }
}

// A choice counts only while there's doubt, since it may have been made about other text.
fn decide(guess: Bool, is_in_doubt: Bool, choice: Bool?) -> Bool {
  if is_in_doubt { choice else guess } else { guess }
}

fn commonest_currency(entries: [Entry]) -> Text {
  var counts = Map<Text, Int>()
  for entry in entries { counts.get_or_insert(entry.amount.currency, 0) += 1 }
  counts.keys().filter(it => not it.is_empty()).max_by(it => counts[it]) else ""
}

fn Statement.purchase_on(self, line: Line) -> Purchase fails Reason {
  claim if succeeds { result.line == line.number }

  entry = match line.content {
    :entry(found) => found
    :other(reason) => fail reason
  }

  date = entry.date.read_as(@habits.is_month_first) else fail Reason.no_date
  amount = entry.amount
  if amount.cents == 0 { fail Reason.no_amount }
  if not @habits.is_spent(amount.sign) { fail Reason.money_in }
  if not amount.currency.is_empty() and amount.currency != @currency { fail Reason.other_currency }
  Purchase { line: line.number, date, shop: Shop(entry.description), cents: amount.cents }
}

fn Habits.is_spent(self, sign: Sign) -> Bool {
  match sign {
    :plain => not @is_minus_spent
    :minus => @is_minus_spent
    :money_out => true
    :minus_debit => @is_minus_debit_spent
    :money_in => false
  }
}
