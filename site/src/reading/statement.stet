// Turns pasted text into purchases, and accounts for each row that isn't one.
import ../rules/purchase { Purchase, are_on_separate_lines }
import ../rules/shop { Shop }
import ./amounts { Sign }
import ./choices { Choices }
import ./entry { Entry, Reason }
import ./parsed_text { ExportId, ParsedRow, ParsedText, entries_by_headings, parse_text }
import ./rows { rows_of }
import ./saved_choices { SavedChoices }

// These are the things that a single line can't say about itself.
pub data Habits { is_month_first: Bool, is_minus_spent: Bool, is_minus_debit_spent: Bool }

// The rows under one row of headings come from one bank, and share its habits.
pub data Export { id: ExportId, habits: Habits }

pub data LeftOut { key line: Int, text: Text, reason: Reason }

pub type Statement {
  pub readonly purchases: List<Purchase> = [],
  pub readonly left_out: List<LeftOut> = [],
  pub readonly currency: Text,
  pub readonly exports: List<Export>,
  // These are the choices to keep with this text.
  pub readonly choices: Choices,
  // This is for the exports whose own dates give no clue.
  pub readonly is_month_first: Bool,
  // These say whether there's any point in offering each choice.
  pub readonly has_unclear_dates: Bool,
  pub readonly has_mixed_signs: Bool,
}
  claim are_on_separate_lines(@purchases)

// `prefers_month_first` is the reader's own custom, which settles dates that give no clue.
pub fn read_statement(
  text: Str,
  prefers_month_first: Bool = true,
  choices: Choices = Choices {},
) -> Statement {
  // Each row is one purchase or has one reason, under its first line. No other line has either.
  claim every number: Int {
    times_listed(result, number) == if rows_of(text).any(it => it.first == number) { 1 } else { 0 }
  }

  statement_of(parse_text(text), prefers_month_first, choices)
}

// This is read_statement, for text that was saved with its choices.
pub fn reopen_statement(text: Str, prefers_month_first: Bool, saved: SavedChoices) -> Statement {
  claim every number: Int {
    times_listed(result, number) == if rows_of(text).any(it => it.first == number) { 1 } else { 0 }
  }

  parsed = parse_text(text)
  statement_of(parsed, prefers_month_first, saved.open(parsed))
}

fn statement_of(parsed: ParsedText, prefers_month_first: Bool, choices: Choices) -> Statement {
  claim every number: Int {
    times_listed(result, number) == parsed.rows.count(it => it.line == number)
  }

  rows = parsed.rows
  var statement = survey(parsed, prefers_month_first, choices.kept_for(parsed))
  for at, row in rows {
    invariant every number: Int {
      times_listed(statement, number) == rows[..at].count(it => it.line == number)
    }

    prove times_listed(statement, row.line) == 0
    purchase = statement.purchase_on(row) catch reason {
      statement.left_out.push(LeftOut { line: row.line, text: row.text, reason })
      continue
    }

    statement.purchases.push(purchase)
  }

  statement
}

spec fn times_listed(statement: Statement, number: Int) -> Int {
  statement.purchases.count(it => it.line == number)
    + statement.left_out.count(it => it.line == number)
}

// Works out each export's habits from its own lines, or else from all. It has no purchases yet.
fn survey(parsed: ParsedText, prefers_month_first: Bool, choices: Choices) -> Statement {
  claim result.purchases.is_empty() and result.left_out.is_empty()

  by_headings = entries_by_headings(parsed.rows)
  all = by_headings.values().flatten()
  has_unclear_dates = by_headings.any((_, entries) => are_dates_unclear(entries))
  usual_order = seems_month_first(all) else prefers_month_first
  is_month_first = decide(usual_order, has_unclear_dates, choices.is_month_first)
  has_mixed_signs = count_of_sign(all, :minus) > 0 and count_of_sign(all, :plain) > 0
  usual_sign = seems_minus_spent(all) else false

  var exports = List<Export>()
  for headings, entries in by_headings {
    id = parsed.export_under(headings)
    habits = Habits {
      is_month_first: seems_month_first(entries) else is_month_first,
      is_minus_spent: decide(
        seems_minus_spent(entries) else usual_sign,
        has_mixed_signs,
        choices.is_minus_spent_in(id),
      ),
      is_minus_debit_spent: count_of_sign(entries, :minus_debit)
        > count_of_sign(entries, :money_out),
    }

    exports.push(Export { id, habits })
  }

  Statement {
    currency: parsed.currency,
    exports,
    choices,
    is_month_first,
    has_unclear_dates,
    has_mixed_signs,
  }
}

fn seems_month_first(entries: [Entry]) -> Bool? {
  vote(
    entries.count(it => it.date.day_first is none),
    entries.count(it => it.date.month_first is none),
  )
}

fn are_dates_unclear(entries: [Entry]) -> Bool {
  seems_month_first(entries) is none and entries.any(it => it.date.month_first != it.date.day_first)
}

// People pay more often than they're paid, so the commoner sign is the one for spending.
fn seems_minus_spent(entries: [Entry]) -> Bool? {
  vote(count_of_sign(entries, :minus), count_of_sign(entries, :plain))
}

fn count_of_sign(entries: [Entry], sign: Sign) -> Int {
  entries.count(it => it.amount.sign == sign)
}

fn vote(ayes: Int, noes: Int) -> Bool? {
  if ayes == noes { none } else { ayes > noes }
}

// A choice counts only while there's doubt, since it may have been made about other text.
fn decide(guess: Bool, is_in_doubt: Bool, choice: Bool?) -> Bool {
  if is_in_doubt { choice else guess } else { guess }
}

fn Statement.purchase_on(self, row: ParsedRow) -> Purchase fails Reason {
  claim if succeeds { result.line == row.line }

  entry = match row.content {
    :entry(found) => found
    :other(reason) => fail reason
  }

  export =
    @exports.find_where(it => it.id.is_under(row.headings)) else panic("every entry was surveyed")
  habits = @exports[export].habits
  date = entry.date.read_as(habits.is_month_first) else fail Reason.no_date
  amount = entry.amount
  if amount.cents == 0 { fail Reason.no_amount }
  if not habits.is_spent(amount.sign) { fail Reason.money_in }
  if not amount.currency.is_empty() and amount.currency != @currency { fail Reason.other_currency }
  Purchase { line: row.line, export, date, shop: Shop(entry.description), cents: amount.cents }
}

fn Habits.is_spent(self, sign: Sign) -> Bool {
  match sign {
    :plain => not @is_minus_spent
    :minus => @is_minus_spent
    :money_out => true
    :minus_debit => @is_minus_debit_spent
    :money_in => false
  }
}
