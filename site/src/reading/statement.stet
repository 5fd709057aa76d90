// Turns pasted text into purchases, and accounts for each row that isn't one.
import ../rules/purchase { Purchase, are_on_separate_lines }
import ../rules/shop { Shop }
import ./choices { Choices }
import ./entry { Reason }
import ./habits { Survey, survey_exports }
import ./parsed_text { ParsedRow, ParsedText, parse_text }
import ./rows { rows_of }
import ./saved_choices { SavedChoices }

// A row that isn't a purchase. `line` is the number of its first line.
pub data LeftOut { key line: Int, text: Text, reason: Reason }

pub type Statement {
  pub readonly purchases: List<Purchase> = [],
  pub readonly left_out: List<LeftOut> = [],
  pub readonly currency: Text,
  pub readonly survey: Survey,
  // These are the choices to keep with this text.
  pub readonly choices: Choices,
}
  claim are_on_separate_lines(@purchases)

// `prefers_month_first` is the reader's own custom, which settles dates that give no clue.
pub fn read_statement(
  text: Str,
  prefers_month_first: Bool = true,
  choices: Choices = Choices {},
) -> Statement {
  // Each row is one purchase or has one reason, under its first line. No other line has either.
  claim every number: Int {
    times_listed(result, number) == if rows_of(text).any(it => it.first == number) { 1 } else { 0 }
  }

  statement_of(parse_text(text), prefers_month_first, choices)
}

// This is read_statement, for text that was saved with its choices.
pub fn reopen_statement(text: Str, prefers_month_first: Bool, saved: SavedChoices) -> Statement {
  claim every number: Int {
    times_listed(result, number) == if rows_of(text).any(it => it.first == number) { 1 } else { 0 }
  }

  parsed = parse_text(text)
  statement_of(parsed, prefers_month_first, saved.open(parsed))
}

fn statement_of(parsed: ParsedText, prefers_month_first: Bool, choices: Choices) -> Statement {
  claim every number: Int {
    times_listed(result, number) == parsed.rows.count(it => it.line == number)
  }

  kept = choices.kept_for(parsed)
  survey = survey_exports(parsed, prefers_month_first, kept)
  var statement = Statement { currency: parsed.currency, survey, choices: kept }
  for at, row in parsed.rows {
    invariant every number: Int {
      times_listed(statement, number) == parsed.rows[..at].count(it => it.line == number)
    }

    prove times_listed(statement, row.line) == 0
    purchase = statement.purchase_on(row) catch reason {
      statement.left_out.push(LeftOut { line: row.line, text: row.text, reason })
      continue
    }

    statement.purchases.push(purchase)
  }

  statement
}

spec fn times_listed(statement: Statement, number: Int) -> Int {
  statement.purchases.count(it => it.line == number)
    + statement.left_out.count(it => it.line == number)
}

fn Statement.purchase_on(self, row: ParsedRow) -> Purchase fails Reason {
  claim if succeeds { result.line == row.line }

  entry = match row.content {
    :entry(found) => found
    :other(reason) => fail reason
  }

  export = @survey.exports.find_where(it => it.id.is_under(row.headings))
    else panic("every entry was surveyed")
  habits = @survey.exports[export].habits
  date = entry.date.read_as(habits.is_month_first) else fail Reason.no_date
  amount = entry.amount
  if amount.cents == 0 { fail Reason.no_amount }
  if not habits.is_spent(amount.sign) { fail Reason.money_in }
  if not amount.currency.is_empty() and amount.currency != @currency { fail Reason.other_currency }
  Purchase { line: row.line, export, date, shop: Shop(entry.description), cents: amount.cents }
}
