// Turns pasted text into purchases, and accounts for each row that isn't one.
import json { Json }
import ../rules/purchase { Purchase, are_on_separate_lines }
import ../rules/shop { Shop }
import ./amounts { Sign }
import ./columns { parse_headings }
import ./entry { Entry, Reason }
import ./parsed_text { ParsedRow, ParsedText, entries_by_headings, parse_text }
import ./rows { rows_of }
import ./spaces { with_plain_spaces }

// These are the things that a single line can't say about itself.
pub data Habits { is_month_first: Bool, is_minus_spent: Bool, is_minus_debit_spent: Bool }

// The lines under one row of headings come from one bank, and share its habits. `headings` is none
// for the lines before any.
pub data Source { headings: Text?, habits: Habits }

// The person may overrule two of those guesses. A sign is chosen for a source's headings, and if
// those are empty, for `unheaded_lines`. Only older saves have `is_minus_spent`, which is about the
// first source in the text that it was saved with.
pub data Choices {
  is_month_first: Bool? = none,
  is_minus_spent: Bool? = none,
  is_minus_spent_under: Map<Text, Bool> = Map(),
  unheaded_lines: List<Text> = [],
}

pub Choices is Json

// `unheaded_lines` are those that the text has now.
pub fn Choices.choose_sign(
  edit self,
  headings: Text?,
  unheaded_lines: [Text],
  is_minus_spent: Bool,
) {
  @is_minus_spent_under[headings else ""] = is_minus_spent
  if headings is none { @unheaded_lines = unheaded_lines }
}

pub data LeftOut { key line: Int, text: Text, reason: Reason }

pub type Statement {
  pub readonly purchases: List<Purchase> = [],
  pub readonly left_out: List<LeftOut> = [],
  pub readonly currency: Text,
  pub readonly sources: List<Source>,
  pub readonly unheaded_lines: List<Text>,
  // These are the choices to keep with this text.
  pub readonly choices: Choices,
  // This is for the sources whose own dates give no clue.
  pub readonly is_month_first: Bool,
  // These say whether there's any point in offering each choice.
  pub readonly has_unclear_dates: Bool,
  pub readonly has_mixed_signs: Bool,
}
  claim are_on_separate_lines(@purchases)

// `prefers_month_first` is the reader's own custom, which settles dates that give no clue.
pub fn read_statement(
  text: Str,
  prefers_month_first: Bool = true,
  choices: Choices = Choices {},
) -> Statement {
  // Each row is one purchase or has one reason, under its first line. No other line has either.
  claim every number: Int {
    times_listed(result, number) == if rows_of(text).any(it => it.first == number) { 1 } else { 0 }
  }

  parsed = parse_text(text)
  rows = parsed.rows
  var statement = survey(parsed, prefers_month_first, choices.settled(rows))
  for at, row in rows {
    invariant every number: Int {
      times_listed(statement, number) == rows[..at].count(it => it.line == number)
    }

    prove times_listed(statement, row.line) == 0
    purchase = statement.purchase_on(row) catch reason {
      statement.left_out.push(LeftOut { line: row.line, text: row.text, reason })
      continue
    }

    statement.purchases.push(purchase)
  }

  statement
}

spec fn times_listed(statement: Statement, number: Int) -> Int {
  statement.purchases.count(it => it.line == number)
    + statement.left_out.count(it => it.line == number)
}

// Lines that a sign was chosen for are forgotten as they leave the text, and the choice with the
// last.
fn Choices.settled(self, rows: [ParsedRow]) -> Choices {
  var settled = Choices { ..self, is_minus_spent: none }
  if @is_minus_spent is some(sign) {
    for headings in first_source_of_older_save(rows) {
      settled.choose_sign(headings, unheaded_lines_in(rows), sign)
    }
  }

  if settled.unheaded_lines.is_empty() { return settled }
  present = Set.of(rows.map(it => copy it.text))
  settled.unheaded_lines.retain(line => present.has(line))
  if settled.unheaded_lines.is_empty() { _ = settled.is_minus_spent_under.swap_remove("") }
  settled
}

// The page that made such a save couldn't read a row of several lines, and it took all the lines
// before any headings that name a price for one source.
fn first_source_of_older_save(rows: [ParsedRow]) -> List<Text?> {
  readable = rows.filter(it => it.is_one_line and it.content is :entry(_))
  sources = readable.group_by(it => copy it.headings).keys()
  first_priced = sources.find_where(
    it => it is some(row) and parse_headings(with_plain_spaces(row))?.names_price() == true
  )
  sources.first_items(max(1, first_priced else sources.size)).list()
}

fn unheaded_lines_in(rows: [ParsedRow]) -> List<Text> {
  rows.filter(it => it.headings is none and it.content is :entry(_)).map(it => copy it.text)
}

fn Choices.sign_for(self, under: Text?, unheaded_lines: [Text]) -> Bool? {
  headings = under else ""
  if under is none {
    chosen_for = Set.of(@unheaded_lines)
    if not unheaded_lines.any(line => chosen_for.has(line)) { return none }
  }

  // An older save may have kept a byte-order mark in the headings.
  @is_minus_spent_under.get(headings) else @is_minus_spent_under.get("\u{feff}{headings}")
}

// Works out each source's habits from its own lines, or else from all. It has no purchases yet.
fn survey(parsed: ParsedText, prefers_month_first: Bool, choices: Choices) -> Statement {
  claim result.purchases.is_empty() and result.left_out.is_empty()

  by_headings = entries_by_headings(parsed.rows)
  all = by_headings.values().flatten()
  has_unclear_dates = by_headings.any((_, entries) => are_dates_unclear(entries))
  usual_order = seems_month_first(all) else prefers_month_first
  is_month_first = decide(usual_order, has_unclear_dates, choices.is_month_first)
  has_mixed_signs = count_of_sign(all, :minus) > 0 and count_of_sign(all, :plain) > 0
  usual_sign = seems_minus_spent(all) else false

  unheaded_lines = unheaded_lines_in(parsed.rows)
  var sources = List<Source>()
  for headings, entries in by_headings {
    habits = Habits {
      is_month_first: seems_month_first(entries) else is_month_first,
      is_minus_spent: decide(
        seems_minus_spent(entries) else usual_sign,
        has_mixed_signs,
        choices.sign_for(headings, unheaded_lines),
      ),
      is_minus_debit_spent: count_of_sign(entries, :minus_debit)
        > count_of_sign(entries, :money_out),
    }

    sources.push(Source { headings, habits })
  }

  Statement {
    currency: parsed.currency,
    sources,
    unheaded_lines,
    choices,
    is_month_first,
    has_unclear_dates,
    has_mixed_signs,
  }
}

fn seems_month_first(entries: [Entry]) -> Bool? {
  vote(
    entries.count(it => it.date.day_first is none),
    entries.count(it => it.date.month_first is none),
  )
}

fn are_dates_unclear(entries: [Entry]) -> Bool {
  seems_month_first(entries) is none and entries.any(it => it.date.month_first != it.date.day_first)
}

// People pay more often than they're paid, so the commoner sign is the one for spending.
fn seems_minus_spent(entries: [Entry]) -> Bool? {
  vote(count_of_sign(entries, :minus), count_of_sign(entries, :plain))
}

fn count_of_sign(entries: [Entry], sign: Sign) -> Int {
  entries.count(it => it.amount.sign == sign)
}

fn vote(ayes: Int, noes: Int) -> Bool? {
  if ayes == noes { none } else { ayes > noes }
}

// A choice counts only while there's doubt, since it may have been made about other text.
fn decide(guess: Bool, is_in_doubt: Bool, choice: Bool?) -> Bool {
  if is_in_doubt { choice else guess } else { guess }
}

fn Statement.purchase_on(self, row: ParsedRow) -> Purchase fails Reason {
  claim if succeeds { result.line == row.line }

  entry = match row.content {
    :entry(found) => found
    :other(reason) => fail reason
  }

  export =
    @sources.find_where(it => it.headings == row.headings) else panic("every entry was surveyed")
  habits = @sources[export].habits
  date = entry.date.read_as(habits.is_month_first) else fail Reason.no_date
  amount = entry.amount
  if amount.cents == 0 { fail Reason.no_amount }
  if not habits.is_spent(amount.sign) { fail Reason.money_in }
  if not amount.currency.is_empty() and amount.currency != @currency { fail Reason.other_currency }
  Purchase { line: row.line, export, date, shop: Shop(entry.description), cents: amount.cents }
}

fn Habits.is_spent(self, sign: Sign) -> Bool {
  match sign {
    :plain => not @is_minus_spent
    :minus => @is_minus_spent
    :money_out => true
    :minus_debit => @is_minus_debit_spent
    :money_in => false
  }
}
