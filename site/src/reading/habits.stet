// Guesses how each export writes its dates and its spending, unless the person has chosen.
import ./amounts { Sign }
import ./choices { Choices }
import ./entry { Entry }
import ./parsed_text { ExportId, ParsedText, entries_by_headings }

// These are the things that a single row can't say about itself.
pub data Habits { is_month_first: Bool, is_minus_spent: Bool, is_minus_debit_spent: Bool }

pub fn Habits.is_spent(self, sign: Sign) -> Bool {
  match sign {
    :plain => not @is_minus_spent
    :minus => @is_minus_spent
    :money_out => true
    :minus_debit => @is_minus_debit_spent
    :money_in => false
  }
}

// The rows under one row of headings come from one bank, and share its habits.
pub data Export { id: ExportId, habits: Habits }

pub data Survey {
  exports: List<Export>,
  // This is for the exports whose own dates give no clue.
  is_month_first: Bool,
  // These say whether there's any point in offering each choice.
  has_unclear_dates: Bool,
  has_mixed_signs: Bool,
}

// Each export is judged by its own rows, or else by all of them.
pub fn survey_exports(parsed: ParsedText, prefers_month_first: Bool, choices: Choices) -> Survey {
  by_headings = entries_by_headings(parsed.rows)
  all = by_headings.values().flatten()
  has_unclear_dates = by_headings.any((_, entries) => are_dates_unclear(entries))
  usual_order = seems_month_first(all) else prefers_month_first
  is_month_first = decide(usual_order, has_unclear_dates, choices.is_month_first)
  has_mixed_signs = count_of_sign(all, :minus) > 0 and count_of_sign(all, :plain) > 0
  usual_sign = seems_minus_spent(all) else false

  var exports = List<Export>()
  for headings, entries in by_headings {
    id = parsed.export_under(headings)
    likely_sign = seems_minus_spent(entries) else usual_sign
    habits = Habits {
      is_month_first: seems_month_first(entries) else is_month_first,
      is_minus_spent: decide(likely_sign, has_mixed_signs, choices.is_minus_spent_in(id)),
      is_minus_debit_spent: count_of_sign(entries, :minus_debit)
        > count_of_sign(entries, :money_out),
    }

    exports.push(Export { id, habits })
  }

  Survey { exports, is_month_first, has_unclear_dates, has_mixed_signs }
}

fn seems_month_first(entries: [Entry]) -> Bool? {
  vote(
    entries.count(it => it.date.day_first is none),
    entries.count(it => it.date.month_first is none),
  )
}

fn are_dates_unclear(entries: [Entry]) -> Bool {
  seems_month_first(entries) is none and entries.any(it => it.date.month_first != it.date.day_first)
}

// People pay more often than they're paid, so the commoner sign is the one for spending.
fn seems_minus_spent(entries: [Entry]) -> Bool? {
  vote(count_of_sign(entries, :minus), count_of_sign(entries, :plain))
}

fn count_of_sign(entries: [Entry], sign: Sign) -> Int {
  entries.count(it => it.amount.sign == sign)
}

fn vote(ayes: Int, noes: Int) -> Bool? {
  if ayes == noes { none } else { ayes > noes }
}

// A choice counts only while there's doubt, since it may have been made about other text.
fn decide(guess: Bool, is_in_doubt: Bool, choice: Bool?) -> Bool {
  if is_in_doubt { choice else guess } else { guess }
}
