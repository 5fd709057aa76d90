import ./statement { read_statement, reopen_statement }

const for_the_first_export = SavedChoices { for_first_export: true }

const notes_and_bank = """
  2026-01-03,Cafe,4.00
  2026-01-04,Bus,-2.00
  Date,Payee,Amount
  2026-01-05,Gym,-40.00
  2026-01-06,Pay,2000.00
  """

test "choices are saved, and opened, in the form that browsers already hold" {
  stored = `{"is_month_first":false,"is_minus_spent_under":{"Date,Payee,Amount":true,"":false},`
    + `"unheaded_lines":["2026-01-03,Cafe,4.00"]}`
  statement = reopen_statement(notes_and_bank, true, json.decode<SavedChoices>(stored))
  expect statement.purchases.map(it => it.cents) == [400, 4000]
  expect json.encode(SavedChoices(statement.choices)) == stored
}

test "any choices open as they were saved" {
  text = notes_and_bank.replace("Date", each("Date", "\u{feff}Date", " \u{feff}Date"))
  var choices = Choices { is_month_first: each(none, some(true), some(false)) }
  for export in read_statement(text).survey.exports {
    if each(true, false) { choices.choose_sign(export.id, each(true, false)) }
  }

  expect reopen_statement(text, true, SavedChoices(choices)) == read_statement(text, true, choices)
}

test "choices open as they were saved, though their exports have since been replaced" {
  starts = ["Date", "\u{feff}Date", " \u{feff}Date", " \u{feff}\u{feff}Date", "Posting Date"]
  var choices = Choices {}
  for export in read_statement(notes_and_bank.replace("Date", starts[each(0..5)])).survey.exports {
    choices.choose_sign(export.id, each(true, false))
  }

  text = notes_and_bank.replace("Date", starts[each(0..5)])
  preview = read_statement(text, true, choices)
  stored = json.encode(SavedChoices(preview.choices))
  expect reopen_statement(text, true, json.decode<SavedChoices>(stored)) == preview
}

test "a choice stays with headings that have a byte-order mark" {
  bank = "\u{feff}Date,Payee,Amount\n2026-01-05,Gym,-40.00\n2026-01-06,Pay,2000.00"
  saved = each(for_the_first_export, SavedChoices {
    is_minus_spent_under: Map.of(bank.lines()[..1], it => ("{it}", true)),
  })

  choices = reopen_statement(bank, true, saved).choices
  statement = read_statement("2026-01-02 Market 12.00\n{bank}", choices: choices)
  expect statement.purchases.map(it => it.cents) == [1200, 4000]
}

test "an older save's choice applies to the lines that it did, though more are read now" {
  rows = "2026-01-05,Gym,-40.00\n2026-01-06,Pay,2000.00\n2026-01-07,Interest,1.00"
  (text, cents) = each(
    ("{rows}\nDate,Payee,Total\n{rows}\nDate,Shop,Amount\n2026-01-09,Tv,10", "4000 4000 1000"),
    ("Date,Payee,Amount\n{rows}\nDate,Shop,Total\n2026-01-09,Tv,10", "4000 1000"),
    ("Date,Shop,Amount,Note\n2026-01-09,Tv,10,\"a\nb\"\nDate,Payee,Amount\n{rows}", "1000 4000"),
  )
  statement = reopen_statement(text, true, for_the_first_export)
  expect statement.purchases.map(it => "{it.cents}").join(" ") == cents
}
