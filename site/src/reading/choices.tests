// Compares drawn edits, ticks and saves with a slow model of README.md's rules on choices of sign.
import json
import ./saved_choices { SavedChoices }
import ./statement { read_statement, reopen_statement }

// One bank's headings begin with the other's, and they're still two banks.
table Bank | headings: Str {
  checking | "Date,Payee,Amount"
  savings  | "Date,Payee,Amount,Note"
}

// What's written before a row of headings, and how many stray marks that leaves in it.
table Start      | written: Str        | stray_marks: Int {
  nothing        | ""                  | 0
  mark           | "\u{feff}"          | 0
  space_and_mark | " \u{feff}"         | 1
  two_marks      | "\u{feff}\u{feff}"  | 1
  space_and_two  | " \u{feff}\u{feff}" | 2
}

data BankFile { bank: Bank, start: Start }

// The text is always these rows with no headings, and then some files with the same rows. Each
// export's guess is that its plain amounts are spent.
const rows = "2026-01-05,Cafe,1.00\n2026-01-06,Bus,2.00\n2026-01-07,Gym,-40.00"

fn text_of(files: [BankFile]) -> Text {
  rows + files.map(it => "\n{it.start.written}{it.bank.headings}\n{rows}").join("")
}

// The model knows an export by its bank and its stray marks. The rows with no headings are none.
data Headed { bank: Bank, stray_marks: Int }

fn exports_of(files: [BankFile]) -> List<Headed?> {
  var exports: List<Headed?> = [none]
  for file in files {
    exports.push(Headed { bank: file.bank, stray_marks: file.start.stray_marks })
  }

  exports
}

fn is_ticked(chosen: Map<Headed?, Bool>, export: Headed?) -> Bool {
  if chosen.get(export) is some(own) { return own }
  headed = export else return false
  chosen.get(Headed { ..headed, stray_marks: headed.stray_marks + 1 }) == true
}

fn cents_spent(chosen: Map<Headed?, Bool>, files: [BankFile]) -> List<Int> {
  var cents = List<Int>()
  for export in exports_of(files) {
    if is_ticked(chosen, export) { cents.push(4000) } else { cents.extend([100, 200]) }
  }

  cents
}

type Step = add(BankFile) | remove(u8) | click_box(u8) | freeze

test "a choice of sign turns round just the exports that it should, before and after a save" (
  steps: List<Step>,
) {
  var files = List<BankFile>(), choices = Choices {}, chosen = Map<Headed?, Bool>()
  for step in steps {
    preview = read_statement(text_of(files), true, choices)
    match step {
      :add(file) => files.push(file)
      :remove(number) => if not files.is_empty() { _ = files.remove(Int(number) % files.size) }
      :click_box(number) => {
        boxes = exports_of(files).group_by(it => copy it).keys()
        at = Int(number) % boxes.size
        export = preview.survey.exports[at]
        choices.choose_sign(export.id, not export.habits.is_minus_spent)
        chosen[boxes[at]] = not is_ticked(chosen, boxes[at])
      }
      :freeze => {
        stored = json.encode(SavedChoices(preview.choices))
        lake = reopen_statement(text_of(files), true, json.decode<SavedChoices>(stored))

        // That includes the choices, since the page takes any change in them for another tab's.
        expect lake == preview
        choices = lake.choices
      }
    }

    expect read_statement(text_of(files), true, choices).purchases.map(it => it.cents)
      == cents_spent(chosen, files)
  }
}
