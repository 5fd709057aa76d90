// Shows how pasted text is being read, so that a person can catch a mistake before they freeze it.
import locale
import ../reading/cells { separators }
import ../reading/choices { Choices }
import ../reading/parsed_text { ExportId }
import ../reading/statement { LeftOut, Statement }
import ../rules/lake { Lake }
import ../wording { money_in }

const most_listed = 200

pub view Preview(statement: Statement, edit choices: Choices) {
  survey = statement.survey

  <p role="status">{summary(statement)}</p>
  if survey.has_unclear_dates {
    <label>
      <input
        type="checkbox"
        checked={not survey.is_month_first}
        on.change={@choices.is_month_first = not checked}
      />
      "The day comes first, so 03/04 is 3 April"
    </label>
  }

  if survey.has_mixed_signs {
    for at, export in survey.exports key at {
      <label>
        <input
          type="checkbox"
          checked={export.habits.is_minus_spent}
          on.change={@choices.choose_sign(export.id, checked)}
        />
        "Purchases are the amounts with a minus"
        if survey.exports.size > 1 { ", {place_of(export.id)}" }
      </label>
    }
  }

  <LeftOutRows rows={statement.left_out.filter(it => it.reason != :heading)}/>
}

fn place_of(export: ExportId) -> Text {
  :headings(headings) = export else return "before any headings"
  "under “{headings.split_in(ascii_set(separators)).map(it => "{it.trim()}").join(", ")}”"
}

fn summary(statement: Statement) -> Text {
  lake = Lake(statement.purchases)
  span = lake.span() else return "No purchases yet. A monthly charge needs three months to show."
  count = lake.purchases.size.with_noun("purchase", "purchases")
  total = money_in(statement.currency, lake.totals().all)
  "{count} for {total}, from {locale.date(span.first)} to {locale.date(span.last)}"
}

view LeftOutRows(rows: [LeftOut]) {
  if rows.is_empty() { return }

  // The rows that couldn't be read are the ones that a person can mend, so they go first.
  listed = rows.sorted_by(it => it.reason == :money_in)

  <details>
    <summary>"{rows.size.with_noun("line is", "lines are")} left out"</summary>
    <ul tabindex="0">
      for item in listed[..min(listed.size, most_listed)] {
        <li><span>"Line {item.line}: {item.reason.label}"</span>" "<code>{item.text}</code></li>
      }
      if rows.size > most_listed { <li>"…and {rows.size - most_listed} more"</li> }
    </ul>
  </details>
}
