// The list of a person's corrections, and the button that corrects a column.
import locale
import ../rules/corrected { Obstacle }
import ../rules/correction { Correction, Ruling, not_recurring }
import ../rules/stack { Stack }
import ../spending { money }

pub view CorrectColumn(stack: Stack, ...button) {
  label = if stack.is_mine { "Undo" } else { "Mark as not recurring" }
  price = "{money(stack.latest().cents)} {stack.rhythm().after_price}"

  <button ... aria-label="{label}: {stack.name()}, {price}" on.click={correct_column(stack)}>
    {label}
  </button>
}

fn correct_column(stack: Stack) {
  if stack.is_mine {
    spending.undo(spending.corrected.makers[stack.id()])
  } else {
    spending.make(not_recurring(stack, spending.lake.purchases))
  }
}

pub view CorrectionList() {
  if spending.corrections.is_empty() and spending.renames.is_empty() { return }

  <section class="corrections">
    <h3>"Your corrections"</h3>
    <ul>
      for at, rename in spending.renames key at {
        <CorrectionRow
          title="{rename.shop.name} is now {rename.name}"
          obstacle={if spending.renamed.idle.has(at) { Obstacle.no_such_shop } else { none }}
          on.undo={spending.undo_rename(at, rename)}
        />
      }
      for at, correction in spending.corrections key at {
        <CorrectionRow
          title="{spending.renamed.name_of(correction.shop)} {verdict_of(correction.ruling)}"
          subject={subject_of(correction.ruling)}
          obstacle={spending.corrected.idle.get(at)}
          on.undo={spending.undo(correction)}
        />
      }
    </ul>
  </section>
}

view CorrectionRow(title: Str, subject: Str = "", obstacle: Obstacle?, on.undo) {
  label = if subject.is_empty() { "Undo: {title}" } else { "Undo: {title}, {subject}" }

  <li>
    <p>
      {title}
      if not subject.is_empty() { " " <small>{subject}</small> }
      if obstacle is some(why) {
        " " <small class="idle"><b>"Idle."</b>" {why.reason}"</small>
      }
    </p>
    <button class="small" aria-label={label} on.click={on.undo()}>"Undo"</button>
  </li>
}

fn verdict_of(ruling: Ruling) -> Text {
  match ruling {
    :not_recurring(_) => "is not recurring"
    :one_off(_) => "is a one-off"
    :repeats(_, cadence) => "repeats {cadence.rhythm().label}"
  }
}

// A column is told by its latest charge.
fn subject_of(ruling: Ruling) -> Text {
  fingerprints = ruling.fingerprints()
  latest = fingerprints.last() else return ""
  purchase = "{money(latest.cents)} on {locale.date(latest.date)}"
  earlier = fingerprints.size - 1
  if earlier == 0 { purchase } else { "{purchase}, and {earlier} before it" }
}
