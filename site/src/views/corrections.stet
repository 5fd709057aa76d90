// The list of a person's corrections, and the button that corrects a column.
import locale
import ../rules/corrected { Obstacle }
import ../rules/correction { Correction, Ruling, not_recurring }
import ../rules/stack { Stack }
import ../spending { money }

pub view CorrectColumn(stack: Stack, ...button) {
  label = if stack.is_mine { "Undo" } else { "Mark as not recurring" }
  price = "{money(stack.latest().cents)} {stack.rhythm().after_price}"

  <button ... aria-label="{label}: {stack.name()}, {price}" on.click={correct_column(stack)}>
    {label}
  </button>
}

fn correct_column(stack: Stack) {
  if stack.is_mine {
    spending.undo(spending.corrected.makers[stack.id()])
  } else {
    spending.make(not_recurring(stack, spending.lake.purchases))
  }
}

pub view CorrectionList() {
  if spending.corrections.is_empty() { return }

  <section class="corrections">
    <h3>"Your corrections"</h3>
    <ul>
      for at, correction in spending.corrections key at {
        <CorrectionRow correction={correction} obstacle={spending.corrected.idle.get(at)}/>
      }
    </ul>
  </section>
}

view CorrectionRow(correction: Correction, obstacle: Obstacle?) {
  (title, subject) =
    ("{correction.shop.name} {verdict_of(correction.ruling)}", subject_of(correction.ruling))

  <li>
    <p>
      {title} " " <small>{subject}</small>
      if obstacle is some(why) {
        " " <small class="idle"><b>"Idle."</b>" {why.reason}"</small>
      }
    </p>
    <button
      class="small"
      aria-label="Undo: {title}, {subject}"
      on.click={spending.undo(correction)}
    >
      "Undo"
    </button>
  </li>
}

fn verdict_of(ruling: Ruling) -> Text {
  match ruling {
    :not_recurring(_) => "is not recurring"
    :one_off(_) => "is a one-off"
    :repeats(_, cadence) => "repeats {cadence.rhythm().label}"
  }
}

// A column is told by its latest charge.
fn subject_of(ruling: Ruling) -> Text {
  marks = ruling.marks()
  latest = marks.last() else return ""
  purchase = "{money(latest.cents)} on {locale.date(latest.date)}"
  if marks.size == 1 { purchase } else { "{purchase}, and {marks.size - 1} before it" }
}
