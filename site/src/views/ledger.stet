// The lake in words and figures.
import locale
import ../rules/stack { Stack }
import ../spending { a_year_of, has_stopped, is_in_doubt, money }
import ./corrections { CorrectColumn, CorrectionList }
import ./purchase_table { PurchasesButton }
import ./savings { SavingTotal }
import ./totals { Totals }

pub view Ledger() {
  live stacks = spending.lake.ranked_stacks(spending.today)

  <aside aria-label="Ledger" tabindex="-1">
    <header>
      if spending.lake.span() is some(span) {
        <p class="period">
          if spending.pasted is none { <span class="badge primary">"Sample"</span>" " }
          "{locale.date(span.first)} to {locale.date(span.last)}"
        </p>
      }
      <Headline stacks={@stacks}/>
    </header>
    if not @stacks.is_empty() {
      <SavingTotal/>
      <ul>
        for stack in @stacks key stack.id() {
          <li><Charge stack={stack}/><CorrectColumn stack={stack} class="small ghost correct"/></li>
        }
      </ul>
    }
    <Totals/>
    <PurchasesButton/>
    <CorrectionList/>
  </aside>
}

view Headline(stacks: [Stack]) {
  running = stacks.count(stack => not has_stopped(stack))

  if running > 0 {
    <h2>
      "{running.with_noun("running charge costs", "running charges cost")} "
      <strong>"{money(a_year_of(stacks))} a year"</strong>
    </h2>
  } else if stacks.is_empty() {
    <h2>"Nothing repeats yet"</h2>
    <p class="muted">
      "A charge forms a column once it has come three times, a week, a month or a year apart. "
      "Try pasting a longer stretch."
    </p>
  } else {
    <h2>"Every recurring charge has stopped"</h2>
  }
}

view Charge(stack: Stack) {
  (first, latest) = (stack.first(), stack.latest())

  <button
    class="plain charge"
    class.stopped={has_stopped(stack)}
    aria-pressed={spending.melted.has(stack.id())}
    on.click={spending.melt_or_refreeze(stack.id())}
  >
    <span>
      <span class="name">{stack.name()}</span>
      if stack.is_mine { " " <span class="badge primary">"Mine"</span> }
    </span>
    " "
    <span class="yearly">
      if has_stopped(stack) { "Stopped" } else { {money(stack.yearly_cost())} }
    </span>
    " "
    <small>
      "{money(latest.cents)} {stack.rhythm().after_price}"
      if has_stopped(stack) {
        ", until {locale.date(latest.date)}"
      } else if latest.cents > first.cents {
        ", " <span class="rise">"up from {money(first.cents)}"</span>
      }
      if is_in_doubt(stack) { ", last seen {locale.date(latest.date)}" }
    </small>
  </button>
}
