// What melting would save, for the latest column and for all of them.
import icons { Icon }
import locale
import ../rules/stack { Stack }
import ../spending { a_year_of, has_stopped, money }
import ./corrections { CorrectColumn }
import ./rename_dialog

pub view SavingCard() {
  <div class="dock" role="status" tabindex="-1">
    if spending.featured is some(stack) {
      <article class="saving" key={stack.id()}>
        <Saving stack={stack}/>
        <div class="row">
          <CorrectColumn stack={stack} class="small correct"/>
          <button
            class="small"
            aria-label="Rename {stack.name()}"
            on.click={rename_dialog.open_for(stack.shop())}
          >
            "Rename"
          </button>
        </div>
        <button
          class="ghost icon small dismiss"
          aria-label="Dismiss"
          on.click={spending.dismiss_featured()}
        >
          <Icon name={icons.x}/>
        </button>
      </article>
    }
  </div>
}

view Saving(stack: Stack) {
  payments = stack.rhythm().per_year.with_noun("payment", "payments")

  <h2>"A year without {stack.name()} would save " <strong>{money(stack.yearly_cost())}</strong></h2>
  <p>
    "That's {payments} of {money(stack.latest().cents)}. "
    "Since {locale.date(stack.first().date)} you've paid {stack.charges.size} times, "
    "{money(stack.total())} in all."
  </p>
  if has_stopped(stack) {
    <p class="note">
      "It hasn't come since {locale.date(stack.latest().date)}, so it seems you're saving this already. "
      "It isn't added to your total."
    </p>
  } else if spending.melted_stacks.size > 1 {
    <p class="note">
      "With all you've melted, that's {money(a_year_of(spending.melted_stacks))} a year."
    </p>
  }
}

pub view SavingTotal() {
  count = spending.melted_stacks.size

  <div class="total" class.warm={count > 0} tabindex="-1">
    <Icon name={icons.flame}/>
    if count == 0 {
      <p>"Tap a column to melt it, and see what a year without it would save."</p>
    } else {
      <p>
        "Melting {count} saves "
        <strong>"{money(a_year_of(spending.melted_stacks))} a year"</strong>
      </p>
      <button class="ghost small" on.click={spending.refreeze_all()}>"Refreeze"</button>
    }
  </div>
}
