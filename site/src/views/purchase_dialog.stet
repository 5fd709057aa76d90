// Where a person says that a purchase is a one-off or that it repeats, or renames its shop.
import icons { Icon }
import locale
import widgets/dialog
import ../rules/cadence { Cadence }
import ../rules/correction { Correction, one_off, repeats }
import ../rules/purchase { Purchase }
import ../spending { money }
import ./rename_dialog { RenameForm }

var subject: Purchase? = none

// Another tab may move the purchase, remove it or rename its shop.
task close_on_edit {
  restart on spending.lake.purchases

  @subject = none
}

pub fn open_for(purchase: Purchase) { @subject = purchase }

fn make(correction: Correction) {
  spending.make(correction)
  @subject = none
}

fn undo_one_off(purchase: Purchase) {
  for correction in spending.corrections.filter(it => it.ruling is :one_off(_)) {
    if correction.marked(spending.lake.purchases).has(purchase) { spending.undo(correction) }
  }

  @subject = none
}

pub view PurchaseDialog() {
  if @subject is some(purchase) {
    <dialog.Dialog class="purchase" aria-label="Correct a purchase" on.close={@subject = none}>
      <header>
        <hgroup>
          <h2>{purchase.shop.name}</h2>
          <p>"{money(purchase.cents)} on {locale.date(purchase.date)}"</p>
        </hgroup>
        <button class="ghost icon" aria-label="Close" on.click={@subject = none}>
          <Icon name={icons.x}/>
        </button>
      </header>
      if spending.corrected.one_offs.has(purchase.line) {
        <div class="choice">
          <p>"You've called this a one-off."</p>
          <button on.click={undo_one_off(purchase)}>"Undo"</button>
        </div>
      } else {
        <div class="choice">
          <p>"Keep it loose, and find columns as though it weren't there."</p>
          <button on.click={make(one_off(purchase, spending.lake.purchases))}>"One-off"</button>
        </div>
        if spending.corrected.makers.has(purchase.line) {
          <p class="muted">"It's in a column of yours."</p>
        } else {
          <CadenceButtons purchase={purchase}/>
        }
      }
      <div class="renaming"><RenameForm shop={purchase.shop} on.done={@subject = none}/></div>
    </dialog.Dialog>
  }
}

view CadenceButtons(purchase: Purchase) {
  var refusal = ""

  fn choose(cadence: Cadence) {
    _ = spending.corrected.column_from(purchase, cadence) catch obstacle {
      @refusal = "That can't repeat {cadence.rhythm().label}. {obstacle.reason}"
      return
    }

    make(repeats(purchase, cadence, spending.lake.purchases))
  }

  <fieldset>
    <legend>"This repeats"</legend>
    <div class="rhythms">
      for cadence in Cadence.all {
        <button on.click={choose(cadence)}>{cadence.rhythm().label}</button>
      }
    </div>
  </fieldset>
  if not @refusal.is_empty() { <p class="alert warning" role="alert">{@refusal}</p> }
}
