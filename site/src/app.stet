import site
import widgets/dialog
import ./spending
import ./views/backdrop { Backdrop }
import ./views/lake_view { LakeView }
import ./views/ledger { Ledger }
import ./views/paste_dialog { PasteButton }
import ./views/purchase_dialog { PurchaseDialog }
import ./views/rename_dialog { RenameDialog }
import ./views/savings { SavingCard }

// Nearly everything is on a canvas, so there's no use in sending the first screen as HTML.
const config = site.Config { render: :in_browser }

claim before spending.forget() { dialog.confirm returned true }

action ask_to_forget() {
  skip if running

  detail = "They'll be erased from this browser, and the sample will come back."
  if await dialog.confirm(
    "Forget your purchases?",
    detail: detail,
    accept: "Forget",
    is_destructive: true,
  ) {
    spending.forget()
  }
}

view Page() {
  <div class="page dark">
    <header class="shore">
      <Backdrop scenery={:shore}/>
      <hgroup>
        <h1>"Spending Under the Ice"</h1>
        <p>
          "Each purchase is a frozen bubble: deeper is older, and bigger cost more. "
          "Charges that keep coming back line up in columns. Tap one to melt it."
        </p>
      </hgroup>
      <div class="row" tabindex="-1">
        <PasteButton/>
        if spending.pasted is not none {
          <button class="forget" on.click={ask_to_forget()}>"Forget them"</button>
        }
      </div>
    </header>
    <main>
      <Backdrop scenery={:ice}/>
      <LakeView/>
      <Ledger/>
    </main>
    <SavingCard/>
    <PurchaseDialog/>
    <RenameDialog/>
    <dialog.ConfirmDialog/>
  </div>
}
