import site
import ./views/backdrop { Backdrop }
import ./views/lake_view { LakeView }
import ./views/ledger { Ledger }
import ./views/paste_dialog { PasteButton }
import ./views/savings { SavingCard }

// Nearly everything is on a canvas, so there's no use in sending the first screen as HTML.
const config = site.Config { render: :in_browser }

view Page() {
  <div class="page dark">
    <header class="shore">
      <Backdrop scenery={:shore}/>
      <hgroup>
        <h1>"Spending Under the Ice"</h1>
        <p>
          "Each purchase is a frozen bubble: deeper is older, and bigger cost more. "
          "Charges that keep coming back line up in columns. Tap one to melt it."
        </p>
      </hgroup>
      <div class="row"><PasteButton/></div>
    </header>
    <main>
      <Backdrop scenery={:ice}/>
      <LakeView/>
      <Ledger/>
    </main>
    <SavingCard/>
  </div>
}
