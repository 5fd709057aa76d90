// Shows that the stacks and the loose bubbles add up to everything that was spent.
import ../spending { money }

pub view Totals() {
  totals = spending.lake.totals()
  count = spending.lake.purchases.size
  loose = spending.lake.loose.size
  left_out = spending.statement.left_out.count(it => it.reason != :heading)

  <div class="share" aria-hidden="true">
    <div style.width="{100.0 * F64(totals.stacked) / F64(max(1, totals.all))}%"></div>
  </div>
  <dl>
    <div><dt>"{(count - loose).with_commas()} in columns"</dt><dd>{money(totals.stacked)}</dd></div>
    <div><dt>"{loose.with_commas()} loose"</dt><dd>"+ {money(totals.loose)}"</dd></div>
    <div><dt>{count.with_noun("purchase", "purchases")}</dt><dd>"= {money(totals.all)}"</dd></div>
  </dl>
  if left_out > 0 {
    <p class="left-out">
      "{left_out.with_noun("pasted line isn't", "pasted lines aren't")} counted. Edit your purchases to see why."
    </p>
  }
}
