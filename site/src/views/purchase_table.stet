// Every purchase as a row, for checking against a statement or reading without the picture.
import fields
import icons { Icon }
import time
import extra/data_table { DataTable }
import widgets/dialog
import ../rules/corrected { Corrected }
import ../rules/purchase { Purchase }
import ../spending
import ./purchase_dialog

type Money = Decimal(2)

pub data Row { line: Int, date: time.Date, shop: Text, repeats: Text, amount: Money }
pub Row is fields.Fields

fn rows_of(corrected: Corrected) -> List<Row> {
  lake = corrected.lake
  stacked = lake.stacks.flat_map(stack => stack.charges.map(it => row_of(it, stack.rhythm().label)))
  stacked + lake.loose.map(
    it => row_of(it, if corrected.one_offs.has(it.line) { "one-off" } else { "no" })
  )
}

fn row_of(purchase: Purchase, repeats: Str) -> Row {
  Row {
    line: purchase.line,
    date: purchase.date,
    shop: purchase.shop.name,
    repeats,
    amount: Money.units(purchase.cents),
  }
}

fn correct_line(line: Int) {
  purchase =
    spending.lake.purchases.first_where(it => it.line == line) else panic("each row is a purchase")
  purchase_dialog.open_for(purchase)
}

pub view PurchasesButton() {
  var is_open = false

  <button on.click={@is_open = true}><Icon name={icons.list}/>"See every purchase"</button>
  if @is_open {
    <dialog.Dialog class="purchases" aria-label="Every purchase" on.close={@is_open = false}>
      <div class="row">
        <h2>"Every purchase"</h2>
        <button class="ghost icon end" aria-label="Close" on.click={@is_open = false}>
          <Icon name={icons.x}/>
        </button>
      </div>
      <PurchaseTable/>
    </dialog.Dialog>
  }
}

view PurchaseTable() {
  live columns = [
    data_table.column("shop", "Shop"),
    data_table.column("date", "Date"),
    data_table.column("repeats", "Repeats", filter: true),
    data_table.column("amount", "Amount", numeric: true),
    data_table.actions_column("Correct"),
  ]
  live table = data_table.table(
    rows_of(spending.corrected),
    row => "{row.line}",
    @columns,
    default_sort: "-date",
  )

  <DataTable table={@table} label="Purchases">
    view cell(row, field) {
      if field == "shop" {
        <span class="shop">{row.shop}</span>
      } else if field == "amount" {
        {spending.money(row.amount.units)}
      } else if field == "actions" {
        <button
          class="ghost icon small"
          title="Correct"
          aria-label="Correct {row.shop}, {spending.money(row.amount.units)} on {row.date}"
          on.click={correct_line(row.line)}
        >
          <Icon name={icons.pencil}/>
        </button>
      } else {
        {@table.cell_text(row, field)}
      }
    }
  </DataTable>
}
