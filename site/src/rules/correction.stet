// What a person has said about their purchases, in a form that outlasts any edit of the text. Its
// shops are those that were pasted, so it outlasts any rename too.
import json { Json }
import time { Date }
import ./cadence { Cadence }
import ./purchase { Cents, Purchase }
import ./shop { Shop }
import ./stack { Stack }

// Picks out one of a shop's purchases, wherever its line moves. `turn` is how many that are alike
// come before it. A rename can put several shops in one column, so `other_shop` has the key of any
// that isn't the correction's own.
pub data Mark { date: Date, cents: Cents, turn: Int, other_shop: Text? = none }
pub type Ruling = not_recurring(List<Mark>) | one_off(Mark) | repeats(Mark, Cadence)
pub data Correction { shop: Shop, ruling: Ruling }
pub Correction is Json

pub fn not_recurring(stack: Stack, purchases: [Purchase]) -> Correction {
  claim result.ruling is :not_recurring(_) and result.marked(purchases) == stack.charges

  latest = stack.latest().pasted_shop()
  spellings = stack.charges.map(it => copy it.pasted_shop()).filter(it => it.key == latest.key)
  shop = Shop { ..latest, name: latest.name_shared_with(spellings) }
  Correction { shop, ruling: :not_recurring(stack.charges.map(it => mark_of(it, shop, purchases))) }
}

pub fn one_off(purchase: Purchase, purchases: [Purchase]) -> Correction {
  claim result.ruling is :one_off(_) and result.marked(purchases) == [purchase]

  shop = purchase.pasted_shop()
  Correction { shop, ruling: :one_off(mark_of(purchase, shop, purchases)) }
}

pub fn repeats(purchase: Purchase, cadence: Cadence, purchases: [Purchase]) -> Correction {
  claim result.marked(purchases) == [purchase]

  shop = purchase.pasted_shop()
  Correction { shop, ruling: :repeats(mark_of(purchase, shop, purchases), cadence) }
}

// The purchases that it marks, less any that are gone.
pub fn Correction.marked(self, purchases: [Purchase]) -> List<Purchase> {
  marks = @ruling.marks()
  shops = Set.of(marks.map(it => it.other_shop else @shop.key)).keys()
  at_shops = purchases.filter(it => shops.has(it.pasted_shop().key))
  marks.filter_map(
    mark => alike(mark.date, mark.cents, mark.other_shop else @shop.key, at_shops).get(mark.turn)
  )
}

pub fn Ruling.marks(self) -> List<Mark> {
  match self {
    :not_recurring(marks) => marks
    :one_off(mark) | :repeats(mark, _) => [mark]
  }
}

fn mark_of(purchase: Purchase, usual_shop: Shop, purchases: [Purchase]) -> Mark {
  shop = purchase.pasted_shop().key
  turn = alike(purchase.date, purchase.cents, shop, purchases).find(purchase)
    else panic("only a purchase that's there is corrected")
  other_shop: Text? = if shop == usual_shop.key { none } else { shop }
  Mark { date: purchase.date, cents: purchase.cents, turn, other_shop }
}

fn alike(date: Date, cents: Cents, shop: Str, purchases: [Purchase]) -> List<Purchase> {
  purchases.filter(it => it.cents == cents and it.date == date and it.pasted_shop().key == shop)
}
