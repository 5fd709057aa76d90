// What a person has said about their purchases, in a form that outlasts any edit of the text.
import json { Json }
import time { Date }
import ./cadence { Cadence }
import ./purchase { Cents, Purchase }
import ./shop { Shop }
import ./stack { Stack }

// Picks out one of a shop's purchases, wherever its line moves. `turn` is how many that are alike
// come before it.
pub data Mark { date: Date, cents: Cents, turn: Int }
pub type Ruling = not_recurring(List<Mark>) | one_off(Mark) | repeats(Mark, Cadence)
pub data Correction { shop: Shop, ruling: Ruling }
pub Correction is Json

pub fn not_recurring(stack: Stack, purchases: [Purchase]) -> Correction {
  claim result.ruling is :not_recurring(_) and result.marked(purchases) == stack.charges

  shop = Shop { ..stack.latest().shop, name: stack.name() }
  at_shop = from_shop(shop, purchases)
  Correction { shop, ruling: :not_recurring(stack.charges.map(it => mark_of(it, at_shop))) }
}

pub fn one_off(purchase: Purchase, purchases: [Purchase]) -> Correction {
  claim result.ruling is :one_off(_) and result.marked(purchases) == [purchase]

  mark = mark_of(purchase, from_shop(purchase.shop, purchases))
  Correction { shop: purchase.shop, ruling: :one_off(mark) }
}

pub fn repeats(purchase: Purchase, cadence: Cadence, purchases: [Purchase]) -> Correction {
  claim result.marked(purchases) == [purchase]

  mark = mark_of(purchase, from_shop(purchase.shop, purchases))
  Correction { shop: purchase.shop, ruling: :repeats(mark, cadence) }
}

// The purchases that it marks, less any that are gone.
pub fn Correction.marked(self, purchases: [Purchase]) -> List<Purchase> {
  at_shop = from_shop(@shop, purchases)
  @ruling.marks().filter_map(mark => alike(mark.date, mark.cents, at_shop).get(mark.turn))
}

pub fn Ruling.marks(self) -> List<Mark> {
  match self {
    :not_recurring(marks) => marks
    :one_off(mark) | :repeats(mark, _) => [mark]
  }
}

fn mark_of(purchase: Purchase, at_shop: [Purchase]) -> Mark {
  turn = alike(purchase.date, purchase.cents, at_shop).find(purchase)
    else panic("only a purchase that's there is corrected")
  Mark { date: purchase.date, cents: purchase.cents, turn }
}

fn from_shop(shop: Shop, purchases: [Purchase]) -> List<Purchase> {
  purchases.filter(it => it.shop.key == shop.key)
}

fn alike(date: Date, cents: Cents, at_shop: [Purchase]) -> List<Purchase> {
  at_shop.filter(it => it.cents == cents and it.date == date)
}
