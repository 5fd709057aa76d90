// What a person has said about their purchases, in a form that outlasts any edit of the text. Its
// shops are those that were pasted, so it outlasts any rename too.
import json { Json }
import time { Date }
import ./cadence { Cadence }
import ./purchase { Cents, Purchase }
import ./shop { Shop }
import ./stack { Stack }

// Picks out one of a shop's purchases, wherever its line moves. `turn` is how many that are alike
// come before it. A rename can put several shops in one column, so `other_shop` has the key of any
// that isn't the correction's own.
pub data Fingerprint { date: Date, cents: Cents, turn: Int, other_shop: Text? = none }

pub type Ruling =
  | not_recurring(List<Fingerprint>)
  | one_off(Fingerprint)
  | repeats(Fingerprint, Cadence)

pub data Correction { shop: Shop, ruling: Ruling }
pub Correction is Json

pub fn not_recurring(stack: Stack, purchases: [Purchase]) -> Correction {
  claim result.ruling is :not_recurring(_) and result.marked(purchases) == stack.charges

  latest = stack.latest().pasted_shop()
  spellings = stack.charges.map(it => copy it.pasted_shop()).filter(it => it.key == latest.key)
  shop = Shop { ..latest, name: latest.name_shared_with(spellings) }
  Correction {
    shop,
    ruling: :not_recurring(stack.charges.map(it => fingerprint_of(it, shop, purchases))),
  }
}

pub fn one_off(purchase: Purchase, purchases: [Purchase]) -> Correction {
  claim result.ruling is :one_off(_) and result.marked(purchases) == [purchase]

  shop = purchase.pasted_shop()
  Correction { shop, ruling: :one_off(fingerprint_of(purchase, shop, purchases)) }
}

pub fn repeats(purchase: Purchase, cadence: Cadence, purchases: [Purchase]) -> Correction {
  claim result.marked(purchases) == [purchase]

  shop = purchase.pasted_shop()
  Correction { shop, ruling: :repeats(fingerprint_of(purchase, shop, purchases), cadence) }
}

// The purchases that it marks, less any that are gone.
pub fn Correction.marked(self, purchases: [Purchase]) -> List<Purchase> {
  claim result
    == @ruling.fingerprints().filter_map(fingerprint => fingerprint.found_in(purchases, @shop))

  fingerprints = @ruling.fingerprints()
  shops = Set.of(fingerprints.map(fingerprint => fingerprint.shop_key(@shop))).keys()
  at_shops = from_shops(shops, purchases)
  prove every fingerprint in fingerprints {
    fingerprint.found_in(at_shops, @shop) == fingerprint.found_in(purchases, @shop)
  } by {
    other_shops_are_not_alike(
      fingerprint.date,
      fingerprint.cents,
      fingerprint.shop_key(@shop),
      shops,
      purchases,
    )
  }

  fingerprints.filter_map(fingerprint => fingerprint.found_in(at_shops, @shop))
}

fn Fingerprint.shop_key(self, usual_shop: Shop) -> Text { @other_shop else usual_shop.key }

fn Fingerprint.found_in(self, purchases: [Purchase], usual_shop: Shop) -> Purchase? {
  alike(@date, @cents, @shop_key(usual_shop), purchases).get(@turn)
}

pub fn Ruling.fingerprints(self) -> List<Fingerprint> {
  match self {
    :not_recurring(fingerprints) => fingerprints
    :one_off(fingerprint) | :repeats(fingerprint, _) => [fingerprint]
  }
}

fn fingerprint_of(purchase: Purchase, usual_shop: Shop, purchases: [Purchase]) -> Fingerprint {
  claim result.found_in(purchases, usual_shop) == purchase

  shop = purchase.pasted_shop().key
  turn = alike(purchase.date, purchase.cents, shop, purchases).find(purchase)
    else panic("only a purchase that's there is corrected")
  other_shop: Text? = if shop == usual_shop.key { none } else { shop }
  Fingerprint { date: purchase.date, cents: purchase.cents, turn, other_shop }
}

fn from_shops(shops: [Text], purchases: [Purchase]) -> List<Purchase> {
  purchases.filter(it => shops.has(it.pasted_shop().key))
}

fn alike(date: Date, cents: Cents, shop: Str, purchases: [Purchase]) -> List<Purchase> {
  purchases.filter(it => it.cents == cents and it.date == date and it.pasted_shop().key == shop)
}

proof fn other_shops_are_not_alike(
  date: Date,
  cents: Cents,
  shop: Text,
  shops: [Text],
  purchases: [Purchase],
) {
  require shops.has(shop)
  claim identical(
    alike(date, cents, shop, from_shops(shops, purchases)),
    alike(date, cents, shop, purchases),
  )

  if purchases.size > 0 {
    other_shops_are_not_alike(date, cents, shop, shops, purchases[..purchases.size - 1])
  }
}
