import random
import ./freeze { freeze }
import ./helpers { numbered, priced }
import ./rename { Rename, rename_shops }

test "a correction marks just the purchase that it was made on" {
  purchases = numbered(
    priced("Gym", "01-05 100, 01-05 100, 01-05 101, 01-06 100") + priced("Pool", "01-05 100")
  )
  for purchase in purchases {
    expect one_off(purchase, purchases).marked(purchases) == [purchase]
    expect repeats(purchase, :weekly, purchases).marked(purchases) == [purchase]
  }
}

test "it follows its purchase to any line, by its turn among those that are alike" (seed: u32) {
  var rng = random.new(seed)
  purchases = numbered(priced("Gym", "01-05 100, 01-05 100, 01-05 100, 01-05 101"))
  var edited = purchases + priced("Gym", "01-04 100") + priced("Pool", "01-05 100")
  rng.shuffle(edit edited)
  edited = numbered(edited)
  twins = edited.filter(it => Purchase { ..it, line: 1 } == purchases[0])
  expect one_off(purchases[1], purchases).marked(edited) == [twins[1]]
}

test "it marks nothing once its purchase is gone, but outlasts another spelling of the shop" {
  purchases = priced("Netflix", "01-05 100, 01-05 100")
  second = one_off(purchases[1], purchases)
  expect second.marked(purchases[..1]) == []
  expect second.marked(priced("Netflix", "01-05 101, 01-05 101, 01-06 100, 01-06 100")) == []
  expect second.marked(priced("NETFLIX.COM 866-579", "01-05 100, 01-05 100")).map(it => it.line)
    == [2]
}

test "it stays with its purchase when a rename joins its shop to a twin's, or is undone" {
  apart = numbered(priced("Gym", "01-05 100") + priced("Pool", "01-05 100, 01-05 100"))
  joined = rename_shops(apart, [Rename(Shop("Gym"), each("Pool", "Club"))]).purchases
  at = each(0..3)
  expect one_off(apart[at], apart).marked(joined) == [joined[at]]
  expect one_off(joined[at], joined) == one_off(apart[at], apart)
  expect repeats(joined[at], :weekly, joined) == repeats(apart[at], :weekly, apart)
}

test "Not recurring marks a column's charges at each of the shops that were joined in it" {
  apart = numbered(priced("Cape May Gym", "03-05 100") + priced("Pool", "01-05 100, 02-05 100"))
  joined = rename_shops(apart, [Rename(Shop("Cape May Gym"), "Pool")]).purchases
  rejection = not_recurring(freeze(joined).stacks[0], joined)
  expect rejection.shop == Shop("Cape May Gym")
  expect rejection.marked(each(joined, apart)).map(it => it.line) == [2, 3, 1]
}

test "a correction reads back from JSON" (correction: Correction) {
  expect json.try_decode<Correction>(json.encode(correction)) == correction
}
