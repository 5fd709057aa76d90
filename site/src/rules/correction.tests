import random
import ./helpers { numbered, priced }

test "a correction marks just the purchase that it was made on" {
  purchases = numbered(
    priced("Gym", "01-05 100, 01-05 100, 01-05 101, 01-06 100") + priced("Pool", "01-05 100")
  )
  for purchase in purchases {
    expect one_off(purchase, purchases).marked(purchases) == [purchase]
    expect repeats(purchase, :weekly, purchases).marked(purchases) == [purchase]
  }
}

test "it follows its purchase to any line, by its turn among those that are alike" (seed: u32) {
  var rng = random.new(seed)
  purchases = numbered(priced("Gym", "01-05 100, 01-05 100, 01-05 100, 01-05 101"))
  var edited = purchases + priced("Gym", "01-04 100") + priced("Pool", "01-05 100")
  rng.shuffle(edit edited)
  edited = numbered(edited)
  twins = edited.filter(it => Purchase { ..it, line: 1 } == purchases[0])
  expect one_off(purchases[1], purchases).marked(edited) == [twins[1]]
}

test "it marks nothing once its purchase is gone, but outlasts another spelling of the shop" {
  purchases = priced("Netflix", "01-05 100, 01-05 100")
  second = one_off(purchases[1], purchases)
  expect second.marked(purchases[..1]) == []
  expect second.marked(priced("Netflix", "01-05 101, 01-05 101, 01-06 100, 01-06 100")) == []
  expect second.marked(priced("NETFLIX.COM 866-579", "01-05 100, 01-05 100")).map(it => it.line)
    == [2]
}

test "a correction reads back from JSON" (correction: Correction) {
  expect json.try_decode<Correction>(json.encode(correction)) == correction
}
