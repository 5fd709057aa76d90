import random
import time
import ./correction { not_recurring, one_off, repeats }
import ./grow_model { drawn_shop, model_column, on_time_days }
import ./helpers { numbered, priced }
import ./rename { Rename, rename_shops }
import ./stack { Stack }

fn described(cadence: Cadence, charges: [Purchase], is_mine: Bool) -> Text {
  "{if is_mine { "my " } else { "" }}{cadence.name} {charges.map(it => "{it.line}").join(" ")}"
}

// Each column's lines, as in "my monthly 1 2 3".
fn columns(corrected: Corrected) -> List<Text> {
  corrected.lake.stacks.map(it => described(it.cadence, it.charges, it.is_mine))
}

test "one-offs are set aside before any column is made, whenever they were marked" {
  bazaar =
    priced("Bazaar", "01-17 1499, 02-17 1499, 03-17 1499, 02-12 1550, 04-02 6120, 04-18 3300")
  monthly = repeats(bazaar[0], :monthly, bazaar)
  expect columns(correct(bazaar, [monthly])) == ["my monthly 1 2 3"]
  expect columns(correct(bazaar, [monthly, one_off(bazaar[1], bazaar)])) == ["my monthly 1 4 3"]
  without_start = correct(bazaar, [monthly, one_off(bazaar[0], bazaar)])
  expect columns(without_start) == [] and without_start.idle.get(0) == :one_off
}

test "a one-off is out of the way of a jump in price, for a guess and for my column" {
  gym = priced("Gym", "01-05 100, 02-05 100, 03-05 100, 04-05 500, 03-20 7")
  (monthly, fee) = (repeats(gym[0], :monthly, gym), one_off(gym[4], gym))
  expect columns(correct(gym, [])) == ["monthly 1 2 3"]
  expect columns(correct(gym, [fee])) == ["monthly 1 2 3 4"]
  expect columns(correct(gym, [monthly])) == ["my monthly 1 2 3"]
  expect columns(correct(gym, [monthly, fee])) == ["my monthly 1 2 3 4"]
}

test "the oldest correction has the first pick, and a later one works once that's undone" {
  box = priced("Box", "01-01 100, 01-08 100, 01-15 100, 01-22 100, 01-29 100")
  (weekly, fortnightly) = (repeats(box[1], :weekly, box), repeats(box[0], :fortnightly, box))
  expect columns(correct(box, [weekly, fortnightly])) == ["my weekly 1 2 3 4 5"]
  expect correct(box, [weekly, fortnightly]).idle.get(1) == :taken
  expect columns(correct(box, [fortnightly, weekly])) == ["my fortnightly 1 3 5"]
  expect correct(box, [fortnightly, weekly]).idle.get(1) == :too_few_charges
}

test "Not recurring keeps a later guess loose, but never a column of mine" {
  gym = priced("Gym", "01-05 100, 02-05 100, 03-05 100")
  rejection = not_recurring(freeze(gym).stacks[0], gym)
  later = priced("Gym", "03-05 100, 04-05 100, 05-05 100")
  expect columns(correct(later, [rejection])) == [] and correct(later, [rejection]).idle.is_empty()

  mine = correct(gym, [rejection, repeats(gym[0], :monthly, gym)])
  expect columns(mine) == ["my monthly 1 2 3"] and mine.idle.get(0) == :not_guessed

  afresh = correct(priced("Gym", "04-05 100, 05-05 100, 06-05 100"), [rejection])
  expect columns(afresh) == ["monthly 1 2 3"] and afresh.idle.get(0) == :not_guessed
}

// README.md's order of corrections, done slowly. Only the page's own guesses are taken on trust.
fn model(purchases: [Purchase], corrections: [Correction]) -> (List<Text>, List<Int>) {
  var left = purchases.list(), found = List<Text>(), idle = List<Int>()
  for at, correction in corrections {
    if correction.ruling is not :one_off(_) { continue }
    if correction.marked(purchases) is [purchase] {
      left.retain(it => it != purchase)
    } else {
      idle.push(at)
    }
  }

  for at, correction in corrections {
    if correction.ruling is not :repeats(_, cadence) { continue }
    column = correction.marked(purchases)
      .filter(it => left.has(it))
      .flat_map(it => model_column(it, cadence, left))
    late = List
      .filled_by(column.size, i => i)
      .count(
        i => i > 0
          and time.days_between(column[i - 1].date, column[i].date) > on_time_days(cadence).1
      )
    if column.size < 3 or 3 * late > column.size - 1 {
      idle.push(at)
    } else {
      found.push(described(cadence, column, true))
      left.retain(it => not column.has(it))
    }
  }

  guesses = freeze(left).stacks
  var rejected = List<Stack>()
  for at, correction in corrections {
    if correction.ruling is not :not_recurring(_) { continue }
    hit = guesses.filter(guess => correction.marked(purchases).any(it => guess.charges.has(it)))
    if hit.is_empty() { idle.push(at) }
    rejected.append(hit)
  }

  kept = guesses.filter(it => not rejected.has(it))
  (found + kept.map(it => described(it.cadence, it.charges, false)), idle.sorted())
}

test "through any run of corrections, undos and edits, the lake is the slow model's" (seed: u32) {
  var rng = random.new(seed), corrections = List<Correction>()
  usual = Cadence.all[rng.below(6)]
  var purchases = numbered(
    drawn_shop("Club", usual, edit rng)
      + drawn_shop("Club", usual, edit rng)
      + drawn_shop("Gym", :monthly, edit rng)
  )
  for _ in 0..12 {
    purchase = copy purchases[rng.below(purchases.size)]
    guesses = correct(purchases, corrections).lake.stacks.filter(it => not it.is_mine)
    match rng.below(8) {
      0 => corrections.push(one_off(purchase, purchases))
      1 | 2 => corrections.push(repeats(purchase, usual, purchases))
      3 => corrections.push(repeats(purchase, Cadence.all[rng.below(6)], purchases))
      4 | 5 if guesses is [guess, ..] => corrections.push(not_recurring(guess, purchases))
      6 if not corrections.is_empty() => _ = corrections.remove(rng.below(corrections.size))
      else => {
        rng.shuffle(edit purchases)
        purchases = numbered(purchases[1..].list() + [copy purchases[rng.below(purchases.size)]])
      }
    }

    corrected = correct(purchases, corrections)
    expect (columns(corrected), corrected.idle.keys().sorted()) == model(purchases, corrections)
    stacked = corrected.lake.stacks.flat_map(it => copy it.charges)
    expect (stacked + corrected.lake.loose).sorted_by(it => it.line) == purchases
  }

  expect correct(purchases, []).lake == freeze(purchases)
}

test "through any run of renames, each correction keeps the lines that it was made on" (seed: u32) {
  var rng = random.new(seed), renames = List<Rename>()
  var corrections = List<Correction>(), lines = List<List<Int>>()
  shops = ["Club", "Gym", "Pool"]
  pasted = numbered(shops.flat_map(shop => drawn_shop(shop, :monthly, edit rng)))
  for _ in 0..12 {
    purchases = rename_shops(pasted, renames).purchases
    corrected = correct(purchases, corrections)
    expect corrections.map(it => it.marked(purchases).map(purchase => purchase.line)) == lines
    expect (columns(corrected), corrected.idle.keys().sorted()) == model(purchases, corrections)

    purchase = purchases[rng.below(purchases.size)]
    match rng.below(6) {
      0 | 1 => {
        is_one_off = rng.below(2) == 0
        corrections.push(
          if is_one_off {
            one_off(purchase, purchases)
          } else {
            repeats(purchase, :monthly, purchases)
          }
        )
        lines.push([purchase.line])
      }
      2 if corrected.lake.stacks.first_where(it => not it.is_mine) is some(guess) => {
        corrections.push(not_recurring(guess, purchases))
        lines.push(guess.charges.map(it => it.line))
      }
      3 if not renames.is_empty() => _ = renames.remove(rng.below(renames.size))
      else => renames.push(Rename(purchase.shop, shops[rng.below(3)]))
    }
  }
}
