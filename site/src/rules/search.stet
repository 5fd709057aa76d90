// Finds the stacks whose price changes are small, among one shop's purchases.
import ./cadence { Cadence }
import ./chain { Chain, best_chain }
import ./evidence
import ./purchase { Purchase, are_close, lines_of }
import ./stack { Stack, fewest_charges }

// A busy shop has so many prices that a few will line up by chance. So a chain that's picked out by
// its exact price has to be punctual, or else this long.
const fewest_in_a_crowd = 5

pub fn find_stacks(purchases: [Purchase]) -> List<Stack> {
  var chains = List<Chain>()
  for band in price_bands(purchases) {
    var pool = band.sorted_by(purchase => purchase.date)
    chains.append(take_chains(edit pool))
    chains.append(chains_at_one_price(pool))
  }

  chains.filter_map(chain => Stack.of(chain.cadence, chain.charges))
}

// Splits the purchases wherever there's a gap in their prices.
fn price_bands(purchases: [Purchase]) -> List<List<Purchase>> {
  var bands = List<List<Purchase>>()
  ordered = purchases.sorted_by(purchase => purchase.cents)
  for i, purchase in ordered {
    joins_band = i > 0 and are_close(ordered[i - 1].cents, purchase.cents)
    if joins_band { bands[bands.size - 1].push(purchase) } else { bands.push([purchase]) }
  }

  bands
}

// Takes chains out of the pool, best first, until the best that's left looks like chance.
fn take_chains(edit pool: List<Purchase>) -> List<Chain> {
  var chains = List<Chain>()
  while pool.size >= fewest_charges {
    candidates = Cadence.all.map(cadence => best_chain(cadence, pool))
    chain =
      candidates.filter(it => it.charges.size >= fewest_charges).max_by(it => it.score) else break
    lines = lines_of(chain.charges)
    rest = pool.filter(purchase => not lines.has(purchase.line))
    lookalikes =
      rest.count(other => chain.charges.any(charge => are_close(charge.cents, other.cents)))
    if not evidence.is_convincing(chain, lookalikes) { break }
    chains.push(chain)
    pool = rest
  }

  chains
}

// A membership can hide among the same shop's orders, where only its exact price gives it away.
fn chains_at_one_price(pool: [Purchase]) -> List<Chain> {
  var by_price = Map<Int, List<Purchase>>()
  for purchase in pool { by_price.get_or_insert(purchase.cents, []).push(purchase) }

  var chains = List<Chain>()
  for _, edit same_price in by_price { chains.append(take_chains(edit same_price)) }
  chains.filter(chain => chain.charges.size >= fewest_in_a_crowd or evidence.is_punctual(chain))
}
