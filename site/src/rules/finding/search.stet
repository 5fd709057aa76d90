// The search, which finds the stacks whose price changes are small among one shop's purchases.
import ../cadence { Cadence, guessed_cadences }
import ../purchase { Purchase, are_close, lines_of }
import ../regular { is_clear_beginning }
import ../stack { Stack, fewest_charges }
import ./chain { Chain, best_chain }
import ./evidence

// A busy shop has so many prices that a few will line up by chance. So a chain that's picked out by
// its exact price has to be punctual, or else this long.
const fewest_in_a_crowd = 5

pub fn find_stacks(purchases: [Purchase]) -> List<Stack> {
  // A charge is found at its third appearance.
  claim every cadence: Cadence {
    if is_clear_beginning(cadence, purchases) {
      result is [stack] and stack.cadence == cadence and identical(stack.charges, purchases)
    }
  }

  var chains = List<Chain>()
  for at, band in price_bands(purchases) {
    invariant every cadence: Cadence {
      if is_clear_beginning(cadence, purchases) {
        if at == 0 { chains.size == 0 } else { is_one_chain(chains, cadence, purchases) }
      }
    }

    var pool = band.sorted_by(purchase => purchase.date)
    prove every cadence: Cadence {
      if is_clear_beginning(cadence, purchases) { identical(pool, purchases) }
    } by {
      if is_clear_beginning(cadence, purchases) {
        permutation_sorted(pool, purchases, (a, b) => a.date < b.date)
      }
    }

    chains.append(take_chains(edit pool))
    chains.append(chains_at_one_price(pool))
  }

  chains.filter_map(chain => Stack.of(chain.cadence, chain.charges))
}

spec fn is_one_chain(chains: [Chain], cadence: Cadence, charges: [Purchase]) -> Bool {
  chains is [chain] and chain.cadence == cadence and identical(chain.charges, charges)
}

// Splits the purchases wherever there's a gap in their prices.
fn price_bands(purchases: [Purchase]) -> List<List<Purchase>> {
  spec is_one_band = any cadence: Cadence { is_clear_beginning(cadence, purchases) }
  claim if is_one_band { result is [band] and is_permutation(band, purchases) }

  var bands = List<List<Purchase>>()
  ordered = purchases.sorted_by(purchase => purchase.cents)

  for i, purchase in ordered {
    invariant if is_one_band {
      if i == 0 { bands.size == 0 } else { bands is [band] and identical(band, ordered[..i]) }
    }

    joins_band = i > 0 and are_close(ordered[i - 1].cents, purchase.cents)
    if joins_band { bands[bands.size - 1].push(purchase) } else { bands.push([purchase]) }
  }

  bands
}

// Takes chains out of the pool, best first, until the best that's left looks like chance.
fn take_chains(edit pool: List<Purchase>) -> List<Chain> {
  claim every cadence: Cadence {
    if is_clear_beginning(cadence, old pool) {
      is_one_chain(result, cadence, old pool) and pool.is_empty()
    }
  }

  var chains = List<Chain>()
  while pool.size >= fewest_charges {
    invariant every cadence: Cadence {
      if is_clear_beginning(cadence, old pool) {
        if chains.is_empty() {
          identical(pool, old pool)
        } else {
          is_one_chain(chains, cadence, old pool) and pool.is_empty()
        }
      }
    }

    candidates = guessed_cadences.map(cadence => best_chain(cadence, pool))
    prove every cadence: Cadence {
      if is_clear_beginning(cadence, pool) {
        own = candidates[guessed_cadences.find(cadence) else 0]
        own.cadence == cadence
          and identical(own.charges, pool)
          and every it in candidates { identical(it, own) or it.score < own.score }
      }
    }

    // A chain that could never be a stack mustn't take the purchases of one that could.
    possible = candidates.filter(it => Stack.of(it.cadence, it.charges) is not none)
    chain = possible.max_by(it => it.score) else break
    prove every cadence: Cadence {
      if is_clear_beginning(cadence, pool) {
        chain.cadence == cadence and identical(chain.charges, pool)
      }
    }

    lines = lines_of(chain.charges)
    rest = pool.filter(purchase => not lines.has(purchase.line))
    prove if identical(chain.charges, pool) { rest.is_empty() }
    lookalikes =
      rest.count(other => chain.charges.any(charge => are_close(charge.cents, other.cents)))
    if not evidence.is_convincing(chain, lookalikes) { break }
    chains.push(chain)
    pool = rest
  }

  chains
}

// A membership can hide among the same shop's orders, where only its exact price gives it away.
fn chains_at_one_price(pool: [Purchase]) -> List<Chain> {
  claim if pool.is_empty() { result.is_empty() }

  var by_price = Map<Int, List<Purchase>>()
  for purchase in pool { by_price.get_or_insert(purchase.cents, []).push(purchase) }

  var chains = List<Chain>()
  for _, edit same_price in by_price { chains.append(take_chains(edit same_price)) }
  chains.filter(chain => chain.charges.size >= fewest_in_a_crowd or evidence.is_punctual(chain))
}
