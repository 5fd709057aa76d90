// The search wants an early or late charge to be followed by one that's on time. Until then its
// stack would be called stopped, so the runs take such charges here, and go on from each.
import time
import ../purchase { Purchase, are_close }
import ../stack { Stack }
import ./follow { follow_jumps }
import ./next_charge { count_through }
import ./worksheet { Run, Worksheet }

pub fn take_mistimed_charges(edit work: Worksheet) {
  spec is_plain = (old work).has_reached((old work.purchases).size)
  claim if is_plain { identical(work, old work) }

  for _ in 0..work.purchases.size {
    bids = List.filled_by(work.runs.size, i => i).filter_map(owner => bid_of(work, owner))
    bid = bids.min_by(it => (it.charge.date, it.is_new_price, it.days_waited)) else return
    work.insert(bid.owner, [bid.charge])
    follow_jumps(edit work)
  }
}

// A run's offer to take a loose purchase, and how that compares with the run's latest charge.
data Bid { owner: Int, charge: Purchase, is_new_price: Bool, days_waited: Int }

// A run bids for a purchase at exactly its latest price, however late. If nothing else has been
// bought since its latest charge, that may be early too, or just near a price that the run has had.
fn bid_of(work: Worksheet, owner: Int) -> Bid? {
  claim if work.has_reached(work.purchases.size) { result is none }

  run = work.runs[owner]
  latest = try run.charges.last()
  later = work.purchases[count_through(work.purchases, latest.date)..]
  are_its_own =
    later.all(it => work.is_loose(it) and run.charges.any(own => are_close(own.cents, it.cents)))

  for charge in later {
    is_new_price = charge.cents != latest.cents
    is_renewal = not is_new_price
      and not run.cadence.is_too_soon(latest.date, charge.date)
      and work.is_loose(charge)
    if (are_its_own or is_renewal) and can_end_with(run, charge) {
      days_waited = time.days_between(latest.date, charge.date)
      return Bid { owner, charge, is_new_price, days_waited }
    }
  }

  none
}

// A charge that comes within half a beat of the latest is a double, and not the next.
fn can_end_with(run: Run, charge: Purchase) -> Bool {
  2 * time.days_between(run.charges[run.charges.size - 1].date, charge.date) > run.cadence.longest
    and Stack.of(run.cadence, run.charges + [charge]) is not none
}
