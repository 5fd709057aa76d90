// Another purchase at the shop is in the way of a jump in price, unless it's part of a second
// subscription. This judges whether it is.
import ../cadence { Cadence }
import ../purchase { Purchase }
import ../stack { Stack }
import ./next_charge { lone_next }
import ./worksheet { Run, Worksheet }

// Whether this purchase belongs to a charge of its own, and not just to a piece of the owner's.
pub fn is_in_second_stack(work: Worksheet, purchase: Purchase, owner: Int) -> Bool {
  if is_billed_beside(work, purchase, owner) { return true }
  other = work.runs[work.owners.get(purchase.line) else return false]
  cadence = work.runs[owner].cadence
  if other.cadence == cadence { return false }

  // Each April's power bill can pass for a yearly charge, but the monthly beat goes on after it. It
  // doesn't after a move from a monthly plan to a yearly one.
  other.charges.all(
    charge => lone_next(
      work.purchases,
      cadence,
      charge.date,
      it => not is_billed_beside(work, it, owner),
    ) is none
  )
}

// Whether this purchase is in another run, which is billed beside the owner's.
fn is_billed_beside(work: Worksheet, purchase: Purchase, owner: Int) -> Bool {
  other = work.owners.get(purchase.line) else return false
  other != owner and has_charge_near(work.runs[other], work.runs[owner])
}

// Whether any of the other's charges is too near one of this run's for both to be on its beat.
fn has_charge_near(other: Run, run: Run) -> Bool {
  other.charges.any(charge => {
    at = run.charges.partition_point(it => not run.cadence.is_too_soon(it.date, charge.date))
    run.charges.get(at) is some(near) and run.cadence.is_too_soon(charge.date, near.date)
  })
}

// The search goes by price, so it can take one subscription's new price for another's new billing
// day. A run for which that purchase is on time can take it, if the other was a stack without it.
pub fn can_take(work: Worksheet, cadence: Cadence, charge: Purchase, next: Purchase) -> Bool {
  other = work.runs[work.owners.get(next.line) else return false]
  if other.cadence != cadence or not cadence.is_on_time(charge.date, next.date) { return false }
  earlier = other.charges[..other.charges.partition_point(it => it.date < next.date)]
  previous = earlier.last() else return false
  not cadence.is_in_step(previous.date, next.date) and Stack.of(cadence, earlier) is not none
}
