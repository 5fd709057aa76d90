// Follows a shop's runs through the large jumps in price at which the search stops.
import time
import ../cadence { Cadence }
import ../purchase { Purchase, are_in_order }
import ../regular { only_the_next_is_in_sight }
import ../stack { Stack, count_on_time, fewest_charges }
import ./next_charge { count_through, is_in_sight, lone_next }
import ./search { find_stacks }
import ./second_stack { can_take, is_in_second_stack }
import ./worksheet { Run, Worksheet }

// A purchase that one run takes is out of another's way, so this goes round until none is taken.
pub fn follow_jumps(edit work: Worksheet) {
  spec count = (old work).reached()
  spec is_plain = count >= 3 and (old work).has_reached(count)
  claim identical(work.purchases, old work.purchases)
  claim if (old work).is_untouched() { work.is_untouched() }
  claim if is_plain { work.has_reached(work.purchases.size) }

  for round in 0..work.purchases.size {
    invariant if is_plain {
      work.has_reached(if round == 0 { count } else { work.purchases.size })
    }

    before = progress(work)
    for i in 0..work.purchases.size {
      invariant if is_plain {
        work.has_reached(
          if round == 0 { max(count, min(i + 1, work.purchases.size)) } else { work.purchases.size }
        )
      }

      follow_from(edit work, i)
    }

    if progress(work) == before { return }
  }
}

// This changes as a run takes a loose purchase, or one that was off the beat in another run.
fn progress(work: Worksheet) -> (Int, Int) {
  (work.owners.size, work.runs.sum(run => count_on_time(run.cadence, run.charges)))
}

fn follow_from(edit work: Worksheet, at: Int) {
  spec reached = (old work).reached()
  claim identical(work.purchases, old work.purchases)
  claim if (old work).is_untouched() { work.is_untouched() }
  claim if reached >= 3 and (old work).has_reached(reached) {
    work.has_reached(
      if at + 1 == reached and reached < work.purchases.size { reached + 1 } else { reached }
    )
  }

  charge = work.purchases[at]
  owner = work.owners.get(charge.line) else return
  run = work.runs[owner]
  count = count_through(run.charges, charge.date)
  if count < fewest_charges { return }
  if run.charges.get(count) is some(own) and run.cadence.is_on_time(charge.date, own.date) {
    return
  }

  lone = next_charge(work, run.cadence, charge)
  proof if reached >= 3 and work.has_reached(reached) {
    prove count == at + 1 and count == reached
    only_the_next_is_in_sight(run.cadence, work.purchases, at)
    prove lone == work.purchases.get(at + 1)
  }

  if lone is some(next) and not fits_another_better(work, run.cadence, charge, next) {
    work.give(owner, [next])
    work.set_needs_search(owner, true)
  } else if run.needs_search and count == run.charges.size {
    work.give(owner, found_after(work, run, charge))
    work.set_needs_search(owner, false)
  }
}

// A missed charge or a stray order doesn't end a stack. These are the loose purchases that the
// search would add to it, at its latest price or else at an earlier one.
fn found_after(work: Worksheet, run: Run, latest: Purchase) -> List<Purchase> {
  loose = work.purchases.filter(it => it.date > latest.date and work.is_loose(it))
  if loose.is_empty() { return [] }
  repriced = run.charges.map(charge => Purchase { ..charge, cents: latest.cents })
  for charges in [repriced, run.charges] {
    for stack in find_stacks(charges + copy loose) {
      later = stack.charges.filter(it => it.date > latest.date)
      goes_on = stack.cadence == run.cadence and 0 < later.size < stack.charges.size
      if goes_on and Stack.of(run.cadence, (copy run.charges) + later) is not none { return later }
    }
  }

  []
}

fn next_charge(work: Worksheet, cadence: Cadence, charge: Purchase) -> Purchase? {
  // A purchase isn't taken for a new price if it's early or late, or if there's another loose one.
  claim if are_in_order(work.purchases) and result is some(next) {
    work.purchases.has(next)
      and cadence.is_on_time(charge.date, next.date)
      and every other in work.purchases {
        other == next
          or work.owners.has(other.line)
          or not is_in_sight(cadence, charge.date, other.date)
      }
  }

  // A loose purchase that's alone and on time is taken, whatever its price.
  claim if are_in_order(work.purchases)
      and work.purchases.filter(it => is_in_sight(cadence, charge.date, it.date)) is [only] {
    work.owners.has(only.line) or not cadence.is_on_time(charge.date, only.date) or result == only
  }

  owner = work.owners[charge.line]
  lone_next(work.purchases, cadence, charge.date, it => not is_in_second_stack(work, it, owner))
    else lone_next(
      work.purchases,
      cadence,
      charge.date,
      it => not is_in_second_stack(work, it, owner) or can_take(work, cadence, charge, it),
    )
}

// When one stack ends as another's price jumps, the same purchase can be next for both. It goes to
// the one whose beat it keeps better, or else whose price is nearer.
fn fits_another_better(
  work: Worksheet,
  cadence: Cadence,
  charge: Purchase,
  next: Purchase,
) -> Bool {
  claim if result and are_in_order(work.purchases) {
    any rival in work.purchases {
      rival != charge and cadence.is_on_time(rival.date, next.date)
    }
  }

  from = work.purchases.partition_point(it => cadence.is_too_late(it.date, next.date))
  work.purchases[from..count_through(work.purchases, next.date)].any(
    rival => work.has_begun_by(cadence, rival)
      and misfit(cadence, rival, next) < misfit(cadence, charge, next)
      and next_charge(work, cadence, rival) == next
  )
}

fn misfit(cadence: Cadence, charge: Purchase, next: Purchase) -> (Int, Int) {
  (cadence.days_off(time.days_between(charge.date, next.date)), (next.cents - charge.cents).abs())
}
