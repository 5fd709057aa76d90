// Follows one shop's stacks through the large jumps in price at which the search stops.
import time { Date }
import ../cadence { Cadence, guessed_cadences }
import ./next_charge { count_through, is_in_sight, lone_next }
import ./pair { monthly_pair }
import ../purchase { Purchase, are_close, are_in_order, are_on_separate_lines }
import ../regular { is_regular, only_the_next_is_in_sight }
import ./search { find_stacks }
import ../stack { Stack, count_on_time, fewest_charges, keeps_the_beat }
import ./streak { find_streaks, keep_whole }
import ./worksheet { Run, Worksheet }

// Once a shop has had this many purchases with no stack, a beginning is sought only at every second
// one, and after as many again at every third. That keeps years of weekly groceries quick.
const patience = 52

// The purchases have to be one shop's, and in order of date.
pub fn follow_stacks(purchases: [Purchase]) -> List<Stack> {
  spec is_tidy = are_in_order(purchases) and are_on_separate_lines(purchases)
  claim every cadence: Cadence {
    if is_tidy and is_regular(cadence, purchases) {
      result is [stack] and stack.cadence == cadence and identical(stack.charges, purchases)
    }
  }

  var work = Worksheet(purchases)
  beat = guessed_cadences.first_where(cadence => keeps_the_beat(cadence, purchases))
  prove every cadence: Cadence {
    if is_regular(cadence, purchases) { beat == cadence }
  }

  if not (beat is some(cadence) and is_unbroken(cadence, purchases)) {
    // Charges that are never close together may be just one, which paused or changed its day.
    if not are_spaced(:monthly, purchases) and monthly_pair(purchases) is some(pair) { return pair }
    for stack in find_stacks(purchases) {
      // A shop's only charge is left to find_beginnings, where no later price can change its start.
      is_only_charge = stack.cadence == beat and are_spaced(stack.cadence, purchases)
      if not is_only_charge { work.begin(stack) }
    }
  }

  carry_on(edit work)
  if beat is some(cadence) { find_beginnings(edit work, cadence) }
  take_mistimed_charges(edit work)
  stacks = work.stacks()
  if stacks is [only] and only.charges.size == purchases.size { return stacks }
  with_streaks(stacks, purchases)
}

// If the stacks miss a streak or cut one up, it's made whole, and the search goes on from there.
fn with_streaks(stacks: [Stack], purchases: [Purchase]) -> List<Stack> {
  streaks = find_streaks(purchases)
  mended = keep_whole(stacks, streaks)
  if mended == stacks { return mended }

  var work = Worksheet(purchases)
  for stack in mended { work.begin(stack, needs_search: not stacks.has(stack)) }
  loose = purchases.filter(it => work.is_loose(it))
  for stack in find_stacks(loose) { work.begin(stack) }
  carry_on(edit work)
  take_mistimed_charges(edit work)

  // Following a jump can take a charge from another stack.
  keep_whole(work.stacks(), streaks)
}

// Whether the first three make a stack and the rest come on time, which leaves none for another.
fn is_unbroken(cadence: Cadence, purchases: [Purchase]) -> Bool {
  count_on_time(cadence, purchases) == purchases.size - 1
    and not find_stacks(purchases.first_items(fewest_charges)).is_empty()
}

// Whether none of these purchases comes too soon after the one before it.
fn are_spaced(cadence: Cadence, purchases: [Purchase]) -> Bool {
  for i in 1..purchases.size {
    if cadence.is_too_soon(purchases[i - 1].date, purchases[i].date) { return false }
  }

  true
}

// A price that jumps about can hide a stack's beginning from a search of the whole statement, since
// the later charges look like chance visits. So this searches the statement as it once stood.
fn find_beginnings(edit work: Worksheet, cadence: Cadence) {
  spec is_plain = (old work).is_untouched() and (old work).is_regular(cadence)
  claim identical(work.purchases, old work.purchases)
  claim if is_plain { work.has_reached(work.purchases.size) }

  for end in 1..work.purchases.size + 1 {
    invariant if is_plain {
      if end <= 3 { work.is_untouched() } else { work.has_reached(work.purchases.size) }
    }

    prove if is_plain and end > 3 { work.has_begun_by(cadence, work.purchases[end - 1]) }
    start = work.purchases[..end]
        .find_last_where(it => work.has_begun_by(cadence, it))
        .map(i => i + 1)
      else 0
    prove if is_plain {
      start == if end <= 3 { 0 } else { end }
    }

    count = end - start
    if count < fewest_charges or count % count.ceil_div(patience) != 0 { continue }

    // Of two purchases that are close together, the second may be the real charge.
    if not are_spaced(cadence, work.purchases[end - 1..].first_items(2)) { continue }
    stack =
      find_stacks(work.purchases[start..end]).first_where(it => it.cadence == cadence) else continue
    prove if is_plain { end == 3 and identical(stack.charges, work.purchases[..3]) }
    work.begin(stack, needs_search: true)
    carry_on(edit work)
  }
}

// The search wants a mistimed charge to be followed by one that's on time. Until then its stack
// would be called stopped, so the stacks take such charges here, and go on from each.
fn take_mistimed_charges(edit work: Worksheet) {
  spec is_plain = (old work).has_reached((old work.purchases).size)
  claim if is_plain { identical(work, old work) }

  for _ in 0..work.purchases.size {
    invariant if is_plain { identical(work, old work) }

    bids = List.filled_by(work.runs.size, i => i).filter_map(owner => bid_of(work, owner))
    bid = bids.min_by(it => (it.charge.date, it.is_new_price, it.days_waited)) else return
    work.insert(bid.owner, [bid.charge])
    carry_on(edit work)
  }
}

// A run's offer to take a loose purchase, and how that compares with the run's latest charge.
data Bid { owner: Int, charge: Purchase, is_new_price: Bool, days_waited: Int }

// A run bids for a purchase at exactly its latest price, however late. If nothing else has been
// bought since its latest charge, that may be early too, or just near a price that the run has had.
fn bid_of(work: Worksheet, owner: Int) -> Bid? {
  claim if work.has_reached(work.purchases.size) { result is none }

  run = work.runs[owner]
  latest = try run.charges.last()
  later = work.purchases[count_through(work.purchases, latest.date)..]
  are_its_own =
    later.all(it => work.is_loose(it) and run.charges.any(own => are_close(own.cents, it.cents)))

  for charge in later {
    is_new_price = charge.cents != latest.cents
    is_renewal = not is_new_price
      and not run.cadence.is_too_soon(latest.date, charge.date)
      and work.is_loose(charge)
    if (are_its_own or is_renewal) and can_end_with(run, charge) {
      days_waited = time.days_between(latest.date, charge.date)
      return Bid { owner, charge, is_new_price, days_waited }
    }
  }

  none
}

// A charge that comes within half a beat of the latest is a double, and not the next.
fn can_end_with(run: Run, charge: Purchase) -> Bool {
  2 * time.days_between(run.charges[run.charges.size - 1].date, charge.date) > run.cadence.longest
    and Stack.of(run.cadence, run.charges + [charge]) is not none
}

// A purchase that one run takes is out of another's way, so this goes round until none is taken.
fn carry_on(edit work: Worksheet) {
  spec count = (old work).reached()
  spec is_plain = count >= 3 and (old work).has_reached(count)
  claim identical(work.purchases, old work.purchases)
  claim if (old work).is_untouched() { work.is_untouched() }
  claim if is_plain { work.has_reached(work.purchases.size) }

  for round in 0..work.purchases.size {
    invariant if is_plain {
      work.has_reached(if round == 0 { count } else { work.purchases.size })
    }

    before = progress(work)
    for i in 0..work.purchases.size {
      invariant if is_plain {
        work.has_reached(
          if round == 0 { max(count, min(i + 1, work.purchases.size)) } else { work.purchases.size }
        )
      }

      carry_on_from(edit work, i)
    }

    if progress(work) == before { return }
  }
}

// This changes as a run takes a loose purchase, or one that was off the beat in another run.
fn progress(work: Worksheet) -> (Int, Int) {
  (work.owners.size, work.runs.sum(run => count_on_time(run.cadence, run.charges)))
}

fn carry_on_from(edit work: Worksheet, at: Int) {
  spec reached = (old work).reached()
  claim identical(work.purchases, old work.purchases)
  claim if (old work).is_untouched() { work.is_untouched() }
  claim if reached >= 3 and (old work).has_reached(reached) {
    work.has_reached(
      if at + 1 == reached and reached < work.purchases.size { reached + 1 } else { reached }
    )
  }

  charge = work.purchases[at]
  owner = work.owners.get(charge.line) else return
  run = work.runs[owner]
  count = count_through(run.charges, charge.date)
  if count < fewest_charges { return }
  if run.charges.get(count) is some(own) and run.cadence.is_on_time(charge.date, own.date) {
    return
  }

  lone = next_charge(work, run.cadence, charge)
  proof if reached >= 3 and work.has_reached(reached) {
    prove count == at + 1 and count == reached
    only_the_next_is_in_sight(run.cadence, work.purchases, at)
    prove lone == work.purchases.get(at + 1)
  }

  if lone is some(next) and not fits_another_better(work, run.cadence, charge, next) {
    work.give(owner, [next])
    work.set_needs_search(owner, true)
  } else if run.needs_search and count == run.charges.size {
    work.give(owner, found_after(work, run, charge))
    work.set_needs_search(owner, false)
  }
}

// A missed charge or a stray order doesn't end a stack. These are the loose purchases that the
// search would add to it, at its latest price or else at an earlier one.
fn found_after(work: Worksheet, run: Run, latest: Purchase) -> List<Purchase> {
  loose = work.purchases.filter(it => it.date > latest.date and work.is_loose(it))
  if loose.is_empty() { return [] }
  repriced = run.charges.map(charge => Purchase { ..charge, cents: latest.cents })
  for charges in [repriced, run.charges] {
    for stack in find_stacks(charges + copy loose) {
      later = stack.charges.filter(it => it.date > latest.date)
      goes_on = stack.cadence == run.cadence and 0 < later.size < stack.charges.size
      if goes_on and Stack.of(run.cadence, (copy run.charges) + later) is not none { return later }
    }
  }

  []
}

fn next_charge(work: Worksheet, cadence: Cadence, charge: Purchase) -> Purchase? {
  // A purchase isn't taken for a new price if it's early or late, or if there's another loose one.
  claim if are_in_order(work.purchases) and result is some(next) {
    work.purchases.has(next)
      and cadence.is_on_time(charge.date, next.date)
      and every other in work.purchases {
        other == next
          or work.owners.has(other.line)
          or not is_in_sight(cadence, charge.date, other.date)
      }
  }

  // A loose purchase that's alone and on time is taken, whatever its price.
  claim if are_in_order(work.purchases)
      and work.purchases.filter(it => is_in_sight(cadence, charge.date, it.date)) is [only] {
    work.owners.has(only.line) or not cadence.is_on_time(charge.date, only.date) or result == only
  }

  owner = work.owners[charge.line]
  lone_next(work.purchases, cadence, charge.date, it => not is_in_second_stack(work, it, owner))
    else lone_next(
      work.purchases,
      cadence,
      charge.date,
      it => not is_in_second_stack(work, it, owner) or can_take(work, cadence, charge, it),
    )
}

// The search goes by price, so it can take one subscription's new price for another's new billing
// day. A run for which that purchase is on time can take it, if the other was a stack without it.
fn can_take(work: Worksheet, cadence: Cadence, charge: Purchase, next: Purchase) -> Bool {
  other = work.runs[work.owners.get(next.line) else return false]
  if other.cadence != cadence or not cadence.is_on_time(charge.date, next.date) { return false }
  earlier = other.charges[..other.charges.partition_point(it => it.date < next.date)]
  previous = earlier.last() else return false
  not cadence.is_in_step(previous.date, next.date) and Stack.of(cadence, earlier) is not none
}

// When one stack ends as another's price jumps, the same purchase can be next for both. It goes to
// the one whose beat it keeps better, or else whose price is nearer.
fn fits_another_better(
  work: Worksheet,
  cadence: Cadence,
  charge: Purchase,
  next: Purchase,
) -> Bool {
  claim if result and are_in_order(work.purchases) {
    any rival in work.purchases {
      rival != charge and cadence.is_on_time(rival.date, next.date)
    }
  }

  from = work.purchases.partition_point(it => cadence.is_too_late(it.date, next.date))
  work.purchases[from..count_through(work.purchases, next.date)].any(
    rival => work.has_begun_by(cadence, rival)
      and misfit(cadence, rival, next) < misfit(cadence, charge, next)
      and next_charge(work, cadence, rival) == next
  )
}

fn misfit(cadence: Cadence, charge: Purchase, next: Purchase) -> (Int, Int) {
  (cadence.days_off(time.days_between(charge.date, next.date)), (next.cents - charge.cents).abs())
}

// Whether this purchase belongs to a charge of its own, and not just to a piece of the owner's.
fn is_in_second_stack(work: Worksheet, purchase: Purchase, owner: Int) -> Bool {
  if is_billed_beside(work, purchase, owner) { return true }
  other = work.runs[work.owners.get(purchase.line) else return false]
  cadence = work.runs[owner].cadence
  if other.cadence == cadence { return false }

  // Each April's power bill can pass for a yearly charge, but the monthly beat goes on after it. It
  // doesn't after a move from a monthly plan to a yearly one.
  other.charges.all(
    charge => lone_next(
      work.purchases,
      cadence,
      charge.date,
      it => not is_billed_beside(work, it, owner),
    ) is none
  )
}

// Whether this purchase is in another run, which is billed beside the owner's.
fn is_billed_beside(work: Worksheet, purchase: Purchase, owner: Int) -> Bool {
  other = work.owners.get(purchase.line) else return false
  other != owner and has_charge_near(work.runs[other], work.runs[owner])
}

// Whether any of the other's charges is too near one of this run's for both to be on its beat.
fn has_charge_near(other: Run, run: Run) -> Bool {
  other.charges.any(charge => {
    at = run.charges.partition_point(it => not run.cadence.is_too_soon(it.date, charge.date))
    run.charges.get(at) is some(near) and run.cadence.is_too_soon(charge.date, near.date)
  })
}
