// Follows one shop's stacks through the large jumps in price at which the search stops.
import time { Date }
import ../cadence { Cadence, guessed_cadences }
import ./next_charge { count_through, is_in_sight, lone_next }
import ./pair { monthly_pair }
import ../purchase { Purchase, are_close, are_in_order, are_on_separate_lines }
import ../regular { is_regular, only_the_next_is_in_sight }
import ./search { find_stacks }
import ../stack { Stack, count_on_time, fewest_charges, keeps_the_beat }
import ./streak { find_streaks, keep_whole }

// Once a shop has had this many purchases with no stack, a beginning is sought only at every second
// one, and after as many again at every third. That keeps years of weekly groceries quick.
const patience = 52

// The purchases have to be one shop's, and in order of date.
pub fn follow_stacks(purchases: [Purchase]) -> List<Stack> {
  spec is_tidy = are_in_order(purchases) and are_on_separate_lines(purchases)
  claim every cadence: Cadence {
    if is_tidy and is_regular(cadence, purchases) {
      result is [stack] and stack.cadence == cadence and identical(stack.charges, purchases)
    }
  }

  var account = Account { purchases }
  beat = guessed_cadences.first_where(cadence => keeps_the_beat(cadence, purchases))
  prove every cadence: Cadence {
    if is_regular(cadence, purchases) { beat == cadence }
  }

  if not (beat is some(cadence) and is_unbroken(cadence, purchases)) {
    // Charges that are never close together may be just one, which paused or changed its day.
    if not are_spaced(:monthly, purchases) and monthly_pair(purchases) is some(pair) { return pair }
    for stack in find_stacks(purchases) {
      // A shop's only charge is left to find_beginnings, where no later price can change its start.
      is_only_charge = stack.cadence == beat and are_spaced(stack.cadence, purchases)
      if not is_only_charge { account.begin(stack) }
    }
  }

  account.carry_on()
  if beat is some(cadence) { account.find_beginnings(cadence) }
  account.take_mistimed_charges()
  stacks = account.stacks()
  if stacks is [only] and only.charges.size == purchases.size { return stacks }
  with_streaks(stacks, purchases)
}

// If the stacks miss a streak or cut one up, it's made whole, and the search goes on from there.
fn with_streaks(stacks: [Stack], purchases: [Purchase]) -> List<Stack> {
  streaks = find_streaks(purchases)
  mended = keep_whole(stacks, streaks)
  if mended == stacks { return mended }

  var account = Account { purchases }
  for stack in mended { account.begin(stack, needs_search: not stacks.has(stack)) }
  loose = purchases.filter(it => not account.owners.has(it.line))
  for stack in find_stacks(loose) { account.begin(stack) }
  account.carry_on()
  account.take_mistimed_charges()

  // Following a jump can take a charge from another stack.
  keep_whole(account.stacks(), streaks)
}

// Whether the first three make a stack and the rest come on time, which leaves none for another.
fn is_unbroken(cadence: Cadence, purchases: [Purchase]) -> Bool {
  count_on_time(cadence, purchases) == purchases.size - 1
    and not find_stacks(purchases.first_items(fewest_charges)).is_empty()
}

// Whether none of these purchases comes too soon after the one before it.
fn are_spaced(cadence: Cadence, purchases: [Purchase]) -> Bool {
  for i in 1..purchases.size {
    if cadence.is_too_soon(purchases[i - 1].date, purchases[i].date) { return false }
  }

  true
}

// A run is a stack that may still gain or lose charges. One that has been broken up has none.
// `needs_search` says that the search hasn't yet looked beyond its latest charge.
data Run { cadence: Cadence, charges: List<Purchase> = [], needs_search: Bool = false }

// `owners` gives the position in `runs` for the line of each purchase that isn't loose.
data Account { purchases: [Purchase], runs: List<Run> = [], owners: Map<Int, Int> = Map() }

// The claims below follow a shop that has one regular charge and nothing else.
spec fn Account.is_regular(self, cadence: Cadence) -> Bool {
  is_regular(cadence, @purchases) and are_in_order(@purchases) and are_on_separate_lines(@purchases)
}

spec fn Account.reached(self) -> Int { @runs.first()?.charges.size else 0 }

// Whether such a shop has just one run, which holds its first `count` purchases.
spec fn Account.has_reached(self, count: Int) -> Bool {
  @runs.size == 1
    and @is_regular(@runs[0].cadence)
    and 0 <= count <= @purchases.size
    and identical(@runs[0].charges, @purchases[..count])
    and every i, purchase in @purchases {
      @owners.get(purchase.line) == if i < count { some(0) } else { none }
    }
}

// Whether these are the purchases that come next for that run.
spec fn Account.awaits(self, owner: Int, charges: [Purchase]) -> Bool {
  owner == 0 and @has_reached(@reached()) and charges.is_prefix_of(@purchases[@reached()..])
}

spec fn Account.is_untouched(self) -> Bool { @runs.is_empty() and @owners.is_empty() }

fn Account.stacks(self) -> List<Stack> {
  @runs.filter_map(run => Stack.of(run.cadence, run.charges))
}

fn Account.begin(edit self, stack: Stack, needs_search: Bool = false) {
  @runs.push(Run { cadence: stack.cadence, needs_search })
  @give(@runs.size - 1, stack.charges)
}

// A price that jumps about can hide a stack's beginning from a search of the whole statement, since
// the later charges look like chance visits. So this searches the statement as it once stood.
fn Account.find_beginnings(edit self, cadence: Cadence) {
  spec is_plain = (old self).is_untouched() and (old self).is_regular(cadence)
  claim identical(@purchases, old @purchases)
  claim if is_plain { @has_reached(@purchases.size) }

  for end in 1..@purchases.size + 1 {
    invariant if is_plain {
      if end <= 3 { @is_untouched() } else { @has_reached(@purchases.size) }
    }

    prove if is_plain and end > 3 { @has_begun_by(cadence, @purchases[end - 1]) }
    start =
      @purchases[..end].find_last_where(it => @has_begun_by(cadence, it)).map(i => i + 1) else 0
    prove if is_plain {
      start == if end <= 3 { 0 } else { end }
    }

    count = end - start
    if count < fewest_charges or count % count.ceil_div(patience) != 0 { continue }

    // Of two purchases that are close together, the second may be the real charge.
    if not are_spaced(cadence, @purchases[end - 1..].first_items(2)) { continue }
    stack =
      find_stacks(@purchases[start..end]).first_where(it => it.cadence == cadence) else continue
    prove if is_plain { end == 3 and identical(stack.charges, @purchases[..3]) }
    @begin(stack, needs_search: true)
    @carry_on()
  }
}

// The search wants a mistimed charge to be followed by one that's on time. Until then its stack
// would be called stopped, so the stacks take such charges here, and go on from each.
fn Account.take_mistimed_charges(edit self) {
  spec is_plain = (old self).has_reached((old @purchases).size)
  claim if is_plain { identical(self, old self) }

  for _ in 0..@purchases.size {
    invariant if is_plain { identical(self, old self) }

    bids = List.filled_by(@runs.size, i => i).filter_map(owner => @bid_of(owner))
    bid = bids.min_by(it => (it.charge.date, it.is_new_price, it.days_waited)) else return
    @insert(bid.owner, [bid.charge])
    @carry_on()
  }
}

// A run's offer to take a loose purchase, and how that compares with the run's latest charge.
data Bid { owner: Int, charge: Purchase, is_new_price: Bool, days_waited: Int }

// A run bids for a purchase at exactly its latest price, however late. If nothing else has been
// bought since its latest charge, that may be early too, or just near a price that the run has had.
fn Account.bid_of(self, owner: Int) -> Bid? {
  claim if @has_reached(@purchases.size) { result is none }

  run = @runs[owner]
  latest = try run.charges.last()
  later = @purchases[count_through(@purchases, latest.date)..]
  are_its_own = later.all(
    it => not @owners.has(it.line) and run.charges.any(own => are_close(own.cents, it.cents))
  )

  for charge in later {
    is_new_price = charge.cents != latest.cents
    is_renewal = not is_new_price
      and not run.cadence.is_too_soon(latest.date, charge.date)
      and not @owners.has(charge.line)
    if (are_its_own or is_renewal) and run.can_end_with(charge) {
      days_waited = time.days_between(latest.date, charge.date)
      return Bid { owner, charge, is_new_price, days_waited }
    }
  }

  none
}

// A charge that comes within half a beat of the latest is a double, and not the next.
fn Run.can_end_with(self, charge: Purchase) -> Bool {
  2 * time.days_between(@charges[@charges.size - 1].date, charge.date) > @cadence.longest
    and Stack.of(@cadence, @charges + [charge]) is not none
}

// Whether this is the third charge, or a later one, of a run that has this cadence.
fn Account.has_begun_by(self, cadence: Cadence, charge: Purchase) -> Bool {
  run = @runs[@owners.get(charge.line) else return false]
  run.cadence == cadence and count_through(run.charges, charge.date) >= fewest_charges
}

// A purchase that one run takes is out of another's way, so this goes round until none is taken.
fn Account.carry_on(edit self) {
  spec count = (old self).reached()
  spec is_plain = count >= 3 and (old self).has_reached(count)
  claim identical(@purchases, old @purchases)
  claim if (old self).is_untouched() { @is_untouched() }
  claim if is_plain { @has_reached(@purchases.size) }

  for round in 0..@purchases.size {
    invariant if is_plain {
      @has_reached(if round == 0 { count } else { @purchases.size })
    }

    before = @progress()
    for i in 0..@purchases.size {
      invariant if is_plain {
        @has_reached(
          if round == 0 { max(count, min(i + 1, @purchases.size)) } else { @purchases.size }
        )
      }

      @carry_on_from(i)
    }

    if @progress() == before { return }
  }
}

// This changes as a run takes a loose purchase, or one that was off the beat in another run.
fn Account.progress(self) -> (Int, Int) {
  (@owners.size, @runs.sum(run => count_on_time(run.cadence, run.charges)))
}

fn Account.carry_on_from(edit self, at: Int) {
  spec reached = (old self).reached()
  claim identical(@purchases, old @purchases)
  claim if (old self).is_untouched() { @is_untouched() }
  claim if reached >= 3 and (old self).has_reached(reached) {
    @has_reached(
      if at + 1 == reached and reached < @purchases.size { reached + 1 } else { reached }
    )
  }

  charge = @purchases[at]
  owner = @owners.get(charge.line) else return
  run = @runs[owner]
  count = count_through(run.charges, charge.date)
  if count < fewest_charges { return }
  if run.charges.get(count) is some(own) and run.cadence.is_on_time(charge.date, own.date) {
    return
  }

  lone = @next_charge(run.cadence, charge)
  proof if reached >= 3 and @has_reached(reached) {
    prove count == at + 1 and count == reached
    only_the_next_is_in_sight(run.cadence, @purchases, at)
    prove lone == @purchases.get(at + 1)
  }

  if lone is some(next) and not @fits_another_better(run.cadence, charge, next) {
    @give(owner, [next])
    @runs[owner].needs_search = true
  } else if run.needs_search and count == run.charges.size {
    @give(owner, @found_after(run, charge))
    @runs[owner].needs_search = false
  }
}

// A missed charge or a stray order doesn't end a stack. These are the loose purchases that the
// search would add to it, at its latest price or else at an earlier one.
fn Account.found_after(self, run: Run, latest: Purchase) -> List<Purchase> {
  loose = @purchases.filter(it => it.date > latest.date and not @owners.has(it.line))
  if loose.is_empty() { return [] }
  repriced = run.charges.map(charge => Purchase { ..charge, cents: latest.cents })
  for charges in [repriced, run.charges] {
    for stack in find_stacks(charges + copy loose) {
      later = stack.charges.filter(it => it.date > latest.date)
      goes_on = stack.cadence == run.cadence and 0 < later.size < stack.charges.size
      if goes_on and Stack.of(run.cadence, (copy run.charges) + later) is not none { return later }
    }
  }

  []
}

fn Account.next_charge(self, cadence: Cadence, charge: Purchase) -> Purchase? {
  // A purchase isn't taken for a new price if it's early or late, or if there's another loose one.
  claim if are_in_order(@purchases) and result is some(next) {
    @purchases.has(next)
      and cadence.is_on_time(charge.date, next.date)
      and every other in @purchases {
        other == next
          or @owners.has(other.line)
          or not is_in_sight(cadence, charge.date, other.date)
      }
  }

  // A loose purchase that's alone and on time is taken, whatever its price.
  claim if are_in_order(@purchases)
      and @purchases.filter(it => is_in_sight(cadence, charge.date, it.date)) is [only] {
    @owners.has(only.line) or not cadence.is_on_time(charge.date, only.date) or result == only
  }

  owner = @owners[charge.line]
  lone_next(@purchases, cadence, charge.date, it => not @is_in_second_stack(it, owner))
    else lone_next(
      @purchases,
      cadence,
      charge.date,
      it => not @is_in_second_stack(it, owner) or @can_take(cadence, charge, it),
    )
}

// The search goes by price, so it can take one subscription's new price for another's new billing
// day. A run for which that purchase is on time can take it, if the other was a stack without it.
fn Account.can_take(self, cadence: Cadence, charge: Purchase, next: Purchase) -> Bool {
  other = @runs[@owners.get(next.line) else return false]
  if other.cadence != cadence or not cadence.is_on_time(charge.date, next.date) { return false }
  earlier = other.charges[..other.charges.partition_point(it => it.date < next.date)]
  previous = earlier.last() else return false
  not cadence.is_in_step(previous.date, next.date) and Stack.of(cadence, earlier) is not none
}

// When one stack ends as another's price jumps, the same purchase can be next for both. It goes to
// the one whose beat it keeps better, or else whose price is nearer.
fn Account.fits_another_better(self, cadence: Cadence, charge: Purchase, next: Purchase) -> Bool {
  claim if result and are_in_order(@purchases) {
    any rival in @purchases {
      rival != charge and cadence.is_on_time(rival.date, next.date)
    }
  }

  from = @purchases.partition_point(it => cadence.is_too_late(it.date, next.date))
  @purchases[from..count_through(@purchases, next.date)].any(
    rival => @has_begun_by(cadence, rival)
      and misfit(cadence, rival, next) < misfit(cadence, charge, next)
      and @next_charge(cadence, rival) == next
  )
}

fn misfit(cadence: Cadence, charge: Purchase, next: Purchase) -> (Int, Int) {
  (cadence.days_off(time.days_between(charge.date, next.date)), (next.cents - charge.cents).abs())
}

// Whether this purchase belongs to a charge of its own, and not just to a piece of the owner's.
fn Account.is_in_second_stack(self, purchase: Purchase, owner: Int) -> Bool {
  if @is_billed_beside(purchase, owner) { return true }
  other = @runs[@owners.get(purchase.line) else return false]
  cadence = @runs[owner].cadence
  if other.cadence == cadence { return false }

  // Each April's power bill can pass for a yearly charge, but the monthly beat goes on after it. It
  // doesn't after a move from a monthly plan to a yearly one.
  other.charges.all(
    charge => lone_next(@purchases, cadence, charge.date, it => not @is_billed_beside(it, owner))
      is none
  )
}

// Whether this purchase is in another run, which is billed beside the owner's.
fn Account.is_billed_beside(self, purchase: Purchase, owner: Int) -> Bool {
  other = @owners.get(purchase.line) else return false
  other != owner and @runs[other].is_billed_beside(@runs[owner])
}

// Whether any of these charges is too near one of that run's for both to be on its beat.
fn Run.is_billed_beside(self, run: Run) -> Bool {
  @charges.any(charge => {
    at = run.charges.partition_point(it => not run.cadence.is_too_soon(it.date, charge.date))
    run.charges.get(at) is some(near) and run.cadence.is_too_soon(charge.date, near.date)
  })
}

// Adds charges to a run. What came after them in other runs comes too, if it all makes a stack.
fn Account.give(edit self, owner: Int, newcomers: [Purchase]) {
  claim identical(@purchases, old @purchases)
  claim if (old self).awaits(owner, newcomers) {
    @has_reached((old self).reached() + newcomers.size)
  }

  cadence = @runs[owner].cadence
  var released = List<Purchase>()
  for newcomer in newcomers {
    invariant if newcomers.all(it => not (old @owners).has(it.line)) {
      identical(self, old self) and released.is_empty()
    }

    other = @owners.get(newcomer.line) else continue
    rest = @release_from(other, newcomer.date)
    if @runs[other].cadence == cadence { released.append(rest) }
  }

  @insert(owner, newcomers)
  followers = released.filter(it => it.date > newcomers[newcomers.size - 1].date)
  if followers.is_empty() { return }
  merged = (@runs[owner].charges + followers).sorted_by(it => it.date)
  if Stack.of(cadence, merged) is not none and not has_crowded_jump(cadence, merged) {
    @insert(owner, followers)
  }
}

// Whether one of these charges jumps to a wholly new price, though another is in sight.
fn has_crowded_jump(cadence: Cadence, charges: [Purchase]) -> Bool {
  for i in 1..charges.size {
    if lone_next(charges, cadence, charges[i - 1].date, _ => true) is not none { continue }
    if not charges[..i].any(it => are_close(it.cents, charges[i].cents)) { return true }
  }

  false
}

fn Account.insert(edit self, owner: Int, purchases: [Purchase]) {
  claim identical(@purchases, old @purchases)
  claim if (old self).awaits(owner, purchases) {
    @has_reached((old self).reached() + purchases.size)
  }

  for at, purchase in purchases {
    invariant if (old self).awaits(owner, purchases) { @has_reached((old self).reached() + at) }

    @runs[owner].charges.insert(count_through(@runs[owner].charges, purchase.date), purchase)
    @owners[purchase.line] = owner
  }
}

// Lets loose a run's charges from this day on, and the earlier ones too unless they make a stack.
fn Account.release_from(edit self, owner: Int, date: Date) -> List<Purchase> {
  edit run = @runs[owner]
  kept = Stack.of(run.cadence, run.charges.filter(it => it.date < date))?.charges.size else 0
  released = run.charges[kept..].list()
  run.charges.truncate(kept)
  for charge in released { _ = @owners.swap_remove(charge.line) }
  released
}
