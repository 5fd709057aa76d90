// One shop's stacks while they're being worked out, and which of them holds each purchase.
import time { Date }
import ../cadence { Cadence }
import ../purchase { Purchase, are_close, are_in_order, are_on_separate_lines }
import ../regular { is_regular }
import ../stack { Stack, fewest_charges }
import ./next_charge { count_through, lone_next }

// A run is a stack that may still gain or lose charges. One that has been broken up has none.
// `needs_search` says that the search hasn't yet looked beyond its latest charge.
pub data Run { cadence: Cadence, charges: List<Purchase> = [], needs_search: Bool = false }

// A purchase's owner is the position of its run. `owners` has that by its line, unless it's loose.
pub type Worksheet {
  pub readonly purchases: [Purchase],
  pub readonly runs: List<Run> = [],
  pub readonly owners: Map<Int, Int> = Map(),
}

// The purchases have to be one shop's, and in order of date. They all start out loose.
pub fn Worksheet.new(purchases: [Purchase]) -> Worksheet { Worksheet { purchases } }

// These let the passes prove that a shop with one regular charge, and nothing else, gets one stack.
pub spec fn Worksheet.is_regular(self, cadence: Cadence) -> Bool {
  is_regular(cadence, @purchases) and are_in_order(@purchases) and are_on_separate_lines(@purchases)
}

pub spec fn Worksheet.reached(self) -> Int { @runs.first()?.charges.size else 0 }

// Whether such a shop has just one run, which holds its first `count` purchases.
pub spec fn Worksheet.has_reached(self, count: Int) -> Bool {
  @runs.size == 1
    and @is_regular(@runs[0].cadence)
    and 0 <= count <= @purchases.size
    and identical(@runs[0].charges, @purchases[..count])
    and every i, purchase in @purchases {
      @owners.get(purchase.line) == if i < count { some(0) } else { none }
    }
}

// Whether these are the purchases that come next for that run.
spec fn Worksheet.awaits(self, owner: Int, charges: [Purchase]) -> Bool {
  owner == 0 and @has_reached(@reached()) and charges.is_prefix_of(@purchases[@reached()..])
}

pub spec fn Worksheet.is_untouched(self) -> Bool { @runs.is_empty() and @owners.is_empty() }

pub fn Worksheet.is_loose(self, purchase: Purchase) -> Bool { not @owners.has(purchase.line) }

pub fn Worksheet.stacks(self) -> List<Stack> {
  @runs.filter_map(run => Stack.of(run.cadence, run.charges))
}

pub fn Worksheet.begin(edit self, stack: Stack, needs_search: Bool = false) {
  @runs.push(Run { cadence: stack.cadence, needs_search })
  @give(@runs.size - 1, stack.charges)
}

// Whether this is the third charge, or a later one, of a run that has this cadence.
pub fn Worksheet.has_begun_by(self, cadence: Cadence, charge: Purchase) -> Bool {
  run = @runs[@owners.get(charge.line) else return false]
  run.cadence == cadence and count_through(run.charges, charge.date) >= fewest_charges
}

pub fn Worksheet.set_needs_search(edit self, owner: Int, needs_search: Bool) {
  @runs[owner].needs_search = needs_search
}

// Adds charges to a run. What came after them in other runs comes too, if it all makes a stack.
pub fn Worksheet.give(edit self, owner: Int, newcomers: [Purchase]) {
  claim identical(@purchases, old @purchases)
  claim if (old self).awaits(owner, newcomers) {
    @has_reached((old self).reached() + newcomers.size)
  }

  cadence = @runs[owner].cadence
  var released = List<Purchase>()
  for newcomer in newcomers {
    invariant if newcomers.all(it => not (old @owners).has(it.line)) {
      identical(self, old self) and released.is_empty()
    }

    other = @owners.get(newcomer.line) else continue
    rest = @release_from(other, newcomer.date)
    if @runs[other].cadence == cadence { released.append(rest) }
  }

  @insert(owner, newcomers)
  followers = released.filter(it => it.date > newcomers[newcomers.size - 1].date)
  if followers.is_empty() { return }
  merged = (@runs[owner].charges + followers).sorted_by(it => it.date)
  if Stack.of(cadence, merged) is not none and not has_crowded_jump(cadence, merged) {
    @insert(owner, followers)
  }
}

// Whether one of these charges jumps to a wholly new price, though another is in sight.
fn has_crowded_jump(cadence: Cadence, charges: [Purchase]) -> Bool {
  for i in 1..charges.size {
    if lone_next(charges, cadence, charges[i - 1].date, _ => true) is not none { continue }
    if not charges[..i].any(it => are_close(it.cents, charges[i].cents)) { return true }
  }

  false
}

pub fn Worksheet.insert(edit self, owner: Int, purchases: [Purchase]) {
  claim identical(@purchases, old @purchases)
  claim if (old self).awaits(owner, purchases) {
    @has_reached((old self).reached() + purchases.size)
  }

  for at, purchase in purchases {
    invariant if (old self).awaits(owner, purchases) { @has_reached((old self).reached() + at) }

    @runs[owner].charges.insert(count_through(@runs[owner].charges, purchase.date), purchase)
    @owners[purchase.line] = owner
  }
}

// Lets loose a run's charges from this day on, and the earlier ones too unless they make a stack.
fn Worksheet.release_from(edit self, owner: Int, date: Date) -> List<Purchase> {
  edit run = @runs[owner]
  kept = Stack.of(run.cadence, run.charges.filter(it => it.date < date))?.charges.size else 0
  released = run.charges[kept..].list()
  run.charges.truncate(kept)
  for charge in released { _ = @owners.swap_remove(charge.line) }
  released
}
