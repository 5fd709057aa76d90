// Guesses one shop's stacks, and sets the order of the rules that do it. There are four words for a
// series of charges.
//
// - A chain is the search's proposal, with only small changes in price. It may be mere chance.
// - A run is a stack in the making, on a worksheet, where it may still gain or lose charges.
// - A streak is six or more on-time charges in a row at one price, which have to stay together.
// - A stack is the answer. It has passed `Stack.of`, and the lake shows it as a column.
import ../cadence { Cadence, guessed_cadences }
import ../purchase { Purchase, are_in_order, are_on_separate_lines }
import ../regular { is_regular }
import ../stack { Stack, are_spaced, count_on_time, fewest_charges, keeps_the_beat }
import ./beginnings { find_beginnings }
import ./follow { follow_jumps }
import ./mistimed { take_mistimed_charges }
import ./pair { monthly_pair }
import ./search { find_stacks }
import ./streak { find_streaks, keep_whole }
import ./worksheet { Worksheet }

// The purchases have to be one shop's, and in order of date.
pub fn guess_stacks(purchases: [Purchase]) -> List<Stack> {
  spec is_tidy = are_in_order(purchases) and are_on_separate_lines(purchases)
  claim every cadence: Cadence {
    if is_tidy and is_regular(cadence, purchases) {
      result is [stack] and stack.cadence == cadence and identical(stack.charges, purchases)
    }
  }

  // 1. If the shop has just two monthly charges, those are its stacks.
  if monthly_pair(purchases) is some(pair) { return pair }

  // 2. The search gives the first runs. The shop has a cadence if most of its gaps keep to one.
  shop_cadence = guessed_cadences.first_where(cadence => keeps_the_beat(cadence, purchases))
  spec is_plain = is_tidy and shop_cadence is some(cadence) and is_regular(cadence, purchases)
  var work = Worksheet(purchases)
  for stack in first_stacks(purchases, shop_cadence) {
    invariant if is_plain { work.is_untouched() and identical(work.purchases, purchases) }

    work.begin(stack)
  }

  // 3. The runs take what they can, and those that the search missed are begun.
  stacks = finish(work, beginnings_at: shop_cadence)
  if stacks is [only] and only.charges.size == purchases.size { return stacks }

  // 4. A streak that was missed or cut up is made whole, and the runs go on from there. Following a
  // jump can take a charge from another run, so the streaks have the last word too.
  streaks = find_streaks(purchases)
  mended = keep_whole(stacks, streaks)
  if mended == stacks { return mended }
  keep_whole(finish(start_over(purchases, mended, stacks)), streaks)
}

// A shop's only charge is left to find_beginnings, where no later price can change its start.
fn first_stacks(purchases: [Purchase], shop_cadence: Cadence?) -> List<Stack> {
  claim if shop_cadence is some(cadence) and is_regular(cadence, purchases) { result.is_empty() }

  cadence = shop_cadence else return find_stacks(purchases)
  if is_unbroken(cadence, purchases) { return [] }
  found = find_stacks(purchases)
  if are_spaced(cadence, purchases) { found.filter(it => it.cadence != cadence) } else { found }
}

// Whether the first three make a stack and the rest come on time, which leaves none for another.
fn is_unbroken(cadence: Cadence, purchases: [Purchase]) -> Bool {
  count_on_time(cadence, purchases) == purchases.size - 1
    and not find_stacks(purchases.first_items(fewest_charges)).is_empty()
}

fn finish(take work: Worksheet, beginnings_at: Cadence? = none) -> List<Stack> {
  claim if beginnings_at is some(cadence)
      and (old work).is_untouched()
      and (old work).is_regular(cadence) {
    result is [stack] and stack.cadence == cadence and identical(stack.charges, old work.purchases)
  }

  follow_jumps(edit work)
  if beginnings_at is some(cadence) { find_beginnings(edit work, cadence) }
  take_mistimed_charges(edit work)
  work.stacks()
}

// The search has yet to look beyond a stack that a streak changed, or at what's now loose.
fn start_over(purchases: [Purchase], mended: [Stack], before: [Stack]) -> Worksheet {
  var work = Worksheet(purchases)
  for stack in mended { work.begin(stack, needs_search: not before.has(stack)) }
  for stack in find_stacks(purchases.filter(it => work.is_loose(it))) { work.begin(stack) }
  work
}
