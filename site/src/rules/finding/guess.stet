// Guesses one shop's stacks.
import ../cadence { Cadence, guessed_cadences }
import ../purchase { Purchase, are_in_order, are_on_separate_lines }
import ../regular { is_regular }
import ../stack { Stack, are_spaced, count_on_time, fewest_charges, keeps_the_beat }
import ./beginnings { find_beginnings }
import ./follow { follow_jumps }
import ./mistimed { take_mistimed_charges }
import ./pair { monthly_pair }
import ./search { find_stacks }
import ./streak { find_streaks, keep_whole }
import ./worksheet { Worksheet }

// The purchases have to be one shop's, and in order of date.
pub fn guess_stacks(purchases: [Purchase]) -> List<Stack> {
  spec is_tidy = are_in_order(purchases) and are_on_separate_lines(purchases)
  claim every cadence: Cadence {
    if is_tidy and is_regular(cadence, purchases) {
      result is [stack] and stack.cadence == cadence and identical(stack.charges, purchases)
    }
  }

  var work = Worksheet(purchases)
  beat = guessed_cadences.first_where(cadence => keeps_the_beat(cadence, purchases))
  prove every cadence: Cadence {
    if is_regular(cadence, purchases) { beat == cadence }
  }

  if not (beat is some(cadence) and is_unbroken(cadence, purchases)) {
    // Charges that are never close together may be just one, which paused or changed its day.
    if not are_spaced(:monthly, purchases) and monthly_pair(purchases) is some(pair) { return pair }
    for stack in find_stacks(purchases) {
      // A shop's only charge is left to find_beginnings, where no later price can change its start.
      is_only_charge = stack.cadence == beat and are_spaced(stack.cadence, purchases)
      if not is_only_charge { work.begin(stack) }
    }
  }

  follow_jumps(edit work)
  if beat is some(cadence) { find_beginnings(edit work, cadence) }
  take_mistimed_charges(edit work)
  stacks = work.stacks()
  if stacks is [only] and only.charges.size == purchases.size { return stacks }
  with_streaks(stacks, purchases)
}

// If the stacks miss a streak or cut one up, it's made whole, and the search goes on from there.
fn with_streaks(stacks: [Stack], purchases: [Purchase]) -> List<Stack> {
  streaks = find_streaks(purchases)
  mended = keep_whole(stacks, streaks)
  if mended == stacks { return mended }

  var work = Worksheet(purchases)
  for stack in mended { work.begin(stack, needs_search: not stacks.has(stack)) }
  loose = purchases.filter(it => work.is_loose(it))
  for stack in find_stacks(loose) { work.begin(stack) }
  follow_jumps(edit work)
  take_mistimed_charges(edit work)

  // Following a jump can take a charge from another stack.
  keep_whole(work.stacks(), streaks)
}

// Whether the first three make a stack and the rest come on time, which leaves none for another.
fn is_unbroken(cadence: Cadence, purchases: [Purchase]) -> Bool {
  count_on_time(cadence, purchases) == purchases.size - 1
    and not find_stacks(purchases.first_items(fewest_charges)).is_empty()
}
