// A price that jumps about can hide a stack's beginning from a search of the whole statement, since
// the later charges look like chance visits. So this searches the statement as it once stood.
import ../cadence { Cadence }
import ../stack { are_spaced, fewest_charges }
import ./follow { follow_jumps }
import ./search { find_stacks }
import ./worksheet { Worksheet }

// Once a shop has had this many purchases with no stack, a beginning is sought only at every second
// one, and after as many again at every third. That keeps years of weekly groceries quick.
const patience = 52

pub fn find_beginnings(edit work: Worksheet, cadence: Cadence) {
  spec is_plain = (old work).is_untouched() and (old work).is_regular(cadence)
  claim identical(work.purchases, old work.purchases)
  claim if is_plain { work.has_reached(work.purchases.size) }

  for end in 1..work.purchases.size + 1 {
    invariant if is_plain {
      if end <= 3 { work.is_untouched() } else { work.has_reached(work.purchases.size) }
    }

    prove if is_plain and end > 3 { work.has_begun_by(cadence, work.purchases[end - 1]) }
    start = work.purchases[..end]
        .find_last_where(it => work.has_begun_by(cadence, it))
        .map(i => i + 1)
      else 0
    prove if is_plain {
      start == if end <= 3 { 0 } else { end }
    }

    count = end - start
    if count < fewest_charges or count % count.ceil_div(patience) != 0 { continue }

    // Of two purchases that are close together, the second may be the real charge.
    if not are_spaced(cadence, work.purchases[end - 1..].first_items(2)) { continue }
    stack =
      find_stacks(work.purchases[start..end]).first_where(it => it.cadence == cadence) else continue
    prove if is_plain { end == 3 and identical(stack.charges, work.purchases[..3]) }
    work.begin(stack, needs_search: true)
    follow_jumps(edit work)
  }
}
