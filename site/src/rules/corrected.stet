// The lake as it is after a person's corrections.
import ./cadence { Cadence }
import ./correction { Correction }
import ./freeze { freeze }
import ./grow { grow }
import ./lake { Lake, a_stack_holds_purchases }
import ./purchase { Purchase, are_on_separate_lines, lines_of }
import ./stack { fewest_charges, keeps_the_beat }

// Why a correction is refused, or is idle for now.
pub table Obstacle | reason: Str {
  gone             | "That purchase isn't here now."
  one_off          | "That purchase is a one-off."
  taken            | "That purchase is in another column of yours."
  too_few_charges  | "It has too few charges. A column needs three."
  too_few_on_time  | "It has too few gaps on time. A column needs two in three."
  not_guessed      | "The page has no such guess now."
  no_such_shop     | "There's no such shop now."
}

// `one_offs` has lines. `makers` gives the correction behind each line in a column of the person's
// own, and `idle` says why a correction doesn't apply, by its position in the list.
pub type Corrected {
  pub readonly lake: Lake,
  pub readonly one_offs: Set<Int>,
  pub readonly makers: Map<Int, Correction> = Map(),
  pub readonly idle: Map<Int, Obstacle> = Map(),
}

// The corrections have the oldest first.
pub fn correct(purchases: [Purchase], corrections: [Correction]) -> Corrected {
  proved require are_on_separate_lines(purchases)

  // With the lake's own claims, this says that no correction changes the total.
  claim identical(result.lake.purchases, purchases)
  claim if corrections.is_empty() { identical(result.lake, freeze(purchases)) }

  // A one-off is never in a column, and what's not recurring is never in a guess.
  claim every correction in corrections {
    every purchase in correction.marked(purchases) {
      every stack in result.lake.stacks {
        if stack.charges.has(purchase) {
          correction.ruling is not :one_off(_)
            and (stack.is_mine or correction.ruling is not :not_recurring(_))
        }
      }
    }
  }

  one_offs = lines_marked(corrections.filter(it => it.ruling is :one_off(_)), purchases)
  var corrected = Corrected { lake: Lake(purchases), one_offs }
  for at, correction in corrections {
    invariant identical(corrected.lake.purchases, purchases) and corrected.one_offs == one_offs
    invariant every stack in corrected.lake.stacks { stack.is_mine and not stack.has_any(one_offs) }
    invariant if at == 0 { identical(corrected.lake, Lake(purchases)) }

    if correction.ruling is not :repeats(_, cadence) { continue }
    corrected.make_column(correction, cadence) catch obstacle { corrected.idle[at] = obstacle }
  }

  var guessed = freeze(corrected.lake.loose_except(one_offs))
  for at, correction in corrections {
    lines = lines_of(correction.marked(purchases))
    match correction.ruling {
      :one_off(_) if lines.is_empty() => corrected.idle[at] = :gone
      :not_recurring(_) if not guessed.stacks.any(it => it.has_any(lines)) =>
        corrected.idle[at] = :not_guessed
      else => {}
    }
  }

  rejected = lines_marked(corrections.filter(it => it.ruling is :not_recurring(_)), purchases)
  guessed.loosen(rejected)
  prove every stack in guessed.stacks { not stack.has_any(one_offs) } by {
    a_stack_holds_purchases(guessed, stack)
  }

  corrected.lake.take_in(guessed, one_offs)
  prove every stack in corrected.lake.stacks {
    not stack.has_any(one_offs) and (stack.is_mine or not stack.has_any(rejected))
  }

  prove every correction in corrections {
    every purchase in correction.marked(purchases) {
      (correction.ruling is not :one_off(_) or one_offs.has(purchase.line))
        and (correction.ruling is not :not_recurring(_) or rejected.has(purchase.line))
    }
  }

  corrected
}

fn lines_marked(corrections: [Correction], purchases: [Purchase]) -> Set<Int> {
  claim every correction in corrections {
    every purchase in correction.marked(purchases) { result.has(purchase.line) }
  }

  claim if corrections.is_empty() { result.is_empty() }

  lines_of(corrections.flat_map(it => it.marked(purchases)))
}

fn Corrected.make_column(edit self, correction: Correction, cadence: Cadence) fails Obstacle {
  claim identical(@lake.purchases, old @lake.purchases) and identical(@one_offs, old @one_offs)
  claim every stack in @lake.stacks {
    (old @lake.stacks).has(stack) or (stack.is_mine and not stack.has_any(@one_offs))
  }

  [start] = correction.marked(@lake.purchases) else fail Obstacle.gone
  lines = lines_of(@column_from(start, cadence))
  prove every line in lines { not @one_offs.has(line) }
  if not @lake.gather(start.shop.key, cadence, lines, is_mine: true) {
    panic("a column that has enough charges and gaps on time is a stack")
  }

  for line in lines { @makers[line] = correction }
}

// The charges of the column that the person would get, if they now said that this repeats.
pub fn Corrected.column_from(self, start: Purchase, cadence: Cadence) -> List<Purchase>
    fails Obstacle {
  claim if succeeds { result.all(it => not @one_offs.has(it.line)) }

  if @one_offs.has(start.line) { fail Obstacle.one_off }
  if @makers.has(start.line) { fail Obstacle.taken }
  left = @lake.purchases.filter(
    it => it.shop.key == start.shop.key and not @one_offs.has(it.line) and not @makers.has(it.line)
  )
  charges = grow(start, cadence, left)
  if charges.size < fewest_charges { fail Obstacle.too_few_charges }
  if not keeps_the_beat(cadence, charges) { fail Obstacle.too_few_on_time }
  charges
}
