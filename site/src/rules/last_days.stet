// Each export has its own last day, by which its charges are judged to have stopped.
import time { Date }
import ./purchase { Purchase }
import ./stack { Stack }

pub type LastDays { by_export: Map<Int, Date> }

// An export ends at its newest purchase that isn't dated in the future, if it has one.
pub fn LastDays.new(purchases: [Purchase], today: Date) -> LastDays {
  claim are_last_days(result.by_export, purchases, today)

  var by_export = Map<Int, Date>()
  for at, purchase in purchases {
    invariant are_last_days(by_export, purchases[..at], today)

    if purchase.date > today { continue }
    newest = by_export.get(purchase.export) else purchase.date
    if purchase.date >= newest { by_export[purchase.export] = purchase.date }
  }

  LastDays { by_export }
}

spec fn are_last_days(by_export: Map<Int, Date>, purchases: [Purchase], today: Date) -> Bool {
  none_is_later = every it in purchases {
    it.date > today or (by_export.get(it.export) is some(last_day) and it.date <= last_day)
  }

  none_is_later and every export, last_day in by_export {
    last_day <= today and any it in purchases { it.export == export and it.date == last_day }
  }
}

pub fn LastDays.has_stopped(self, stack: Stack) -> Bool {
  @by_export.get(stack.latest().export) is some(last_day) and stack.has_stopped(last_day)
}

// Whether a charge is running only because its export ends before another. Its card may be closed.
pub fn LastDays.is_in_doubt(self, stack: Stack) -> Bool {
  not @has_stopped(stack) and @by_export.any((_, last_day) => stack.has_stopped(last_day))
}

pub proof fn a_charge_is_judged_by_its_own_export(
  purchases: [Purchase],
  stack: Stack,
  today: Date,
) {
  spec latest = stack.charges[stack.charges.size - 1]
  spec own_goes_on = any it in purchases {
    it.export == latest.export and it.date <= today and stack.has_stopped(it.date)
  }

  spec any_goes_on = any it in purchases { it.date <= today and stack.has_stopped(it.date) }

  claim LastDays(purchases, today).has_stopped(stack) == own_goes_on
  claim LastDays(purchases, today).is_in_doubt(stack) == (any_goes_on and not own_goes_on)
}
