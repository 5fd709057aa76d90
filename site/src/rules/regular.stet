// Describes the charges that the search is proved to find. It finds many others too.
import time
import ./cadence { Cadence, guessed_cadences, is_billed_on }
import ./finding/next_charge { is_in_sight }
import ./purchase { Purchase }

// After a clear beginning, each charge is on time, at any price.
pub spec fn is_regular(cadence: Cadence, charges: [Purchase]) -> Bool {
  charges.size >= 3 and is_clear_beginning(cadence, charges[..3]) and are_on_time(cadence, charges)
}

// Whether these are one shop's, and each is on time after the one before it.
pub spec fn are_on_time(cadence: Cadence, charges: [Purchase]) -> Bool {
  every i in 1..charges.size {
    cadence.is_on_time(charges[i - 1].date, charges[i].date)
      and charges[i - 1].shop.key == charges[i].shop.key
  }
}

pub spec fn keep_their_day(cadence: Cadence, charges: [Purchase]) -> Bool {
  any day: time.Day { charges.all(it => falls_on(cadence, it.date, day)) }
}

pub spec fn falls_on(cadence: Cadence, date: time.Date, day: Int) -> Bool {
  if cadence == :weekly { date.weekday() == day } else { is_billed_on(date, day) }
}

// Three weekly, monthly or yearly charges that are on time, with small price changes. If their day
// shifts, one of the two changes has to be a tenth at most.
pub spec fn is_clear_beginning(cadence: Cadence, charges: [Purchase]) -> Bool {
  charges.size == 3
    and guessed_cadences.has(cadence)
    and are_on_time(cadence, charges)
    and is_small_change(charges[0], charges[1])
    and is_small_change(charges[1], charges[2])
    and (keep_their_day(cadence, charges)
      or is_slight_change(charges[0], charges[1])
      or is_slight_change(charges[1], charges[2]))
}

pub spec fn is_small_change(before: Purchase, after: Purchase) -> Bool {
  4 * after.cents <= 5 * before.cents and 4 * before.cents <= 5 * after.cents
}

pub spec fn is_slight_change(before: Purchase, after: Purchase) -> Bool {
  9 * before.cents <= 10 * after.cents <= 11 * before.cents
}

pub proof fn on_time_charges_are_in_order(cadence: Cadence, charges: [Purchase]) {
  require are_on_time(cadence, charges)
  claim every j in 0..charges.size {
    every i in 0..j { charges[i].date < charges[j].date }
  }

  if charges.size > 0 {
    on_time_charges_are_in_order(cadence, charges[..charges.size - 1])
  }
}

// Only the very next charge is in sight, since two gaps are longer than any one.
pub proof fn only_the_next_is_in_sight(cadence: Cadence, charges: [Purchase], at: Int) {
  require are_on_time(cadence, charges) and 0 <= at < charges.size

  spec seen = charges.filter(it => is_in_sight(cadence, charges[at].date, it.date))
  claim every i, charge in charges {
    every j, other in charges {
      is_in_sight(cadence, charge.date, other.date) == (j == i + 1)
    }
  }

  claim if at + 1 < charges.size { seen == [charges[at + 1]] } else { seen.size == 0 }

  on_time_charges_are_in_order(cadence, charges)
}
