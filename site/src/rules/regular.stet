// Describes the charges that the search is proved to find. It finds many others too.
import time
import ./cadence { Cadence, is_billed_on }
import ./purchase { Purchase }

// Whether these are one shop's, and each is on time after the one before it.
pub spec fn are_on_time(cadence: Cadence, charges: [Purchase]) -> Bool {
  every i in 1..charges.size {
    cadence.is_on_time(charges[i - 1].date, charges[i].date)
      and charges[i - 1].shop.key == charges[i].shop.key
  }
}

pub spec fn keep_their_day(cadence: Cadence, charges: [Purchase]) -> Bool {
  any day: time.Day { charges.all(it => falls_on(cadence, it.date, day)) }
}

pub spec fn falls_on(cadence: Cadence, date: time.Date, day: Int) -> Bool {
  if cadence == :weekly { date.weekday() == day } else { is_billed_on(date, day) }
}

// Three charges that are on time, with small price changes. If their day shifts, one of the two
// changes has to be a tenth at most.
pub spec fn is_clear_beginning(cadence: Cadence, charges: [Purchase]) -> Bool {
  charges.size == 3
    and are_on_time(cadence, charges)
    and is_small_change(charges[0], charges[1])
    and is_small_change(charges[1], charges[2])
    and (keep_their_day(cadence, charges)
      or is_slight_change(charges[0], charges[1])
      or is_slight_change(charges[1], charges[2]))
}

pub spec fn is_small_change(before: Purchase, after: Purchase) -> Bool {
  4 * after.cents <= 5 * before.cents and 4 * before.cents <= 5 * after.cents
}

pub spec fn is_slight_change(before: Purchase, after: Purchase) -> Bool {
  9 * before.cents <= 10 * after.cents <= 11 * before.cents
}
