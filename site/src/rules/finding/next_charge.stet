// The look ahead that decides whether a stack follows a jump in its price.
import time { Date }
import ../cadence { Cadence }
import ../purchase { Purchase, are_in_order }

// Whether a day is after a charge, and no later than the last on which the next would be on time.
pub spec fn is_in_sight(cadence: Cadence, charged_on: Date, date: Date) -> Bool {
  0 < time.days_between(charged_on, date) <= match cadence {
    :weekly => 9
    :fortnightly => 17
    :monthly => 36
    :quarterly => 99
    :half_yearly => 194
    :yearly => 380
  }
}

// The only purchase in sight that counts, if it's on time.
pub fn lone_next(
  purchases: [Purchase],
  cadence: Cadence,
  charged_on: Date,
  counts: fn(Purchase) -> Bool,
) -> Purchase? {
  spec seen = purchases.filter(it => is_in_sight(cadence, charged_on, it.date) and counts(it))
  claim if are_in_order(purchases) {
    if seen.size == 1 and cadence.is_on_time(charged_on, seen[0].date) {
      result == seen[0]
    } else {
      result is none
    }
  }

  var next: Purchase? = none
  for i in count_through(purchases, charged_on)..purchases.size {
    invariant if are_in_order(purchases) {
      so_far = purchases[..i].filter(it => is_in_sight(cadence, charged_on, it.date) and counts(it))
      if next is some(found) {
        so_far == [found] and cadence.is_on_time(charged_on, found.date)
      } else {
        so_far.size == 0
      }
    }

    purchase = purchases[i]
    if cadence.is_too_late(charged_on, purchase.date) { break }
    if not counts(purchase) { continue }
    if next is not none or not cadence.is_on_time(charged_on, purchase.date) { return none }
    next = purchase
  }

  next
}

// How many of these purchases, which are in order of date, came on or before the day.
pub fn count_through(purchases: [Purchase], date: Date) -> Int {
  claim 0 <= result <= purchases.size
  claim if are_in_order(purchases) {
    every i, purchase in purchases { (i < result) == (purchase.date <= date) }
  }

  purchases.partition_point(it => it.date <= date)
}
