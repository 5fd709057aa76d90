// The search goes from one charge to the next, so it can cross between two monthly charges at one
// shop. If those are all that the shop has, their billing days tell them apart.
import time { Date }
import ../cadence { Cadence }
import ../purchase { Purchase }
import ../regular { is_regular }
import ../stack { Stack, are_spaced, count_on_time, fewest_charges }

// A weekend holds a charge up by this many days at most.
const most_days_late = 2

// The two stacks, if the purchases are just two monthly charges that each keep a price and a
// billing day, and miss no month. They have to be one shop's, and in order of date.
pub fn monthly_pair(purchases: [Purchase]) -> List<Stack>? {
  claim every cadence: Cadence {
    if is_regular(cadence, purchases) { result is none }
  }

  if may_be_one_charge(purchases) { return none }
  first = try purchases.first()
  (same, other) = (
    purchases.filter(it => it.cents == first.cents),
    purchases.filter(it => it.cents != first.cents),
  )
  if not other.is_empty() { return [try steady_stack(same), try steady_stack(other)] }

  // At one price, the first charge's months are picked out, and the second is what's left. Where
  // both could be due, the first's purchase is always the earlier of the two, or always the later.
  dates = purchases.map(it => it.date)
  for billing in billings_from(first.date) {
    for is_earlier in [true, false] {
      picked = billing.pick_from(dates, is_earlier)
      for count in reverse fewest_charges..picked.size + 1 {
        if dates.size - count > most_months_in(dates) { break }
        if split_off(purchases, picked[..count]) is some(pair) { return pair }
      }
    }
  }

  none
}

// Charges that are never close together may be just one, which paused or changed its day. Those
// that all come a week apart are one too.
fn may_be_one_charge(purchases: [Purchase]) -> Bool {
  claim every cadence: Cadence {
    if is_regular(cadence, purchases) { result }
  }

  are_spaced(:monthly, purchases) or count_on_time(:weekly, purchases) == purchases.size - 1
}

// A month has at least 28 days, so no one charge can have come more often than this.
fn most_months_in(dates: [Date]) -> Int {
  2 + time.days_between(dates[0], dates[dates.size - 1]) / 28
}

fn split_off(purchases: [Purchase], positions: [Int]) -> List<Stack>? {
  var rest = purchases.list(), first = List<Purchase>()
  for at in reverse positions { first.insert(0, rest.remove(at)) }
  second = try steady_stack(rest)
  [try steady_stack(first), second]
}

fn steady_stack(charges: [Purchase]) -> Stack? {
  first = try charges.first()
  dates = charges.map(it => it.date)
  is_steady = charges.all(it => it.cents == first.cents)
    and billings_from(first.date).any(it => it.pick_from(dates, true).size == dates.size)
  if is_steady { Stack.of(:monthly, charges) } else { none }
}

// A charge that's due on `day` of each month, from the one that holds `start`.
data Billing { start: Date, day: time.Day }

// Each billing whose first charge could have come on this date. February 28 may be the 31st.
fn billings_from(date: Date) -> List<Billing> {
  var billings = List<Billing>()
  for days_late in 0..=most_days_late {
    start = date.plus_days(-days_late) else continue
    for day in start.day..=31 {
      if start.with_day(day) == start { billings.push(Billing { start, day }) }
    }
  }

  billings
}

// The position of a date for each month, up to the first month that has none.
fn Billing.pick_from(self, dates: [Date], is_earlier: Bool) -> List<Int> {
  var picked = List<Int>()
  while @start.plus_months(picked.size)?.with_day(@day) is some(due) {
    from = dates.partition_point(it => it < due)
    to = dates.partition_point(it => time.days_between(due, it) <= most_days_late)
    if from == to { break }
    picked.push(if is_earlier { from } else { to - 1 })
  }

  picked
}
