// Someone who often visits a café is bound to go three Mondays running. This tells such chance from
// a real subscription, by how exact the chain is and how many similar purchases it leaves over.
import time { Date }
import ../cadence { Cadence }
import ../regular { falls_on, is_clear_beginning, is_slight_change }
import ./chain { Chain }

// `lookalikes` is how many of the shop's purchases at such a price aren't in the chain.
pub fn is_convincing(chain: Chain, lookalikes: Int) -> Bool {
  claim if is_clear_beginning(chain.cadence, chain.charges) and lookalikes == 0 { result }

  size = chain.charges.size
  strays = size / 3
  if not is_punctual(chain) { return has_steady_price(chain) and lookalikes <= strays }
  lookalikes <= strays + size * twins_allowed(chain.cadence, count_on_the_dot(chain))
}

// A family may pay one shop for several memberships. The longer a chain keeps to its exact day, the
// more others may run beside it. But a yearly chain with several others is really a quarterly bill.
table twins_allowed(cadence: Cadence, on_the_dot: Int) -> Int {
  :weekly | 8..   => 1
  :weekly | _     => 0
  :yearly | _     => 1
  _       | 6..   => 5
  _       | 4..=5 => 2
  _       | _     => 1
}

pub fn is_punctual(chain: Chain) -> Bool {
  on_the_dot = count_on_the_dot(chain)
  on_the_dot >= 3 and 2 * on_the_dot > chain.charges.size
}

// How many of the charges fall on the chain's usual day of the week or the month.
fn count_on_the_dot(chain: Chain) -> Int {
  // A short month takes no charge off its billing day.
  claim every day: time.Day {
    result >= chain.charges.count(it => falls_on(chain.cadence, it.date, day))
  }

  var counts = [0; 32]
  for at, charge in chain.charges {
    invariant every day in 1..32 {
      counts[day] == chain.charges[..at].count(it => falls_on(chain.cadence, it.date, day))
    }

    spec before = counts
    (first, last) = billing_days(chain.cadence, charge.date)
    for day in first..last + 1 {
      invariant every other in 1..32 {
        counts[other] == before[other] + if first <= other < day { 1 } else { 0 }
      }

      counts[day] += 1
    }
  }

  counts.max() else 0
}

// The first and the last billing day that would give this date. February 28 may be the 28th to the
// 31st.
fn billing_days(cadence: Cadence, date: Date) -> (Int, Int) {
  if cadence == :weekly { return (date.weekday(), date.weekday()) }
  (date.day, if date.day == time.days_in_month(date.year, date.month) { 31 } else { date.day })
}

// A subscription's price may jump now and then, but it doesn't jump most of the time.
fn has_steady_price(chain: Chain) -> Bool {
  claim if chain.charges is [a, b, c] {
    result == (is_slight_change(a, b) or is_slight_change(b, c))
  }

  var jumps = 0
  for i in 1..chain.charges.size {
    (before, after) = (chain.charges[i - 1].cents, chain.charges[i].cents)
    if 10 * (after - before).abs() > before { jumps += 1 }
  }

  2 * jumps < chain.charges.size
}
