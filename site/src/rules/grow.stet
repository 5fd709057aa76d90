// Grows a person's own column from a purchase that they say repeats.
import time
import ./cadence { Cadence }
import ./purchase { Purchase, are_close }

// The charges that `start` leads to among its shop's purchases, with the oldest first. They may be
// too few or too irregular for a stack.
pub fn grow(start: Purchase, cadence: Cadence, at_shop: [Purchase]) -> List<Purchase> {
  claim result.has(start) and result.all(it => it == start or at_shop.has(it))

  earlier = grow_away(start, cadence, at_shop.filter(it => it.date < start.date))
  later = grow_away(start, cadence, at_shop.filter(it => it.date > start.date))
  earlier.reversed() + [start] + later
}

// The purchases have to be all before `start` or all after it.
fn grow_away(start: Purchase, cadence: Cadence, one_side: [Purchase]) -> List<Purchase> {
  claim result.all(it => one_side.has(it))

  ordered = one_side.sorted_by(it => (days_apart(start, it), it.line))
  var charges = List<Purchase>(), current = start
  loop {
    passed = ordered.partition_point(it => days_apart(start, it) <= days_apart(start, current))
    current = charge_beyond(current, cadence, ordered[passed..]) else return charges
    charges.push(current)
  }
}

// `ahead` has the nearest date first, and then the earliest line, so a tie goes to the first.
fn charge_beyond(current: Purchase, cadence: Cadence, ahead: [Purchase]) -> Purchase? {
  claim if result is some(next) { ahead.has(next) }

  in_sight = ahead.partition_point(it => days_apart(current, it) <= cadence.longest + cadence.slack)
  on_time =
    ahead[..in_sight].filter(it => cadence.days_off(days_apart(current, it)) <= cadence.slack)
  if on_time.min_by(it => (it.cents - current.cents).abs()) is some(nearest)
      and (in_sight == 1 or are_close(current.cents, nearest.cents)) {
    return nearest
  }

  ahead[in_sight..].first_where(it => it.cents == current.cents)
}

fn days_apart(a: Purchase, b: Purchase) -> Int { time.days_between(a.date, b.date).abs() }
