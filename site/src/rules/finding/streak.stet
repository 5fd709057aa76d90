// A streak is six or more on-time charges in a row at one price, with nothing else bought at the
// shop between them. The search weighs the whole statement, so what comes later can hide one from
// it.
import ../cadence { guessed_cadences }
import ../purchase { Purchase, are_close, by_date, lines_of }
import ../stack { Stack }

const shortest_streak = 6

// Years of random visits at one price are bound to hold a weekly streak. So once this many have
// come too soon to be weekly, a streak needs six charges on one weekday, or else
// `shortest_in_a_crowd`.
const most_hasty_visits = 35
const shortest_in_a_crowd = 10

// The purchases have to be one shop's, and in order of date. No two streaks share a charge.
pub fn find_streaks(purchases: [Purchase]) -> List<Stack> {
  days = purchases.chunks_by(it => it.date)
  var streaks = List<Stack>(), start = 0
  while start <= days.size - shortest_streak {
    streak = streak_from(days[start..])
    if streak is not some(found) or may_be_chance(found, purchases) {
      start += 1
      continue
    }

    // A weekly streak's last charge can be a monthly one's first. It stays with the earlier.
    is_shared = streaks.last()?.latest().line == found.id()
    if Stack.of(found.cadence, found.charges[if is_shared { 1 } else { 0 }..]) is some(own) {
      streaks.push(own)
    }

    start += found.charges.size - 1
  }

  streaks
}

// Each of `days` has one day's purchases. The first day and the last may have some at other prices.
fn streak_from(days: [[Purchase]]) -> Stack? {
  [second] = days[1] else return none
  cadence = try guessed_cadences.first_where(it => it.is_on_time(days[0][0].date, second.date))
  var charges = List<Purchase>()
  for at, day in days {
    [charge] = day.filter(it => it.cents == second.cents) else break
    if at > 0 and not cadence.is_on_time(charges[at - 1].date, charge.date) { break }
    charges.push(charge)
    if at > 0 and day.size > 1 { break }
  }

  if charges.size < shortest_streak { none } else { Stack.of(cadence, charges) }
}

fn may_be_chance(streak: Stack, purchases: [Purchase]) -> Bool {
  if streak.cadence != :weekly or streak.charges.size >= shortest_in_a_crowd { return false }
  by_weekday = streak.charges.group_by(it => it.date.weekday())
  if by_weekday.any((_, charges) => charges.size >= shortest_streak) { return false }
  first = streak.first()
  dates =
    purchases.filter(it => it.cents == first.cents and it.date < first.date).map(it => it.date)
  var hasty = 0
  for i in 1..dates.size {
    if streak.cadence.is_too_soon(dates[i - 1], dates[i]) { hasty += 1 }
  }

  hasty > most_hasty_visits
}

// Changes the stacks so that each streak is whole in one of them. A stack that holds part of a
// streak takes the rest, or else is broken up.
pub fn keep_whole(stacks: [Stack], streaks: [Stack]) -> List<Stack> {
  var kept = List<Stack>(), held = Set<Int>()
  for stack in stacks {
    lines = lines_of(stack.charges)
    touched = streaks.filter(it => it.has_any(lines))
    if touched.any(it => held.has(it.id())) { continue }
    whole = completed(stack, touched) else continue
    kept.push(whole)
    for streak in touched { held.add(streak.id()) }
  }

  for streak in streaks {
    if not held.has(streak.id()) { add_streak(edit kept, streak) }
  }

  kept
}

fn completed(stack: Stack, streaks: [Stack]) -> Stack? {
  lines = lines_of(stack.charges)
  var charges = stack.charges
  for streak in streaks {
    missing = streak.charges.filter(it => not lines.has(it.line))
    if not missing.is_empty() and streak.cadence != stack.cadence { return none }
    charges.append(missing)
  }

  Stack.of(stack.cadence, by_date(charges))
}

// A missed charge or a pause doesn't split a stack, so a streak joins one that it can go on from.
fn add_streak(edit stacks: List<Stack>, streak: Stack) {
  for edit stack in reverse stacks {
    goes_on =
      stack.cadence == streak.cadence and are_close(stack.latest().cents, streak.first().cents)
    if goes_on and Stack.of(stack.cadence, stack.charges + copy streak.charges) is some(joined) {
      stack = joined
      return
    }
  }

  stacks.push(streak)
}
