// Finds the likeliest run of repeating charges among one shop's purchases. It only proposes, and
// evidence.stet decides whether the run is more than chance.
import time
import ./cadence { Cadence }
import ./purchase { Purchase, are_close }

// A charge's next one is looked for among this many purchases, which keeps a long statement quick.
// With more lookalikes than that in between, the chain would be put down to chance anyway.
const reach = 40

// What a link between two charges adds to a chain's score.
const on_time_score = 100
const missed_beat_score = 10
const pause_score = -20
const most_lateness_penalty = 30
const price_change_penalty = 30

pub data Chain { cadence: Cadence, charges: List<Purchase>, score: Int }

// The purchases have to be in order of date.
pub fn best_chain(cadence: Cadence, purchases: [Purchase]) -> Chain {
  // These describe the best chain that starts at each purchase.
  var scores = List.filled(purchases.size, 0)
  var next: List<Int?> = List.filled(purchases.size, none)
  for i, earlier in reverse purchases {
    for j in i + 1..min(i + 1 + reach, purchases.size) {
      link = link_score(cadence, earlier, purchases[j]) else continue
      if link + scores[j] > scores[i] {
        scores[i] = link + scores[j]
        next[i] = j
      }
    }
  }

  score = scores.max() else 0
  var charges = List<Purchase>(), position: Int? = scores.find(score)
  while position is some(i) {
    charges.push(purchases[i])
    position = next[i]
  }

  Chain { cadence, charges, score }
}

// This is none if `later` can't be the charge that comes after `earlier`.
fn link_score(cadence: Cadence, earlier: Purchase, later: Purchase) -> Int? {
  if not are_close(earlier.cents, later.cents) { return none }
  timing = try timing_score(cadence, time.days_between(earlier.date, later.date))
  if later.cents == earlier.cents { return timing }
  percent = 100 * (later.cents - earlier.cents).abs() / earlier.cents
  timing - price_change_penalty - percent
}

fn timing_score(cadence: Cadence, days: Int) -> Int? {
  days_off = cadence.days_off(days)
  if days_off <= cadence.slack {
    return on_time_score - most_lateness_penalty * days_off / cadence.slack
  }

  if days < cadence.shortest { return none }
  is_on_a_later_beat = [2, 3].any(beats => cadence.days_off(days, beats) <= cadence.slack)
  if is_on_a_later_beat { missed_beat_score } else { pause_score }
}
