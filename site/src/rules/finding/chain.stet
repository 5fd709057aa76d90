// Finds the likeliest chain of repeating charges among one shop's purchases. It only proposes, and
// evidence.stet decides whether the chain is more than chance.
import time
import ../cadence { Cadence, guessed_cadences }
import ../purchase { Purchase, are_close }
import ../regular { is_clear_beginning }

// A charge's next one is looked for among this many purchases, which keeps a long statement quick.
// With more lookalikes than that in between, the chain would be put down to chance anyway.
const reach = 40

// What a link between two charges adds to a chain's score.
const on_time_score = 100
const missed_beat_score = 10
const pause_score = -20
const most_lateness_penalty = 30
const price_change_penalty = 30

pub data Chain { cadence: Cadence, charges: List<Purchase>, score: Int }

// The purchases have to be in order of date.
pub fn best_chain(cadence: Cadence, purchases: [Purchase]) -> Chain {
  proved require guessed_cadences.has(cadence)
  claim result.cadence == cadence

  // A clear beginning is a chain, and scores better at its own cadence than at any other.
  claim if is_clear_beginning(cadence, purchases) {
    identical(result.charges, purchases) and result.score >= 30
  }

  spec is_other = any other: Cadence { other != cadence and is_clear_beginning(other, purchases) }
  claim if is_other { result.score <= 20 }

  spec is_clear = is_clear_beginning(cadence, purchases)

  // These describe the best chain that starts at each purchase.
  var scores = List.filled(purchases.size, 0)
  var next: List<Int?> = List.filled(purchases.size, none)
  for i, earlier in reverse purchases {
    invariant if is_clear {
      scores[2] == 0
        and next[2] is none
        and every k in i..2 { next[k] == k + 1 and scores[k] >= scores[k + 1] + 15 }
    }

    for j in i + 1..min(i + 1 + reach, purchases.size) {
      invariant if j == i + 1 { scores[i] == 0 }
      invariant if is_other {
        every k in 0..3 { scores[k] <= 10 * (2 - k) }
      }

      invariant if is_clear {
        scores[2] == 0 and next[2] is none and every k in i..2 {
          (k == i and j == i + 1) or (next[k] == k + 1 and scores[k] >= scores[k + 1] + 15)
        }
      }

      link = link_score(cadence, earlier, purchases[j]) else continue
      if link + scores[j] > scores[i] {
        scores[i] = link + scores[j]
        next[i] = j
      }
    }
  }

  score = scores.max() else 0
  var charges = List<Purchase>(), position: Int? = scores.find(score)
  while position is some(i) {
    invariant if is_clear {
      charges.size <= 3
        and identical(charges, purchases[..charges.size])
        and (position else 3) == charges.size
        and position != 3
    }

    charges.push(purchases[i])
    position = next[i]
  }

  Chain { cadence, charges, score }
}

// This is none if `later` can't be the charge that comes after `earlier`.
fn link_score(cadence: Cadence, earlier: Purchase, later: Purchase) -> Int? {
  claim if not cadence.is_on_time(earlier.date, later.date) {
    (result else 0) <= 10
  } else if are_close(earlier.cents, later.cents) {
    (result else 0) >= 15
  }

  if not are_close(earlier.cents, later.cents) { return none }
  timing = try timing_score(cadence, time.days_between(earlier.date, later.date))
  if later.cents == earlier.cents { return timing }
  percent = 100 * (later.cents - earlier.cents).abs() / earlier.cents
  timing - price_change_penalty - percent
}

fn timing_score(cadence: Cadence, days: Int) -> Int? {
  days_off = cadence.days_off(days)
  if days_off <= cadence.slack {
    return on_time_score - most_lateness_penalty * days_off / cadence.slack
  }

  if days < cadence.shortest { return none }
  is_on_a_later_beat = [2, 3].any(beats => cadence.days_off(days, beats) <= cadence.slack)
  if is_on_a_later_beat { missed_beat_score } else { pause_score }
}
