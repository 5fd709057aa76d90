// A made-up card statement for the first screen. It's text, and is read like anyone else's.
import random
import time { Date }
import ./rules/cadence { Cadence }

const first_day = Date { year: 2024, month: 11, day: 1 }
const last_day = Date { year: 2026, month: 12, day: 31 }

// Each is charged `count` times, up to `shift` days late, and costs `rise` more for the last third.
table Subscription | shop: Str | cadence: Cadence | start: Str | count: Int | shift: Int
    | cents: Int | rise: Int {
  meals   | "GREENBOX MEALS"     | :weekly  | "2025-08-05" | 74 | 1 | 2850 | 140
  phone   | "NORTH MOBILE"       | :monthly | "2024-11-19" | 26 | 3 | 5500 | 300
  gym     | "IRONWORKS GYM"      | :monthly | "2025-01-31" | 24 | 0 | 4400 | 0
  films   | "FLIXLY.COM 866-555" | :monthly | "2024-11-14" | 26 | 2 | 1549 | 250
  news    | "DAILY LEDGER"       | :monthly | "2025-05-08" | 20 | 2 | 1700 | 0
  music   | "PAYPAL *TUNEBIRD"   | :monthly | "2024-11-23" | 26 | 1 | 1099 | 100
  storage | "CLOUDLOCKER INC"    | :monthly | "2024-11-03" | 26 | 0 | 399  | 0
  lessons | "LINGO OWL"          | :yearly  | "2024-11-26" | 3  | 6 | 8399 | 600
  dating  | "SPARK DATING"       | :monthly | "2024-12-06" | 11 | 1 | 2499 | 0
}

table Haunt | shop: Str            | visits: Int | cheapest: Int | dearest: Int {
  cafe      | "SQ *BLUE CUP CAFE"  | 110         | 375           | 940
  market    | "CORNER MARKET #214" | 75          | 900           | 7800
  fuel      | "SUMMIT FUEL 0093"   | 16          | 2400          | 5600
  noodles   | "TST* NOODLE HOUSE"  | 20          | 1400          | 4800
  books     | "DOG EAR BOOKS"      | 9           | 900           | 4200
  pharmacy  | "ELM PHARMACY"       | 12          | 500           | 3400
  cinema    | "REGENT CINEMA"      | 8           | 1300          | 3600
  outfitter | "PEAK OUTFITTERS"    | 5           | 6000          | 19000
  flights   | "TERN AIRWAYS"       | 3           | 19000         | 34000
}

pub fn sample_statement() -> Text {
  var rng = random.new(7), rows = List<Text>()
  for subscription in Subscription.all { rows.append(charges(subscription, edit rng)) }
  for haunt in Haunt.all { rows.append(visits(haunt, edit rng)) }
  "Date,Description,Amount\n{rows.sorted().reversed().join("\n")}"
}

fn charges(subscription: Subscription, edit rng: random.Rng) -> List<Text> {
  start = Date.parse(subscription.start) else first_day
  var rows = List<Text>()
  for i in 0..subscription.count {
    due = match subscription.cadence {
      :weekly | :fortnightly => start.plus_days(subscription.cadence.shortest * i)
      else => start.plus_months(12 / subscription.cadence.rhythm().per_year * i)
    }

    date = due?.plus_days(rng.below(subscription.shift + 1)) else continue
    rise = if 3 * i >= 2 * subscription.count { subscription.rise } else { 0 }
    rows.push(row(date, subscription.shop, subscription.cents + rise))
  }

  rows
}

fn visits(haunt: Haunt, edit rng: random.Rng) -> List<Text> {
  var rows = List<Text>()
  for _ in 0..haunt.visits {
    date = first_day.plus_days(rng.below(time.days_between(first_day, last_day) + 1)) else continue
    rows.push(row(date, haunt.shop, haunt.cheapest + rng.below(haunt.dearest - haunt.cheapest)))
  }

  rows
}

fn row(date: Date, shop: Str, cents: Int) -> Text {
  "{date},{shop},${cents / 100}.{(cents % 100).zero_pad(2)}"
}
