// How often a charge repeats. That decides whether its next one came on time, and so which
// purchases are stacked and when they've stopped. What a year of them costs goes by their Rhythm.
import time { Date }
import ./rhythm { Rhythm }

// A beat lasts from `shortest` to `longest` days. A charge is on time within `slack` days of that,
// since weekends and holidays shift it. After `silence` days without one, it seems to have stopped.
pub table Cadence | shortest: Int | longest: Int | slack: Int | silence: Int {
  weekly          | 7             | 7            | 2          | 28
  fortnightly     | 14            | 14           | 3          | 42
  monthly         | 28            | 31           | 5          | 70
  quarterly       | 89            | 92           | 7          | 130
  half_yearly     | 181           | 184          | 10         | 220
  yearly          | 365           | 366          | 14         | 400
}

// The page guesses only these. The others are for a person to choose.
pub const guessed_cadences = [Cadence.weekly, :monthly, :yearly]

pub fn Cadence.rhythm(self) -> Rhythm {
  match self {
    :weekly => :weekly
    :fortnightly => :fortnightly
    :monthly => :monthly
    :quarterly => :quarterly
    :half_yearly => :half_yearly
    :yearly => :yearly
  }
}

// How many days too short or too long a gap of `days` is for this many beats.
pub fn Cadence.days_off(self, days: Int, beats: Int = 1) -> Int {
  max(0, max(beats * @shortest - days, days - beats * @longest))
}

pub fn Cadence.is_on_time(self, earlier: Date, later: Date) -> Bool {
  spec days = time.days_between(earlier, later)
  claim result == match self {
    :weekly => 5 <= days <= 9
    :fortnightly => 11 <= days <= 17
    :monthly => 23 <= days <= 36
    :quarterly => 82 <= days <= 99
    :half_yearly => 171 <= days <= 194
    :yearly => 351 <= days <= 380
  }

  @days_off(time.days_between(earlier, later)) <= @slack
}

pub fn Cadence.is_too_soon(self, earlier: Date, later: Date) -> Bool {
  time.days_between(earlier, later) < @shortest - @slack
}

pub fn Cadence.is_too_late(self, earlier: Date, later: Date) -> Bool {
  time.days_between(earlier, later) > @longest + @slack
}

// Whether these are on much the same day of the week, month or year, however far apart they are.
pub fn Cadence.is_in_step(self, earlier: Date, later: Date) -> Bool {
  shift = match self {
    :monthly => (later.day - earlier.day).abs()
    else => time.days_between(earlier, later).floor_mod(@shortest)
  }

  min(shift, @longest - shift) <= @slack or @is_on_time(earlier, later)
}

// A shop that bills on a day that the month doesn't have uses the month's last day.
pub spec fn is_billed_on(date: Date, billing_day: Int) -> Bool {
  date.day == min(billing_day, time.days_in_month(date.year, date.month))
}

pub spec fn is_next_month(earlier: Date, later: Date) -> Bool {
  later.year * 12 + later.month == earlier.year * 12 + earlier.month + 1
}

// Whatever the billing day, a short month uses up none of a monthly charge's slack.
pub proof fn short_months_keep_the_beat(earlier: Date, later: Date, billing_day: time.Day) {
  require is_billed_on(earlier, billing_day) and is_billed_on(later, billing_day)
  require is_next_month(earlier, later)
  claim Cadence.monthly.days_off(time.days_between(earlier, later)) == 0
  claim Cadence.monthly.is_on_time(earlier, later)
}

// The same goes for a yearly charge that began on February 29.
pub proof fn leap_years_keep_the_beat(earlier: Date, later: Date, billing_day: time.Day) {
  require is_billed_on(earlier, billing_day) and is_billed_on(later, billing_day)
  require later.year == earlier.year + 1 and later.month == earlier.month
  claim Cadence.yearly.days_off(time.days_between(earlier, later)) == 0
  claim Cadence.yearly.is_on_time(earlier, later)
}
