// How often a charge repeats, and when its next one is due.
import time { Date }

// A charge is on time within `slack_days` of its due date, since weekends and holidays shift it.
// After `silent_days` without one, it seems to have stopped.
pub table Cadence | unit: Str | times_a_year: Int | slack_days: Int | silent_days: Int {
  weekly          | "week"    | 52                | 2               | 28
  monthly         | "month"   | 12                | 5               | 70
  yearly          | "year"    | 1                 | 14              | 400
}

// The first and last day on which a charge could fall due.
pub data Due { from: Date, to: Date }

// When the charge that's `beats` weeks, months or years after one on `date` is due. It's none past
// the end of the calendar.
pub fn Cadence.due_after(self, date: Date, beats: Int = 1) -> Due? {
  match self {
    :weekly => date.plus_days(7 * beats).map(day => Due { from: day, to: day })
    :monthly => due_in_months(date, beats)
    :yearly => due_in_months(date, 12 * beats)
  }
}

// A charge on February 28 may be billed on the 28th, 29th, 30th or 31st of a longer month. So after
// the last day of a month, all of those count as due.
fn due_in_months(date: Date, months: Int) -> Due? {
  from = try date.plus_months(months)
  is_month_end = date.day == time.days_in_month(date.year, date.month)
  Due { from, to: if is_month_end { from.with_day(31) } else { from } }
}

// How many days early or late a charge on `date` is.
pub fn Due.days_off(self, date: Date) -> Int {
  if date < @from { return time.days_between(date, @from) }
  if date > @to { return time.days_between(@to, date) }
  0
}

// Whether `later` is one week, month or year after `earlier`, give or take the slack.
pub fn Cadence.is_on_time(self, earlier: Date, later: Date) -> Bool {
  due = @due_after(earlier) else return false
  due.days_off(later) <= @slack_days
}

// A shop that bills on a day that the month doesn't have uses the month's last day.
spec fn is_billed_on(date: Date, billing_day: Int) -> Bool {
  date.day == min(billing_day, time.days_in_month(date.year, date.month))
}

// Whatever the billing day, a short month uses up none of a monthly charge's slack.
pub proof fn short_months_keep_the_beat(earlier: Date, later: Date, billing_day: time.Day) {
  require is_billed_on(earlier, billing_day) and is_billed_on(later, billing_day)
  require later.year * 12 + later.month == earlier.year * 12 + earlier.month + 1
  claim Cadence.monthly.due_after(earlier) is some(due) and due.days_off(later) == 0
  claim Cadence.monthly.is_on_time(earlier, later)
}

// The same goes for a yearly charge that began on February 29.
pub proof fn leap_years_keep_the_beat(earlier: Date, later: Date, billing_day: time.Day) {
  require is_billed_on(earlier, billing_day) and is_billed_on(later, billing_day)
  require later.year == earlier.year + 1 and later.month == earlier.month
  claim Cadence.yearly.due_after(earlier) is some(due) and due.days_off(later) == 0
  claim Cadence.yearly.is_on_time(earlier, later)
}
