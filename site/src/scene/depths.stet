// A purchase's date sets its depth. The newest lie just under the surface.
import time { Date, YearMonth }
import ../rules/lake { Span }

const margin = 48.0
const pixels_a_day = 0.8
const shallowest = 400.0
const deepest = 2000.0
const least_mark_gap = 44.0

pub type Depths { span: Span, pixels: F64 }

pub fn Depths.new(span: Span) -> Depths {
  days = F64(time.days_between(span.first, span.last))
  Depths { span, pixels: (days * pixels_a_day).clamp(shallowest, deepest) }
}

pub fn Depths.height(self) -> F64 { (@pixels + 2.0 * margin).ceil() }

pub fn Depths.of(self, date: Date) -> F64 {
  days = max(1, time.days_between(@span.first, @span.last))
  margin + @pixels * F64(time.days_between(date, @span.last)) / F64(days)
}

// A line across the lake, at the first day of a month.
pub data MonthMark { month: YearMonth, y: F64 }

// If every month won't fit, these are every quarter, every year, and so on.
pub fn Depths.marks(self) -> List<MonthMark> {
  months = @span.first.year_month().through(@span.last.year_month())
  month_height = @pixels / F64(max(1, months.size))
  step = [1, 3, 6, 12, 24].first_where(it => F64(it) * month_height >= least_mark_gap) else 60
  months
    .filter(it => (12 * it.year + it.month - 1) % step == 0 and it.first_day() >= @span.first)
    .map(month => MonthMark { month, y: @of(month.first_day()) })
}
