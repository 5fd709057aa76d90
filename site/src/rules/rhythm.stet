// How often the page says that a stack is paid, and so what a year of it costs. That's its cadence,
// except that a monthly one may turn out to come every four weeks.

// `label` stands alone, and `after_price` is as in "$25.00 a month".
pub table Rhythm | per_year: Int | label: Str       | after_price: Str {
  weekly         | 52            | "weekly"         | "a week"
  fortnightly    | 26            | "every 2 weeks"  | "every 2 weeks"
  four_weekly    | 13            | "every 4 weeks"  | "every 4 weeks"
  monthly        | 12            | "monthly"        | "a month"
  quarterly      | 4             | "every 3 months" | "every 3 months"
  half_yearly    | 2             | "every 6 months" | "every 6 months"
  yearly         | 1             | "yearly"         | "a year"
}
