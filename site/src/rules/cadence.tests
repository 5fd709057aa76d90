import ./helpers { day }

fn follows(cadence: Cadence, earlier: Str, later: Str) -> Bool {
  cadence.is_on_time(day(earlier), day(later))
}

test "a weekly charge may be two days early or late" {
  expect follows(:weekly, "2026-03-02", "2026-03-07")
  expect follows(:weekly, "2026-03-02", "2026-03-11")
  expect not follows(:weekly, "2026-03-02", "2026-03-06")
  expect not follows(:weekly, "2026-03-02", "2026-03-12")
}

test "a monthly charge comes 23 to 36 days after the last" {
  expect follows(:monthly, "2026-12-01", "2026-12-24")
  expect follows(:monthly, "2026-12-01", "2027-01-06")
  expect not follows(:monthly, "2026-12-01", "2026-12-23")
  expect not follows(:monthly, "2026-12-01", "2027-01-07")
}

test "a yearly charge comes 351 to 380 days after the last" {
  expect follows(:yearly, "2025-06-15", "2026-06-01")
  expect follows(:yearly, "2025-06-15", "2026-06-30")
  expect not follows(:yearly, "2025-06-15", "2026-05-31")
  expect not follows(:yearly, "2025-06-15", "2026-07-01")
}

test "a shift of two days across the end of February doesn't break the beat" {
  // These are billed on the 1st and on the 28th.
  expect follows(:monthly, "2026-02-27", "2026-04-03")
  expect follows(:monthly, "2026-03-02", "2026-03-26")
}

test "the next day is too soon, even at the end of the calendar" (cadence: Cadence) {
  expect not follows(cadence, "9999-12-30", "9999-12-31")
}

test "a charge is in step if it's within the slack of its billing day, after any pause" {
  (cadence, start, in_step, out_of_step) = each(
    (Cadence.weekly, "2026-03-02", "2026-03-21 2026-03-25", "2026-03-20 2026-03-26"),
    (Cadence.monthly, "2026-01-03", "2026-07-29 2026-08-08", "2026-07-28 2026-08-09"),
    (Cadence.monthly, "2026-02-28", "2026-03-23 2026-04-05", "2026-03-22 2026-04-06"),
    (Cadence.yearly, "2024-06-15", "2026-06-02 2026-06-29", "2026-06-01 2026-06-30"),
  )
  for date in in_step.words() { expect cadence.is_in_step(day(start), day(date)) }
  for date in out_of_step.words() { expect not cadence.is_in_step(day(start), day(date)) }
}
