import ./helpers { day }

fn follows(cadence: Cadence, earlier: Str, later: Str) -> Bool {
  cadence.is_on_time(day(earlier), day(later))
}

test "a weekly charge may be two days early or late" {
  expect follows(:weekly, "2026-03-02", "2026-03-07")
  expect follows(:weekly, "2026-03-02", "2026-03-11")
  expect not follows(:weekly, "2026-03-02", "2026-03-06")
  expect not follows(:weekly, "2026-03-02", "2026-03-12")
}

test "a monthly charge may be five days early or late, even in another month" {
  expect follows(:monthly, "2026-12-01", "2026-12-27")
  expect follows(:monthly, "2026-12-01", "2027-01-06")
  expect not follows(:monthly, "2026-12-01", "2026-12-26")
  expect not follows(:monthly, "2026-12-01", "2027-01-07")
}

test "a yearly charge may be two weeks early or late" {
  expect follows(:yearly, "2025-06-15", "2026-06-01")
  expect follows(:yearly, "2025-06-15", "2026-06-29")
  expect not follows(:yearly, "2025-06-15", "2026-06-30")
}

test "after the end of February, lateness counts from the end of March" {
  expect follows(:monthly, "2026-02-28", "2026-04-05")
  expect not follows(:monthly, "2026-02-28", "2026-04-06")

  // In a leap year, the 28th isn't the end of the month.
  expect not follows(:monthly, "2024-02-28", "2024-04-05")
}

test "nothing is due past the end of the calendar" (cadence: Cadence) {
  expect not follows(cadence, "9999-12-30", "9999-12-31")
}
