import ./helpers { bought, day }

// The gym's latest charge is on March 5, on a card. These are the dates of the other purchases.
fn verdict(on_card: Str, at_bank: Str, today: Str) -> Text {
  gym = bought("Gym", 3000, "2026-01-05 2026-02-05 2026-03-05")
  stack = Stack.of(:monthly, gym) else panic("that's a stack")
  bank = bought("Rent", 900, at_bank).map(it => Purchase { ..it, export: 1 })
  last_days = LastDays(bank + bought("Cafe", 400, on_card) + gym, day(today))
  if last_days.is_in_doubt(stack) { return "in doubt" }
  if last_days.has_stopped(stack) { "stopped" } else { "running" }
}

test verdict {
  "", "2026-05-14", "2027-01-01"                      => "running"
  "", "2026-05-15", "2027-01-01"                      => "in doubt"
  "2026-05-14", "2026-12-01", "2027-01-01"            => "in doubt"
  "2026-05-15 2026-04-01", "2026-01-01", "2026-05-15" => "stopped"
  "2026-05-15", "2026-05-15", "2026-05-14"            => "running"
  "2062-05-15", "2026-12-01", "2027-01-01"            => "in doubt"
  "", "2025-12-01", "2025-12-31"                      => "running"
}
