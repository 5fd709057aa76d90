import ./helpers { bought, day }

test "it takes three appearances to make a stack" {
  expect Stack.of(:monthly, bought("Gym", 3000, "2026-01-05 2026-02-05")) is none
  expect Stack.of(:monthly, bought("Gym", 3000, "2026-01-05 2026-02-05 2026-03-05")) is not none
}

test "a stack has one shop, separate days and the right rhythm" {
  start = bought("Gym", 4000, "2026-01-05 2026-02-05 2026-03-05")
  expect Stack.of(:monthly, start + bought("Gym", 5000, "2026-04-05")) is not none
  expect Stack.of(:monthly, start + bought("Pool", 4000, "2026-04-05")) is none
  expect Stack.of(:monthly, start + bought("Gym", 4000, "2026-03-05")) is none
  expect Stack.of(:monthly, start + bought("Gym", 4000, "2026-05-05 2026-07-05")) is none
  expect Stack.of(:weekly, start) is none
}

test "a stack's price can jump to a new one only on time, and after its third charge" {
  start = bought("Gym", 4000, "2026-01-05 2026-02-05 2026-03-05")
  expect Stack.of(:monthly, start + bought("Gym", 5001, "2026-04-05")) is not none
  expect Stack.of(:monthly, start + bought("Gym", 5000, "2026-05-05")) is not none
  expect Stack.of(:monthly, start + bought("Gym", 5001, "2026-05-05")) is none
  expect Stack.of(:monthly, start[1..].list() + bought("Gym", 5001, "2026-04-05")) is none
}

test "a year's cost goes by the latest price" {
  charges = bought("Gym", 3000, "2026-01-05 2026-02-05") + bought("Gym", 3250, "2026-03-05")
  stack = Stack.of(:monthly, charges) else panic("that's a stack")
  expect stack.yearly_cost() == 39_000 and stack.total() == 9250
}

test "a monthly charge hasn't stopped until it has missed two months" {
  stack = Stack.of(:monthly, bought("Gym", 3000, "2026-01-05 2026-02-05 2026-03-05"))
    else panic("that's a stack")
  expect not stack.has_stopped(day("2026-05-14"))
  expect stack.has_stopped(day("2026-05-15"))
}
