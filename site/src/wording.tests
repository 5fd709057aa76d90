test "money is written to the cent, in the statement's currency" {
  expect money_in("$", 123456705) == "$1,234,567.05"
  expect money_in("€", 7) == "€0.07"
  expect money_in("CHF", 4200) == "CHF\u{a0}42.00"
  expect money_in("", 0) == "0.00"
}
