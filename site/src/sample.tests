import ./reading/statement { read_statement }
import ./rules/freeze { freeze }

test "the sample's nine subscriptions are found whole, and nothing else is" {
  statement = read_statement(sample_statement())
  expect statement.left_out.map(it => it.reason) == [:heading]
  lake = freeze(statement.purchases)
  expect lake.stacks.map(it => "{it.name()} {it.cadence.name} {it.charges.size}").sorted() == [
    "Cloudlocker monthly 26",
    "Daily Ledger monthly 20",
    "Flixly monthly 26",
    "Greenbox Meals weekly 74",
    "Ironworks Gym monthly 24",
    "Lingo Owl yearly 3",
    "North Mobile monthly 26",
    "Spark Dating monthly 11",
    "Tunebird monthly 26",
  ]
}
