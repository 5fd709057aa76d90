import test_tabs { css, open_tab }

with test_tabs

test "the first screen shows the sample's columns, with the dearest first" {
  tab = open_tab("/")
  expect tab.texts(css(".column")) == [
    "Greenbox Meals", "North Mobile", "Ironworks Gym", "Flixly", "Daily Ledger", "Tunebird",
    "Lingo Owl", "Cloudlocker", "Spark Dating",
  ]
  expect tab.attribute(css("#bubbles"), "aria-label")
    == "A frozen lake with 9 columns and 258 loose bubbles"
}
