import test_tabs { css, open_tab, wait }

with test_tabs

test "the first screen shows the sample's columns, with the dearest first" {
  tab = open_tab("/")
  expect tab.texts(css(".column")) == [
    "Greenbox Meals", "North Mobile", "Ironworks Gym", "Flixly", "Daily Ledger", "Tunebird",
    "Lingo Owl", "Cloudlocker", "Spark Dating",
  ]
  expect tab.attribute(css("#bubbles"), "aria-label")
    == "A frozen lake with 9 columns and 258 loose bubbles"
}

test "the sky is dark behind the title, and the surface is pale behind the columns' names" {
  tab = open_tab("/")
  tab.resize(each(1280, 390), 800)
  wait(100ms)
  shore = css(".shore canvas")
  expect tab.color_at(shore, 40.0, 40.0).g < 60
  expect tab.color_at(shore, 380.0, tab.bounding_box(css("main")).y - 20.0).g > 200
}
