import test_tabs { css, wait }
import ../helpers { hundred_days, open_still, open_with }

with test_tabs

test "each purchase is listed once, and can be sorted by cost and searched for" {
  tab = open_with(hundred_days)
  tab.click("See every purchase")
  expect tab.texts(css("tbody tr")) == [
    "Shoes 2026-05-11 no $64.00",
    "Cafe 2026-04-21 no $4.00",
    "Gym 2026-03-31 monthly $16.00",
    "Gym 2026-02-28 monthly $16.00",
    "Gym 2026-01-31 monthly $16.00",
  ]

  amounts = css("tbody td:nth-child(4)")
  tab.click(css("th button", text: "Amount"))
  expect tab.texts(amounts) == ["$4.00", "$16.00", "$16.00", "$16.00", "$64.00"]
  tab.type(css("input[type=search]"), "cafe")
  wait(1s)
  expect tab.texts(amounts) == ["$4.00"]
}

test "a new page of rows scrolls right back to the heading" {
  tab = open_still()
  tab.click("See every purchase")
  top = tab.bounding_box("Close").y
  tab.click("Next page")
  wait(100ms)
  expect tab.bounding_box("Close").y == top
}
