import test_tabs { css, wait }
import ./helpers {
  box_after_its_offer, columns, freeze_in, hundred_days, listed, melted_columns, open_still,
  open_with, spring, total_saving, totals,
}

with test_tabs

test "purchases, choices and melted columns outlast a reload" {
  tab = open_still()
  tab.click("Paste your purchases")
  tab.paste(css("textarea"), "05/01/26 Gym 42\n05/02/26 Gym 42\n05/03/26 Gym 42")
  tab.click("The day comes first, so 03/04 is 3 April")
  tab.click("Freeze")
  tab.click("Melt Gym, 42.00 a month")
  tab.reload()
  wait(100ms)
  expect tab.texts(melted_columns) == ["Gym"]
  expect tab.texts(total_saving) == ["Melting 1 saves 504.00 a year"]
}

test "a column is melted if a later part of it was saved as melted, and can be refrozen" {
  tab = open_still()
  saved_earlier = Saved { pasted: SavedText { text: box_after_its_offer }, melted: [7] }
  tab.store(:local, "spending", json.encode(saved_earlier))
  wait(100ms)
  expect tab.texts(total_saving) == ["Melting 1 saves $3,120.00 a year"]
  expect tab.texts(melted_columns) == ["Box"]
  tab.click("Melt Box, $60.00 a week")
  expect tab.count(melted_columns) == 0
}

test "a correction that was saved before there were renames still applies" {
  tab = open_still()
  ruling = `"ruling":{"one_off":{"date":"2026-02-28","cents":1600,"turn":0}}`
  rest = `"melted":[],"corrections":[{"shop":{"key":"gym","name":"Gym"},` + ruling + "}]"
  tab.store(
    :local,
    "spending",
    `{"pasted":{"text":` + json.encode(hundred_days) + "}," + rest + "}",
  )
  wait(100ms)
  expect listed(tab) == ["Gym is a one-off $16.00 on Feb 28, 2026"] and tab.count(columns) == 0
}

test "forgetting asks first, and then leaves no trace" {
  tab = open_with(spring)
  tab.click("Forget them")
  tab.click("Cancel")
  expect tab.stored(:local, "spending")?.contains("Gym") == true
  tab.click("Forget them")
  tab.click("Forget")
  expect tab.stored(:local, "spending") is none
  expect tab.stored(:local, "spending.replaced") is none
  expect tab.count(columns) == 9
  tab.click("Paste your purchases")
  expect tab.value(css("textarea")) == ""
}

test "forgetting erases every copy, whatever was saved before, and even if storage is full" {
  rest = each(`"melted":[]`, `"melted":7`, `"melted":[],"from_a_later_version":1`)
  tab = open_still()
  tab.store(:local, "spending", `{"pasted":{"text":"2026-01-03 Gym 90"},` + rest + "}")
  freeze_in(tab, spring)
  tab.set_storage_full(each(false, true))
  tab.click("Forget them")
  tab.click("Forget")
  expect tab.count(columns) == 9
  for key in ["spending", "spending.unread", "spending.replaced"] {
    expect tab.stored(:local, key)?.contains("Gym") != true
  }
}

test "two tabs share one lake" {
  first = open_with(spring)
  second = open_still()
  first.click("Melt Box, $10.00 a week")
  second.click("Melt Gym, $42.00 a month")
  expect first.texts(melted_columns) == ["Box", "Gym"]
  freeze_in(second, hundred_days)
  expect first.texts(columns) == ["Gym"]
  expect first.count(melted_columns) == 0 and first.count(css(".saving")) == 0
}

test "the lake works even if nothing can be saved" {
  tab = open_still()
  tab.set_storage_full(true)
  freeze_in(tab, spring)
  tab.click("Melt Box, $10.00 a week")
  expect tab.texts(melted_columns) == ["Box"] and tab.count(columns) == 5
}

test "saved text that has no purchases gives an empty lake" {
  tab = open_still()
  tab.store(:local, "spending", `{"pasted":{"text":"hello"},"melted":[7]}`)
  wait(100ms)
  expect totals(tab) == "0.00 + 0.00 = 0.00"
}
