import ./helpers { summary }

fn reading(line: Str) -> Text {
  summary(parse_entry(line)) catch reason { reason.label }
}

test "a line is read whatever separates its parts, and in any order" {
  line = each(
    "2026-01-03 Oak Rentals 1200.50",
    "2026-01-03,Oak Rentals,1200.50",
    "2026-01-03, Oak Rentals, $1,200.50",
    "Jan 3, 2026, Oak Rentals, $1,200.50",
    "Jan 3, 2026 Oak Rentals $1,200.50",
    "3 Jan 2026 - Oak Rentals - 1 200,50 €",
    "2026-01-03;Oak Rentals;1.200,50",
    "2026-01-03\tOak Rentals\t1,200.50",
    "| 2026-01-03 | Oak Rentals | 1200.50 |",
    `"01/03/2026","1,200.50","*","","Oak Rentals"`,
    "Oak Rentals $ 1200.50 2026-01-03",
    "2026-01-03 09:15 Oak Rentals 1200.5",
    "2026-01-03 09:15,004417,Oak Rentals,1200.50",
  )
  expect reading(line) == "2026-01-03 | Oak Rentals | 120050 plain"
}

test "a second date, a category and a balance are passed over" {
  line = each("2026-01-03,2026-01-05,Gym,Health,-42.00,958.00", "1/3/26 1/5/26 Gym -42.00 958.00")
  expect reading(line) == "2026-01-03 | Gym | 4200 minus"
}

test "a price that a spreadsheet has shortened isn't passed over for the balance" {
  expect reading("2026-01-03\tGym\t-42\t1958.51") == "2026-01-03 | Gym | 4200 minus"
}

test "a number in a shop's name isn't its price" {
  expect reading(
    each("2026-01-03 Motel 6 120", "2026-01-03 Motel 6 120.00", "$120 Motel 6 2026-01-03")
  ) == "2026-01-03 | Motel 6 | 12000 plain"
  expect reading("2026-01-03,76,40.00") == "2026-01-03 | 76 | 4000 plain"
}

test "a price before a month isn't the day" {
  expect reading("Netflix 15 Jan 20, 2026") == "2026-01-20 | Netflix | 1500 plain"
}

test "a card's number after a short date isn't the year" {
  expect reading("15 Jan 26 2024 Tesco 4.00") == "2026-01-15 | 2024 Tesco | 400 plain"
}

test "a weekday isn't the shop, but may be its name" {
  expect reading("Ruby Tuesday 2026-01-06 20") == "2026-01-06 | Ruby Tuesday | 2000 plain"
  expect reading(each("Sun 2026-01-04 2", "Sun,2026-01-04,2")) == "2026-01-04 | Sun | 200 plain"
  expect reading("Mon, Jan 5, 2026, Gym, 42.00") == "2026-01-05 | Gym | 4200 plain"
}

test "a line that lacks something says what" {
  expect reading(each("Netflix 15.49", "Jan 3 Netflix 15.49", "2026-02-30,Netflix,15.49"))
    == "No full date"
  expect reading(each("2026-01-03 Netflix", "2026-01-03,Netflix,")) == "No amount"
  expect reading(each("2026-01-03 15.49", "2026-01-03,,15.49")) == "No shop"
}

test "no line makes it panic" (line: Text) { _ = reading(line) }

test "a date, a shop and a price are told apart in any order" {
  (day, dollars) = (each(3, 20), each("7", "15", "15.00", "2000"))
  shop = if dollars == "15.00" { each("Netflix", "Motel 6", "Forever 21") } else { "Netflix" }
  date = each("Jan #, 2026", "January # 2026", "# Jan 2026", "# Jan 26", "1/#/26", "2026-01-#")
  order = each("D S P", "D P S", "S D P", "S P D", "P S D", "P D S")
  parts = order.words().list().map(it => if it == "D" {
    date.replace("#", "{day}")
  } else if it == "S" {
    "{shop}"
  } else {
    "{dollars}"
  })

  expect reading(parts.join(" "))
    == "2026-01-{day.zero_pad(2)} | {shop} | {dollars.trim_suffix(".00")}00 plain"
}
