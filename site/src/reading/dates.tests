// The date when it's read with the month first, and then with the day first.
fn readings(text: Str) -> List<Text> {
  written = parse_date(text) else return []
  [true, false].map(order => written.read_as(order).map(date => "{date}") else "none")
}

test "most ways of writing a date have one meaning" {
  text = each(
    "2026-09-03",
    "2026/9/3",
    " 2026.09.03 ",
    "2026-09-03T23:15:00Z",
    "2026-09-03 9:15 PM",
    "Sep 3, 2026",
    "Sept. 3rd 2026",
    "SEPTEMBER 03 2026",
    "3 Sep 2026",
    "03-Sep-26",
    "Sep 3, 2026, 10:15",
  )
  expect readings(text) == ["2026-09-03", "2026-09-03"]
}

test "a date that ends in its year is read both ways" {
  expect readings(each("03/04/2026", "3.4.26", "03-04-2026 10:00")) == ["2026-03-04", "2026-04-03"]
  expect readings("01/31/2026") == ["2026-01-31", "none"]
  expect readings("31/01/2026") == ["none", "2026-01-31"]
}

test "a day that never was isn't a date" {
  expect readings(each("2026-02-29", "31/04/2026", "0 Jan 2026", "0226-01-03", "9999-12-31")) == []
  expect readings("2024-02-29") == ["2024-02-29", "2024-02-29"]
}

test "prices, phone numbers and dates with no year aren't dates" {
  expect readings(each("", "15.49", "1.234.567", "866-579-7172", "May 15.49", "Jan 3", "01/03"))
    == []
}

test "no text makes it panic" (text: Text) { _ = parse_date(text) }
