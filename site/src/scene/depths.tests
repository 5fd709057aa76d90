import ../rules/helpers { day }

fn depths(first: Str, last: Str) -> Depths { Depths(Span { first: day(first), last: day(last) }) }

test "depth grows evenly with age, and each month is marked at its first day" {
  // That's 100 days in 400 pixels.
  spring = depths("2026-01-10", "2026-04-20")
  expect spring.of(day("2026-04-20")) == 48.0 and spring.of(day("2026-01-10")) == 448.0
  expect spring.marks().map(it => "{it.month} at {it.y.to_fixed(0)}")
    == ["2026-02 at 360", "2026-03 at 248", "2026-04 at 124"]
}

test "a single day lies just under the surface" {
  expect depths("2026-01-10", "2026-01-10").of(day("2026-01-10")) == 48.0
}

test "the marks of a long statement don't crowd each other" {
  marks = depths("1970-01-01", each("1971-01-01", "1975-06-01", "2010-01-01", "2099-12-31")).marks()
  expect marks.size >= 4
  for i in 1..marks.size { expect marks[i - 1].y - marks[i].y >= 40.0 }
}
