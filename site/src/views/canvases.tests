import test_tabs { BrowserTab, css, wait }
import ../helpers {
  columns, freeze_in, has_frozen_bubble, hundred_days, only_column_x, open_still, open_with,
}

with test_tabs

// How many pixels are painted along a line across a canvas, to the nearest four.
fn painted_width(tab: BrowserTab, canvas: Str, y: F64) -> Int {
  var pixels = 0
  for x in 0..tab.bounding_box(css(canvas)).width.to_int_clamped(0, 2000) by 4 {
    if tab.color_at(css(canvas), F64(x), y).a > 40 { pixels += 4 }
  }

  pixels
}

test "a column has a bubble at the depth of each charge, and none between" {
  tab = open_with(hundred_days)
  x = only_column_x(tab)
  expect [48.0, 128.0, 212.0, 274.0, 336.0, 392.0, 448.0].filter(y => has_frozen_bubble(tab, x, y))
    == [212.0, 336.0, 448.0]

  // A bubble of $16 is 64 pixels wide, and 25.6 tall.
  expect has_frozen_bubble(tab, x, 346.0) and not has_frozen_bubble(tab, x, 351.0)
  expect tab.texts(css(".mark")) == ["Feb 2026", "Mar 2026", "Apr 2026", "May 2026"]
  expect tab.bounding_box(css(".mark", text: "Apr 2026")).y - tab.bounding_box(css("#loose")).y
    == 208.0
}

test "a bubble that cost sixteen times as much is four times as wide" {
  set_time_limit(120s)
  tab = open_with(hundred_days)

  // With this much room, a dollar's bubble is 16 pixels wide.
  expect (painted_width(tab, "#loose", 48.0) - 128).abs() <= 4
  expect (painted_width(tab, "#loose", 128.0) - 32).abs() <= 4
  expect painted_width(tab, "#loose", 336.0) == 0
}

test "bubbles freeze scattered, and then slide into their column, even if the window changes" {
  set_time_limit(120s)
  tab = open_still()
  tab.set_reduced_motion(false)
  tab.set_frame_rate(10)
  freeze_in(tab, hundred_days)
  wait(1100ms)
  expect not [212.0, 336.0, 448.0].all(y => has_frozen_bubble(tab, only_column_x(tab), y))
  expect painted_width(tab, "#columns", 336.0) >= 60
  expect tab.count(css("#glitter")) == 0

  tab.resize(700, 800)
  wait(2500ms)
  expect [212.0, 336.0, 448.0].all(y => has_frozen_bubble(tab, only_column_x(tab), y))
  expect tab.count(css("#glitter")) == 1
}

test "a melted column's bubbles go, and they come back even if it's refrozen halfway" {
  set_time_limit(120s)
  tab = open_with(hundred_days)
  x = only_column_x(tab)
  tab.set_reduced_motion(false)
  tab.set_frame_rate(10)
  tab.click(columns)
  wait(each(1s, 3s))
  expect not [212.0, 336.0, 448.0].any(y => has_frozen_bubble(tab, x, y))
  expect (painted_width(tab, "#loose", 48.0) - 128).abs() <= 4
  tab.click(columns)
  wait(1200ms)
  expect [212.0, 336.0, 448.0].all(y => has_frozen_bubble(tab, x, y))
}

test "only the column that's tapped melts" {
  tab = open_with("{hundred_days}\n{hundred_days.replace("Gym", "Pool")}")
  tab.click(css(".column", text: "Pool"))
  wait(100ms)

  // The columns start 40 pixels in, and each is 72 wide.
  expect has_frozen_bubble(tab, 76.0, 336.0) and not has_frozen_bubble(tab, 148.0, 336.0)
}

// Glints lie along the upper rims of a column's bubbles, which have to be of $16.
fn has_glint(tab: BrowserTab, x: F64, depths: [F64]) -> Bool {
  for y in depths {
    for step in 0..32 {
      angle = 0.1 * F64(step)
      if tab.color_at(css("#glitter"), x + 32.0 * angle.cos(), y - 12.8 * angle.sin()).a > 0 {
        return true
      }
    }
  }

  false
}

test "a column glitters until it's melted" {
  tab = open_with(hundred_days)
  expect has_glint(tab, only_column_x(tab), [212.0, 336.0, 448.0])
  tab.click(columns)
  expect not has_glint(tab, only_column_x(tab), [212.0, 336.0, 448.0])
}

// The columns are 82 pixels wide, so the gym's middle is at 81 and the pool's at 163.
test "a column that has stopped is dull, and only the running one glitters" {
  set_time_limit(120s)
  pool = ["02-14", "02-21", "02-28"].map(it => "2026-{it} Pool $16.00").join("\n")
  tab = open_with("{hundred_days}\n{pool}")
  expect tab.texts(css(".stopped .name")) == ["Pool"]
  (gym, stopped) =
    (tab.color_at(css("#columns"), 77.0, 336.0), tab.color_at(css("#columns"), 159.0, 336.0))
  expect gym.a > 200 and gym.b > 240
  expect stopped.a > 200 and stopped.r < 150 and stopped.g < 150 and stopped.b < 150
  expect has_glint(tab, 81.0, [212.0, 336.0, 448.0])
  expect not has_glint(tab, 163.0, [336.0, 364.0, 392.0])
}
