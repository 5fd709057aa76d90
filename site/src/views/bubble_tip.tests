import test_tabs { BrowserTab, css, wait }
import ../helpers { columns, hundred_days, listed, only_column_x, open_with }

with test_tabs

const scene = css(".scene")
const tip = css(".tip")

fn find_cafe(tab: BrowserTab) -> F64 {
  List
      .filled_by(50, i => 120.0 + 16.0 * F64(i))
      .first_where(x => tab.color_at(css("#loose"), x, 128.0).a > 40)
    else panic("the cafe's bubble is painted")
}

test "pointing at a bubble says which purchase it is" {
  tab = open_with(hundred_days)
  tab.point_at(scene, only_column_x(tab), 336.0)
  expect tab.texts(tip) == ["Gym $16.00 on Feb 28, 2026"]
  tab.point_at(scene, 400.0, 336.0)
  expect tab.count(tip) == 0
  tab.point_at(scene, find_cafe(tab), 128.0)
  expect tab.texts(tip) == ["Cafe $4.00 on Apr 21, 2026"]
  tab.hover(css("h1"))
  expect tab.count(tip) == 0
}

test "a tapped bubble's tip stays after the finger lifts, and nothing melts" {
  tab = open_with(hundred_days)
  tab.finger_down(scene, find_cafe(tab), 128.0)
  tab.finger_up()
  expect tab.texts(tip) == ["Cafe $4.00 on Apr 21, 2026"]
  expect tab.attribute(columns, "aria-pressed") == "false"
}

test "a finger that scrolls along a column doesn't melt it, and one that taps does" {
  tab = open_with(hundred_days)
  tab.resize(390, 800)
  tab.finger_down(scene, only_column_x(tab), 336.0)
  tab.finger_move(scene, only_column_x(tab), 200.0)
  tab.finger_up()
  expect tab.attribute(columns, "aria-pressed") == "false" and tab.count(tip) == 0
  tab.tap(columns)
  expect tab.attribute(columns, "aria-pressed") == "true"
}

test "a loose bubble is corrected by a click, or by a tap and then its tip's button" {
  set_time_limit(120s)
  tab = open_with(hundred_days)
  x = find_cafe(tab)
  if each(true, false) {
    tab.finger_down(scene, x, 128.0)
    tab.finger_up()
    expect tab.count(css("dialog")) == 0
    wait(1s)
    tab.tap("Correct")
  } else {
    tab.point_at(scene, x, 128.0)
    expect tab.is_visible("Click to correct")
    tab.pointer_down()
    tab.pointer_up()
  }

  wait(1s)
  tab.click("One-off")
  expect listed(tab) == ["Cafe is a one-off $4.00 on Apr 21, 2026"]
}

test "a tap on a column's bubble only melts it, and takes away a loose bubble's button" {
  tab = open_with(hundred_days)
  tab.finger_down(scene, find_cafe(tab), 128.0)
  tab.finger_up()
  expect tab.is_visible("Correct")
  tab.finger_down(scene, only_column_x(tab), 336.0)
  tab.finger_up()
  expect tab.attribute(columns, "aria-pressed") == "true" and tab.count(css("dialog")) == 0
  expect tab.texts(css(".callout")) == ["Gym $16.00 on Feb 28, 2026"]
}
