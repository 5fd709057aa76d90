import test_tabs { BrowserTab, css, open_blank_tab, wait }
import time { Date }
import ./rules/helpers as dates { days_after, every_days }

// Box is weekly, Gym is on the last of the month, Tv's price rises, Club is yearly, Paper has
// stopped, and Shoes has come only twice.
pub const spring = """
  2026-04-15 Box $10.00
  2026-04-23 Box $10.00
  2026-04-29 Box $10.00
  2026-01-31 Gym $42.00
  2026-02-28 Gym $42.00
  2026-03-31 Gym $42.00
  2026-04-30 Gym $42.00
  2026-02-13 Tv $9.99
  2026-03-16 Tv $9.99
  2026-04-14 Tv $11.49
  2024-02-29 Club $60.00
  2025-02-28 Club $60.00
  2026-03-02 Club $60.00
  2025-06-05 Paper $7.00
  2025-07-05 Paper $7.00
  2025-08-05 Paper $7.00
  2025-10-10 Shoes $80.01
  2025-11-10 Shoes $80.01
  2026-04-02 Cafe $4.55
  """

pub const columns = css(".column")
pub const melted_columns = css(".column[aria-pressed=true]")
pub const charges = css(".charge")
pub const saving_card = css(".saving h2")
pub const total_saving = css(".total p")

// Most tests ask for no motion, so that they needn't wait for it.
pub fn open_still() -> BrowserTab {
  tab = open_blank_tab()
  tab.set_reduced_motion(true)
  tab.visit("/")
  wait(100ms)
  tab
}

pub fn open_with(text: Str) -> BrowserTab {
  tab = open_still()
  freeze_in(tab, text)
  tab
}

pub fn paste_over(tab: BrowserTab, text: Str) {
  tab.type(css("textarea"), "")
  tab.paste(css("textarea"), text)
}

pub fn freeze_in(tab: BrowserTab, text: Str) {
  tab.click(css(".shore .primary"))
  paste_over(tab, text)
  tab.click("Freeze")
  wait(100ms)
}

// These span 100 days, so the newest is 48 pixels deep and each day adds 4. The gym's bubbles are
// at 448, 336 and 212, and the others at 128 and 48.
pub const hundred_days = """
  2026-01-31 Gym $16.00
  2026-02-28 Gym $16.00
  2026-03-31 Gym $16.00
  2026-04-21 Cafe $4.00
  2026-05-11 Shoes $64.00
  """

pub fn only_column_x(tab: BrowserTab) -> F64 {
  box = tab.bounding_box(columns)
  box.x + box.width / 2.0
}

// This looks beside the middle of a column, where its thread runs.
pub fn has_frozen_bubble(tab: BrowserTab, x: F64, y: F64) -> Bool {
  color = tab.color_at(css("#columns"), x - 4.0, y)
  color.a > 200 and color.b > 240
}

// A line for each price, on one day of each month of 2026. The prices have spaces between them.
pub fn monthly(shop: Str, day: Int, prices: Str, first_month: Int = 1) -> Text {
  var text = ""
  for i, price in prices.words().list() {
    text.add("2026-{(first_month + i).zero_pad(2)}-{day.zero_pad(2)} {shop} ${price}\n")
  }

  text
}

// Charges from January 2026 on. One that's due on a weekend comes on the next Monday.
pub fn on_working_days(shop: Str, day: time.Day, price: Str, months: Size = 12) -> Text {
  List
    .filled_by(months, i => {
      due = Date.of(2026, i + 1, day) else panic("every month has that day")
      days = if due.weekday() > 5 { 8 - due.weekday() } else { 0 }
      "{days_after(due, days)} {shop} ${price}\n"
    })
    .join("")
}

fn boxes_on(days: [Date]) -> Text { days.map(day => "{day} Box $30.00\n").join("") }

pub const weekly_boxes = boxes_on(every_days(7, "2025-01-06", 26))
pub const fortnightly_boxes = boxes_on(every_days(14, "2025-07-14", 26))

// This row for January to March, with the month's number in place of the #.
pub fn for_three_months(row: Str) -> Text {
  ["01", "02", "03"].map(month => row.replace("#", month)).join("\n")
}

pub const box_after_its_offer = """
  2026-01-01 Box $30.00
  2026-01-08 Box $30.00
  2026-01-15 Box $30.00
  2026-01-22 Box $30.00
  2026-01-29 Box $30.00
  2026-02-05 Box $30.00
  2026-02-12 Box $60.00
  2026-02-19 Box $60.00
  2026-02-26 Box $60.00
  """

pub const grocer_and_netflix = """
  2026-03-07 Grocer $100.00
  2026-03-14 Grocer $104.00
  2026-03-21 Grocer $98.00
  2026-03-28 Grocer $150.00
  2026-01-09 Netflix $15.49
  2026-02-09 Netflix $15.49
  2026-03-09 Netflix $15.49
  """

pub fn headline(tab: BrowserTab) -> Text { tab.texts(css("aside h2")).join("") }
pub fn totals(tab: BrowserTab) -> Text { tab.texts(css("dd")).join(" ") }
pub fn counts(tab: BrowserTab) -> Text { tab.texts(css("dt")).join(", ") }
pub fn listed(tab: BrowserTab) -> List<Text> { tab.texts(css(".corrections li p")) }

// The total, and then each column.
pub fn figures(tab: BrowserTab) -> List<Text> {
  tab.texts(css("dd")).last_items(1).list() + tab.texts(charges)
}

// A dialog that can rename a shop has to be open.
pub fn rename_to(tab: BrowserTab, name: Str) {
  tab.type("New name for the shop", name)
  tab.press("enter")
}

// The newest purchase is first.
pub fn shops_in_table(tab: BrowserTab) -> List<Text> {
  tab.click("See every purchase")
  shops = tab.texts(css("tbody tr > :first-child"))
  tab.click("Close")
  shops
}
