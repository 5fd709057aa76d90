# Spending Under the Ice

A web page that freezes your purchases as bubbles in a lake. A bubble's depth is its date, and its
area is its cost. Weekly, monthly and yearly charges slide into glittering columns, so a forgotten
subscription is easy to spot.

It's written in Stet, whose pages are experimental. It has been tried only in Chromium.

## Using it

Run `stet run`, and open the address that it prints. The page starts with a made-up statement.

- **Paste your purchases**, or add a bank's CSV file. Each line needs a date with its year, a shop
  and an amount, as in `2026-10-31 Ironworks Gym 44.00`. A preview shows how they were read.
- **Tap a column** to melt it, and see what a year without that charge would save. Tap it again to
  refreeze it. The keyboard and the list beside the lake do the same.
- **Point at a bubble** to see which purchase it is, or open the table of them all.

What you paste is kept in your browser until you choose Forget them. The page sends it nowhere.

## The rules, and how they're checked

These are proved, for any list of purchases. The code is in `site/src/rules/`.

- **Each purchase is in one stack or is loose.** None is lost, made up or counted twice.
- **Stacks plus loose bubbles equal the total, to the cent.**
- **A charge is called recurring only after three appearances**, on three different days and with
  only small price changes between them. A stack's charges are all filed under one shop. Telling
  which names are one shop is only tested.
- **A short month never makes a month-end charge late.** January 31, February 28 and March 31 count
  as exactly on time, as does any other billing day, and a yearly charge from February 29. That the
  search then puts them in one stack is only tested.
- **A year without a charge saves its latest price times 52, 12 or 1.** The total saving is the sum
  of those, less the charges that have stopped. Telling that one has stopped is only tested.

It's also proved that Forget them acts only after you've confirmed it.

The rest is only tested.

- **Finding the stacks.** The proofs would still hold if the search found none. Tests give it
  shifted dates, price changes, missed months, every short month, two subscriptions at one shop, and
  a membership among a shop's other orders. It's a judgment, and can be wrong. In the tests, up to
  one in ten shops that are visited at random gets a stack. A few visits at one price within a
  month are the worst case, and pass for weekly about one time in four.
- **Following a jump in price.** Tests add on-time charges at random prices to a statement, one by
  one, and check that once there's a column, each new charge joins it and none leaves.
- **Reading pasted text**, and that each line that isn't blank is a purchase or has a reason.
- **What the page shows.** Page tests read back its figures, lists and the canvas's pixels, and
  compare them with answers that were worked out by hand. They also cover saving, two tabs, touch,
  a phone's screen and 10,000 purchases.

To check it all, run `stet prove --thorough` and `stet test --thorough --scripts`.

## What was decided where the brief is silent

- The next charge is on time after 5 to 9 days if it's weekly, 23 to 36 if it's monthly, and 351 to
  380 if it's yearly. Two gaps in three have to be on time. A fortnightly or quarterly charge stays
  loose. One that comes twice a month or twice a year may show as two columns.
- A price change is small if the higher price is at most a quarter more than the lower. A stack
  begins with three appearances whose price changes are small.
- After any charge of a stack, from its third on, the page looks at that shop's later purchases, up
  to the last day on which the next charge would be on time. If there's exactly one, and it's on
  time, it's the stack's next charge, whatever its price. So a lone purchase that happens to fall on
  time passes for a new price. A jump among a shop's other orders, or after a missed charge, isn't
  followed, and the new price has to begin a stack of its own. Once a jump has been followed, a
  missed charge or another order doesn't end the stack at its new price.
- That look disregards a second stack at the shop that's billed in the same weeks, months or years.
  That means that one of its charges is less than 5, 23 or 351 days from one of this stack's. It
  also disregards a stack of another rhythm, as after a move from a monthly plan to a yearly one,
  unless this stack's rhythm goes on after one of that stack's charges. If one purchase is next for
  two stacks, it goes to the one for which it's more punctual, or else nearer in price.
- Where two gaps in three at a shop are on time, a stack also begins wherever the statement up to
  some day would have shown one. So later prices can't take a column away, and a weekly grocery shop
  that once cost much the same three times running can keep one. After 52 such purchases with no
  column, a new one may show one charge late for each 52, which keeps a long statement quick.
- In telling whether two purchases are from one shop, a word is disregarded if it's an English
  month's name, whole or in three letters, in any case, with or without a day joined to it, as in
  `15JAN`. The first word of the shop's name always counts, so `April Salon` and `May Salon` are two
  shops. A column's name has only the months that all its charges share, as in `Cape May Gym`. A
  single purchase keeps its month, in its tip and in the table.
- A charge has stopped if the statement goes on without it for over 28, 70 or 400 days. Its column
  still melts and shows a year's cost, but adds nothing to the total saving.
- Melting doesn't change what has been spent. Changing the purchases refreezes every column.
- The commoner sign is taken for spending, and one date such as 31/01 settles the order of days and
  months. If there's doubt about either, the preview lets you choose.
- Money in, and amounts in a second currency, are left out and listed. A refund doesn't cancel its
  purchase. An export with separate debit and credit columns needs its row of headings.
- Two lines that are alike are two purchases, so exports that overlap will count some twice.
- No bubble is drawn less than 3 pixels wide, however little it cost.

## The code

| In `site/src/` | |
|-|-|
| `rules/` | Stacks, the lake that holds them, and the search for recurring charges |
| `reading/` | From pasted text to purchases |
| `scene/` | Where each bubble goes, and how it moves |
| `paint/` | Drawing on the canvas |
| `spending.stet` | What the page knows and saves |
| `views/` | The markup and its handlers |

It uses Stet's look, dialog, uploads, icons and data_table. These parts might have fitted, but were
left.

- **tooltips** attach to elements, and a bubble is only paint on a canvas.
- **zoomable** would take over the wheel and the drag, which here scroll down through the lake.
- **toasts** go away by themselves and hold one line, and a saving should stay until it's been read.
- **tabs** would hide the lake or its ledger, which are meant to be seen together.
