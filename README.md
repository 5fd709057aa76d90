# Spending Under the Ice

A web page that freezes your purchases as bubbles in a lake. A bubble's depth is its date, and its
area is its cost. Weekly, monthly and yearly charges slide into glittering columns, so a forgotten
subscription is easy to spot.

It's written in Stet, whose pages are experimental. It has been tried only in Chromium.

## Using it

Run `stet run`, and open the address that it prints. The page starts with a made-up statement.

- **Paste your purchases**, or add a bank's CSV file. Each line needs a date with its year, a shop
  and an amount, as in `2026-10-31 Ironworks Gym 44.00`. A preview shows how they were read.
- **Tap a column** to melt it, and see what a year without that charge would save. Tap it again to
  refreeze it. The keyboard and the list beside the lake do the same.
- **Point at a bubble** to see which purchase it is, or open the table of them all.
- **Correct a wrong guess**, or **rename a shop**, as the next two sections say.

A column that has stopped is dull, and doesn't glitter.

What you freeze is kept in your browser until you choose Forget them. The page sends it nowhere.
Edits that you haven't frozen last until you reload, even if another tab changes the purchases.

## Correcting the page

Correct a column from the list or its saving card, and a purchase by its pencil in the table. For a
loose one, you can also click its bubble, or tap that and then Correct. The keyboard reaches every
correction by the list, the card and the table.

- **Not recurring** is for a column that the page guessed, whose button says "Mark as not
  recurring". Its charges go loose, and no other column changes. Any later guess that holds one of
  those charges stays loose too.
- **One-off** is for any purchase. It stays loose, and columns are found as though it weren't there.
  It still counts in the total, and for its export's last day.
- **This repeats** is for any purchase that isn't a one-off or in a column of yours. Choose weekly,
  monthly, yearly or one of these, which the page never guesses.

| Rhythm | Days between, if on time | Payments a year | Stopped after over |
|-|-|-|-|
| every 2 weeks | 11 to 17 | 26 | 42 days |
| every 3 months | 82 to 99 | 4 | 130 days |
| every 6 months | 171 to 194 | 2 | 220 days |

Your column grows from that purchase through its shop's others, forward and likewise backward.

- The next charge is the on-time purchase that's nearest in price to the current one. The change has
  to be small, unless it's the shop's only purchase from the following day to the last on-time day.
- Failing that, it's the first late one at exactly the current price. Failing that, the column ends.
- Ties go to the nearer date, and then the earlier line.

It needs three charges, and two gaps in three on time, or else it's refused. The list marks it as
Mine, and offers Undo. It melts, stops and counts like any other.

One-offs are set aside first. Then your columns are made, oldest correction first, each from what's
left. The page guesses from the rest, and Not recurring comes last.

Corrections are listed, each with Undo. They outlast a reload and any edit of your purchases, and
reach your other tabs. A purchase is known by its date, its shop as pasted and its amount, and by
its turn among those that are alike. A correction that can't apply now is listed as idle, and works
again when it can. Forget them erases corrections too, and freezing your own purchases drops any
made on the sample.

Where the ticket left room, this was decided.

- Only the on-time purchase that's nearest in price is tried. After $100, with $79 and $124 both on
  time, the nearest is too large a change, and the $124 isn't taken in its place.
- "The nearer date" is the one that's nearer to the current charge.
- A column that lacks both three charges and its gaps on time is refused for too few charges.
- A monthly column of yours is 13 payments a year if it comes every four weeks, as a guess is.
- Not recurring is idle while the page guesses no column that holds one of its charges.
- A column that a correction changes is melted if it holds the first charge of one that you melted.
- The table says "one-off" for a one-off, where another loose purchase says "no".

## Renaming a shop

Rename is on a column's saving card, and wherever you correct a purchase. It renames the whole shop,
including purchases that you paste later. The name is trimmed, and is refused unless it then has 1
to 40 characters. The shop shows it just as you typed it, except in the paste box and its preview.
Like any long name, it's cut short over its column and in a tip.

If the name would be the same shop as another in a pasted line, the two become one shop under that
name, and columns are found across both. A melted column whose charges don't change stays melted.

Renames apply oldest first, each to the shops as the earlier ones left them, and one that finds no
such shop is idle. They're listed with your corrections, each with Undo, and are kept and erased as
those are. A rename never changes a purchase's date or amount, the total, or the text you pasted.

Where the ticket left room, this was decided.

- A character is what a reader sees as one, so an accented letter or a flag counts once. A name with
  nothing visible in it is refused as empty.
- A name is read as a bank's description is. So `Gym 1` and `Gym 2` are one shop, and so are `Max`
  and `MAX.COM`.
- Renames come before the other corrections, both in the work and in the list.
- A correction stays with its purchases through any rename or its Undo, and is listed under their
  shop's present name. So if you join a shop to one that's not recurring, a guess across both stays
  loose.
- The same rename can be listed twice, as after renaming a shop, back, and again. Undo takes away
  just the one that it's beside.
- A column that a rename changes is melted if it holds the first charge of one that you melted.
- A dialog that corrects or renames closes if another tab renames a shop, as it does at an edit.

## Headings

A row of three or more headings counts if it names a date and a shop. These headings are known, in
any case and with or without accents. The best of each kind is first.

| Column | Headings |
|-|-|
| Date | Date or Transaction Date, then Datum, then any that holds "date" or "datum", with "update" last |
| Shop | Merchant Name, Payee, Shop, Store, Vendor, Counterparty, Counter Party, Description, Transaction Description, Merchant, Name, Details, Narrative, Memo, Libellé |
| Amount | Amount, Transaction Amount, Price, Cost, Betrag, Montant |
| Money out | Debit, Withdrawal, Paid Out, Money Out or Amount Out, Outflow |
| Money in | Credit, Deposit, Paid In, Money In or Amount In, Inflow |
| Which way | Transaction Type, Type, Debit/Credit, Credit/Debit, Debit Credit, Credit Debit, Dr/Cr, Cr/Dr |
| Currency | Currency |

- A heading that only begins with a known one stands for it, unless that very one is there too. So
  `Cost` beats `Cost Center`, but `Payee Name` beats `Memo`.
- It isn't taken for a shop or an amount if it goes on with #, Balance, Card, Category, Code,
  Currency, Date, ID, Limit, No, Number or Type, as `Debit Card` does.
- Amount In and Amount Out may go on with more words only as a pair. So `Amount in EUR` alone is the
  amount.
- A number is never a currency, and nor is any other cell with a digit in it.
- If no heading is known for the amount or for money out, the price is found as with no headings,
  and the other columns still go by theirs. Such a row isn't headings if it has a date or a price.

**The limit is that other headings aren't known.** A row with no known date or no known shop, such
as `Date,Item,Total`, is left out as "No full date". The lines under it are read by the headings
above, or else with none, so their shop or price may be wrong. A look-alike such as `Merchant City`
is still taken if there's no `Merchant` beside it. To mend either, change the heading in the paste
box.

## The rules, and how they're checked

The rules in bold are proved, for any pasted text or list of purchases. A stack is what the lake
shows as a column. The code is in `site/src/rules/` and `site/src/reading/`.

The proofs take the purchases as they were read, and the shops as they were renamed. Reading each
line's date, shop and amount is only tested, as is telling which names are one shop and which export
a line is in. So a total can add up to the cent and still not be what you spent, and REVIEWS.md has
such cases. What the page shows and saves is only tested too, and no proof covers a call that panics
or never ends.

- **Each pasted line that isn't blank belongs to exactly one row, and each row is one purchase or is
  left out with one reason**, under its first line's number. A row of several lines has a quote on
  its first and on its last. Which lines make a row, and whether it's a purchase, is only tested.
- **Each purchase is in one stack or is loose.** None is lost, made up or counted twice.
- **Stacks plus loose bubbles equal the total, to the cent.** No correction changes the total.
- **A charge is called recurring only after three appearances**, at one shop and on three different
  days. Two gaps in three have to be on time, though counting those is only tested.
- **The page guesses only weekly, monthly and yearly charges**, whose first two price changes are
  small.
- **A one-off is never in a column, and a charge that's not recurring is never in a guess.** A new
  correction marks just the purchases that it was made on. Finding them again after an edit or a
  rename is only tested.
- **A rename changes nothing about a purchase but its shop**, so never its date, its amount or the
  total. It never splits a shop. A shop stays as it was unless it's renamed, or another is given its
  name. That a rename moves the right purchases, and leaves the pasted text alone, is only tested.
- **A new name is accepted if, once trimmed, it has something visible and at most 40 characters.**
  Any other is refused. It's kept as it was typed, apart from the trimming. Telling what's visible
  is only tested.
- **With no corrections or renames, the lake is exactly the page's own guess.** That Undo takes one
  off the list is only tested.
- **A weekly, monthly or yearly charge that always comes on time is one whole stack, if you buy
  nothing else at that shop** and have made no corrections. Its first two price changes have to be
  small, and later ones can be any size. If the first three charges don't keep one billing day, one
  of those two changes has to be a tenth at most. This doesn't cover two subscriptions at one shop,
  which are only tested.
- **Month-end charges stay together through short months**, on the terms of the rule above. January
  30, February 28 and March 30 are on time and keep one billing day. That holds for every billing
  day and any number of months. A yearly charge from February 29 is on time too. With a missed
  month, or other purchases at that shop, staying together is only tested.
- **After a missed, early or late charge, a stack goes on only near a price that it has already
  had.** So it jumps to a wholly new price only on time.
- **To follow a jump in price, the page picks a purchase only if it's on time**, and the shop has no
  other loose one before the next charge is overdue. It always picks a loose, on-time purchase
  that's the shop's only one by then. Whether its pick ends up in the stack, at a shop with other
  purchases, is only tested.
- **A stack has stopped just when its export goes on for too long after its latest charge.** That's
  over 28 days if it's weekly, 70 if it's monthly and 400 if it's yearly, or the days in the table
  above. The export is the one that holds that charge, and it ends at its newest purchase that isn't
  dated after today. So a stack is never called stopped while its next charge could still be on
  time. But a charge that you still pay can be, if its later payments were left loose.
- **A running charge is in doubt just when another export goes on for that long**, since its card
  may have been closed. The list says "last seen" for such a charge.
- **A year without a charge saves its latest price times its payments in a year**, which are 52, 26,
  12, 4, 2 or 1. A monthly charge has 13 if its last four gaps are each 27 to 29 days, but never if
  its last three charges keep one billing day, month after month. The total saving adds these up,
  and leaves out the charges that have stopped. Which columns are melted is only tested.

In those rules, a guess is any column that isn't marked Mine. That only your own columns get that
mark is only tested.

It's also proved that Forget them acts only after you've confirmed it. That it erases everything is
only tested. The compiler refuses any Stet code that makes an HTTP request, loads an address or has
a link, by a limit in `package.stet`.

The search only proposes stacks. The rules on what a stack may hold are checked on every call of
`Stack.of`, and a proposal that fails stays loose. Your own columns pass the same check. What's
proved is that no stack gets round that.

The rest is only tested.

- **Finding the other stacks, and refusing chance ones.** Tests give the search missed months, two
  subscriptions at one shop, and a membership among a shop's other orders. They move drawn
  statements from the 15th to the end of the month, and expect the same stacks. It's a judgment, and
  can be wrong. Up to about one in ten shops that are visited at random gets a stack. A few visits
  at one price within a month are the worst case, and pass for weekly about one time in four. Two
  monthly subscriptions that jump to each other's prices are mixed up at most once in 200, if they
  begin together and are billed 10 to 19 days apart. Otherwise up to one such pair in five gets a
  wrong yearly cost.
- **A shop's only two monthly charges.** Tests draw them on every billing day, up to two days late,
  at one price or two, and expect two columns and nothing loose.
- **Six charges in a row.** Tests draw such runs among other purchases, at any rhythm or none, and
  expect each in one column. Others visit shops at random for up to five years.
- **Following a jump in price, in the finished stacks.** Tests draw shops with missed charges, other
  orders and two subscriptions that share prices. They check that a lone on-time purchase is always
  followed, and that no other jump to a new price is. In a far longer run, about one such shop in
  100,000 broke one of those rules. Other tests add on-time charges one by one, and check that once
  there's a column, each new charge joins it and none leaves.
- **Taking a late renewal.** Tests draw such shops with late purchases too, and check that none
  stays loose if it's at exactly a stack's latest price and would leave two gaps in three on time.
- **Growing your columns, the order of the corrections, and which are idle.** Tests compare these
  with a slow model of the rules above, through drawn runs of corrections, undos and edits. That
  also shows that Not recurring changes no other column.
- **Joining shops, the order of the renames, and which are idle.** Tests compare these with a slow
  model, through drawn runs of renames. Others check that joined shops have the columns of one, and
  that each correction keeps its purchases through renames and their Undo.
- **Reading a line's date, shop and amount.** Tests write drawn purchases in many banks' formats,
  among money in, spare columns and look-alike headings, and expect just those purchases back. Rows
  with line breaks in their cells have to read as they would on one line.
- **What the page shows.** Page tests read back its figures, lists and the canvas's pixels, and
  compare them with answers that were worked out by hand. They also cover saving, two tabs, touch,
  a phone's screen and 10,000 purchases.

To check it all, run `stet prove --thorough` and `stet test --thorough --scripts`.

## What was decided where the brief is silent

The rules here on finding stacks are for the page's own guesses.

- The next charge is on time after 5 to 9 days if it's weekly, 23 to 36 if it's monthly, and 351 to
  380 if it's yearly. Two gaps in three have to be on time. A fortnightly or quarterly charge stays
  loose, and one that comes twice a month or twice a year may show as two columns, until you say how
  it repeats.
- A column of 13 payments a year says "every 4 weeks". It takes five charges to tell, so until then
  it's monthly, as it is again while any of its last four gaps is longer or shorter. It's stacked,
  and called stopped, as a monthly one is.
- If a shop has only two monthly charges, they're two columns, each at its own price, and nothing is
  loose. Each has to have come three times or more, at exactly one price, on its own billing day or
  up to two days after, with no month missed. This comes before the other rules. But if the second
  begins 23 days or more after the first's last charge, they may be one charge that paused or
  changed its day or price, and the other rules decide.
- Six or more on-time charges in a row at one price, with nothing else bought there meanwhile, are
  in one column whatever comes later. The column goes on by the other rules, so a weekly box that
  goes fortnightly keeps taking late renewals while two gaps in three are on time. A charge that
  ends one such run and begins another stays with the first.
- Years of random visits at one price are bound to hold such a run, and mustn't get a column for it.
  So once more than 35 purchases at that price have each come less than 5 days after the one before,
  a later weekly run is sure of a column only if it has six charges on one weekday, or ten in all.
- A price change is small if the higher price is at most a quarter more than the lower. A stack
  begins with three appearances whose price changes are small.
- After any charge of a stack, from its third on, the page looks at that shop's later purchases, up
  to the last day on which the next charge would be on time. If there's exactly one, and it's on
  time, it's the stack's next charge, whatever its price. So a lone purchase that happens to fall on
  time passes for a new price. A jump among a shop's other orders, or after a missed charge, isn't
  followed to a new price, which has to begin a stack of its own. Once a jump has been followed, a
  missed charge or another order doesn't end the stack at its new price.
- A stack can go back to a price that it has had, or to within a small change of one, at any time,
  even after a pause or among other orders. So $40, $40, $40, a $5 fee, two months off and $40 twice
  are one stack. A late or early charge joins its stack at once if the shop has had no other kind
  of purchase since, it's over half a week, month or year after the last, and two gaps in three are
  still on time.
- A loose purchase at exactly a stack's latest price joins it whatever else was bought there, if
  it's on time or late after the stack's latest charge, and two gaps in three are still on time. So
  one order at just that price revives a canceled membership. Among other orders, a charge that's
  early, or late at another price, may stay loose, and its stack be called stopped, until another
  follows it on time.
- If a purchase could join several stacks by those two rules, one whose latest price is exactly its
  own comes first, and then the one that was charged most recently. Neither rule puts a purchase
  between two charges that a stack already has.
- That look disregards a second stack at the shop that's billed in the same weeks, months or years.
  That means that one of its charges is less than 5, 23 or 351 days from one of this stack's. It
  also disregards a stack of another rhythm, as after a move from a monthly plan to a yearly one,
  unless this stack's rhythm goes on after one of that stack's charges. If one purchase is next for
  two stacks, it goes to the one for which it's more punctual, or else nearer in price.
- If that look finds nothing, it's made once more. It then counts a charge that's on time for this
  stack, and with which a second stack of the same rhythm would change its billing day. That stack's
  earlier charges have to be a stack by themselves. A jump stays followed even if a stack that was
  disregarded is later broken up. A subscription that begins at another's old price, around the time
  that the other jumps, can still be taken for it.
- So a charge that could be one subscription's new day or another's new price is the new price, if
  it's on time there.
- Where two gaps in three at a shop are on time, a stack also begins wherever the statement up to
  some day would have shown one. So later prices can't take a column away, and a weekly grocery shop
  that once cost much the same three times running can keep one. After 52 such purchases with no
  column, a new one may show one charge late for each 52, which keeps a long statement quick.
- In telling whether two purchases are from one shop, a word is disregarded if it's an English
  month's name, whole, in three letters or as `Sept`, in any case, with or without a day joined to
  it. A first word that's only a month counts, so `April Salon` and `May Salon` are two shops, as
  are `January Rent` and `February Rent`. One with a day is disregarded if a name follows, as in
  `15JAN NETFLIX`, but not if only a number or a word such as Inc does. A column's name has only the
  months that all its charges share, as in `Cape May Gym`. A single purchase keeps its month, in its
  tip and in the table.
- A word with three or more digits is taken for an order number, unless it begins the name and has
  the form of `Life360`, `500px` or `1-800-FLOWERS`. A town's name is part of the shop's.
- The column of a charge that has stopped still melts and shows a year's cost, but adds nothing to
  the total saving. One that says "last seen" counts there, and in the headline.
- Exports are told apart by their rows of headings, and a column can span several. Two cards whose
  exports have the same row share one last day. Lines with no headings of their own belong to the
  export above them, if there is one.
- Melting doesn't change what has been spent. Changing the purchases refreezes every column.
- The commoner sign is taken for spending, and one date such as 31/01 settles the order of days and
  months. If there's doubt about either, the preview lets you choose. Exports with different rows of
  headings are judged separately, and those with the same row are taken to be one bank's.
- A choice of sign stays with its export's headings, wherever they are in the text, and touches no
  other export. A choice for lines with no headings is for the lines that had none when it was made.
  It applies while one of those still has none, and is dropped once you freeze text that has none of
  them left. A choice that an older version saved goes to the export that it then applied to.
- Money in, and amounts in a second currency, are left out and listed. A refund doesn't cancel its
  purchase. An export with separate debit and credit columns needs its row of headings. A row is
  money in if it has Credit, CR or C under a heading such as Type or Debit/Credit. So is a debit
  with a minus, unless most debits have one.
- With no headings, a cell that holds only CR or Credit, in any case, makes its row money in if it's
  anywhere before the price, or is the first cell after it that isn't empty. Further along, as after
  a balance or a currency's own cell, it means nothing. A row that doesn't fit its headings is read
  in the same way. **This also catches a sheet where Credit means a credit card**, whose purchases
  are then left out. To keep them, give the sheet headings, and call that column `Paid with`.
- The statement's currency is the one that's written most, and an amount with none is taken to be in
  it. About 30 currencies are known by their codes. Any other counts only under a Currency heading.
  A line such as `Hotel EUR 100.00 $108.00` counts once for each of its currencies.
- With no headings, a row's price is its first cell that has cents, a currency, or a sign and at
  most four digits. So a bare `42` before a balance of `958.51` needs headings, and an unquoted
  `42,958.51` is one number.
- In a line with only spaces between its fields, a number before gal, L, kg, lb or kWh, in any case,
  isn't the price if another amount follows. So `Shell 10.52 gal $38.10` is $38.10. The unit is
  still part of the shop's name.
- In such a line, if the price is in a second currency and the next amount is written in the
  statement's, that one is the price. So `Hotel EUR 100.00 $108.00` is $108.00 among dollars. If it
  has no sign, it takes the first's. A balance that comes straight after a foreign price looks just
  the same, and is taken for the price too.
- A quoted cell may hold line breaks, with or without headings, and each reads as a space. If the
  quote isn't closed as CSV requires, each line is read by itself. The same goes if the row would
  have fewer than three cells and its first line is a purchase, as in a list that was copied in
  quotes.
- Two lines that are alike are two purchases, so exports that overlap will count some twice.
- No bubble is drawn less than 3 pixels wide, however little it cost.

## Limits

Each of these can give a wrong yearly figure, and no claim rules it out.

- **A new price shows at once, without a second charge.** So at a shop with other orders, an on-time
  order near a membership's price is taken for its next charge. A $14.99 membership then shows as,
  say, $13.92 a month. In drawn shops with 12 to 150 orders a year, that befell 2% to 5% of running
  memberships, and 1% to 9% of canceled ones were called running.
- **A billing day doesn't count for more than a price.** Take $10 on the 3rd of January to April and
  $20 in May and June, with a second $10 on the 20th from April. The page sees one $10 charge that
  changed its day, and says $120 a year. It says $360 once the $20 has come three times.
- **Two monthly charges whose dates shift may still be missed if the shop has anything else**, such
  as a third, a missed month or a new price. Marking a stray order as a one-off brings them back.
- **Two subscriptions that jump within days of each other may be missed.** At one shop, each new
  price is then in the other's way.

## The code

| In `site/src/` | |
|-|-|
| `rules/` | Stacks, the lake that holds them, the search for repeats, corrections and renames |
| `reading/` | From pasted text to purchases |
| `scene/` | Where each bubble goes, and how it moves |
| `paint/` | Drawing on the canvas |
| `spending.stet` | What the page knows and saves |
| `views/` | The markup and its handlers |

It uses Stet's look, dialog, uploads, icons and data_table. These parts might have fitted, but were
left.

- **tooltips** attach to elements, and a bubble is only paint on a canvas.
- **zoomable** would take over the wheel and the drag, which here scroll down through the lake.
- **toasts** go away by themselves and hold one line, and a saving should stay until it's been read.
  A correction's Undo has to last too.
- **combobox** could suggest the other shops in Rename, but the ticket asks only for a typed name.
- **menus** close at a choice, and a refused rhythm should leave the others there to try.
- **tabs** would hide the lake or its ledger, which are meant to be seen together.
