# Spending Under the Ice

This web page shows where your money goes, and helps you to spot a forgotten subscription. You paste
your purchases, and each freezes as a bubble in a lake. A bubble's depth is its date, and its area
is its cost. Weekly, monthly and yearly charges slide into glittering columns, and you can melt one
to see what a year without it would save. What you paste stays in your browser.

It's written in Stet, whose pages are experimental. It has been tried only in Chromium.

## Try it

Run `stet run`, and open the address that it prints. The page starts with a made-up sample. Choose
**Paste your purchases**, and paste these lines. Each needs a date with its year, a shop and an
amount.

```
2026-01-14 Flixly $15.99
2026-01-31 Ironworks Gym $44.00
2026-02-16 Flixly $15.99
2026-02-28 Ironworks Gym $44.00
2026-03-13 Flixly $17.99
2026-03-20 Corner Market $23.80
2026-03-31 Ironworks Gym $44.00
```

The preview says "7 purchases for $205.77, from Jan 14, 2026 to Mar 31, 2026". Choose **Freeze**,
and two columns form. The list beside the lake says "2 running charges cost $743.88 a year", and
shows these figures.

```
Ironworks Gym    $528.00    $44.00 a month
Flixly           $215.88    $17.99 a month, up from $15.99

6 in columns     $181.97
1 loose          + $23.80
7 purchases      = $205.77
```

Tap Flixly's column to melt it. A card says "A year without Flixly would save $215.88". Tap the
column again to refreeze it. The keyboard and the list can do the same.

For your own spending, paste from your bank's site or add its CSV file. Point at a bubble to see
which purchase it is, or choose **See every purchase** for a table. If the page guesses wrong, you
can [correct it](#correcting-the-page) or [rename a shop](#renaming-a-shop). Read
[the limits](#limits) before you rely on a figure.

## What is proved, and what is only tested

The sentences in bold are proved, for any pasted text or list of purchases. The proofs take the
purchases as they were read, and the shops as they were renamed, so a total can add up to the cent
and still not be what you spent. No proof covers a call that panics or never ends. Words such as
"on time" and "small" are defined in the rules below.

- **Each line that isn't blank is in exactly one row, and each row is one purchase or is left out
  with one reason**, under its first line's number. A row of several lines has a quote on its first
  and on its last.
- **A choice of sign for headings is recorded for those, and for the same ones without a stray mark
  unless they have their own, and for no other export.** Reading each export by its choice is only
  tested.
- **Your choices come out of their saved form just as they went in, whatever the text.** That takes
  for granted that no row of headings is empty. Storing that form in the browser is only tested.
- **Each purchase is in one column or is loose, and together they equal the total to the cent.** No
  correction changes the total.
- **A charge is called recurring only after three appearances**, at one shop and on three different
  days.
- **The page guesses only weekly, monthly and yearly charges, whose first two price changes are
  small.** A guess is any column that isn't marked Mine.
- **Such a charge is one whole column if it always comes on time**, you buy nothing else at that
  shop, and you've made no corrections. Its later price changes can be any size. If its first three
  charges don't keep one billing day, one of its first two changes has to be a tenth at most.
- **Month-end charges stay together through short months**, on those same terms. January 30,
  February 28 and March 30 are on time and keep one billing day. That holds for every billing day
  and any number of months, and a yearly charge from February 29 is on time too.
- **A column jumps to a wholly new price only on time.** After a missed, early or late charge, it
  goes on only near a price that it has had.
- **To follow a jump, the page picks a purchase only if it's on time and the shop has no other loose
  one in sight.** It always picks a loose, on-time purchase that's the only one in sight.
- **A charge has stopped, or is in doubt, just when its exports go on for as long as
  [the rules](#stopping-and-saving) say.** So it's never called stopped while its next charge could
  still be on time.
- **A year's saving and the total saving follow those rules too.** A monthly charge is never 13
  payments if its last three keep one billing day, month after month.
- **A one-off is never in a column, and a charge that's not recurring is never in a guess.** A new
  correction marks just the purchases that it was made on.
- **A rename changes nothing about a purchase but its shop, and never splits a shop.** A shop stays
  as it was unless it's renamed, or another is given its name.
- **A new name is accepted just when [the rules](#renaming-a-shop) allow it**, and is kept as it was
  typed, apart from trimming.
- **With no corrections or renames, the lake is exactly the page's own guess.**
- **Forget them acts only after you've confirmed it.**

The search only proposes columns. What a column may hold is checked on every call of `Stack.of`, for
your own columns too, and a proposal that fails stays loose. What's proved is that no column gets
round that check. The compiler also refuses any Stet code that makes an HTTP request, loads an
address or has a link, by a limit in `package.stet`.

Everything else is only tested.

- **Reading** is tested with drawn purchases in many banks' formats. That covers which lines make a
  row, its date, shop and amount, its export, and which names are one shop.
- **Choices of sign** are compared with a slow model, through drawn edits, ticks and saves. That
  covers whether what you freeze is what the preview showed.
- **Finding any other column, and refusing a chance one**, is tested with drawn shops. They have
  missed months, other orders, two subscriptions, streaks, late renewals or random visits. Counting
  the gaps that are on time is only tested, as is whether a picked jump ends up in its column at a
  shop with other purchases.
- **Your own columns, and the order of corrections and renames**, are compared with slow models of
  the rules. Tests also cover which are idle, Undo, which purchases a rename moves, finding a
  correction's purchases after an edit, what's visible in a name, and which columns are marked Mine.
- **What the page shows, melts, saves and erases** is read back in a browser, and compared with
  answers that were worked out by hand. That includes the example above, the canvas's pixels, two
  tabs, touch, a phone's screen and 10,000 purchases.

To check it all, run `stet prove --thorough` and `stet test --thorough --scripts`.

## Reading your purchases

### Rows and exports

A row is one line, unless a quoted cell holds line breaks, each of which reads as a space. Each line
is read by itself if the quote isn't closed as CSV requires. The same goes if the row would have
fewer than three cells and its first line is a purchase, as in a list that was copied in quotes.

An export is the rows under one row of headings, or those before any. Exports with different
headings are judged separately, and those with the same are taken to be one bank's. A column can
span several.

### Headings

A row of three or more headings counts if it names a date and a shop. These headings are known, in
any case and with or without accents. The best of each kind is first.

| Kind | Headings |
|-|-|
| Date | Date or Transaction Date, then Datum, then any that holds "date" or "datum", with "update" last |
| Shop | Merchant Name, Payee, Shop, Store, Vendor, Counterparty, Counter Party, Description, Transaction Description, Merchant, Name, Details, Narrative, Memo, Libellé |
| Amount | Amount, Transaction Amount, Price, Cost, Betrag, Montant |
| Money out | Debit, Withdrawal, Paid Out, Money Out or Amount Out, Outflow |
| Money in | Credit, Deposit, Paid In, Money In or Amount In, Inflow |
| Which way | Transaction Type, Type, Debit/Credit, Credit/Debit, Debit Credit, Credit Debit, Dr/Cr, Cr/Dr |
| Currency | Currency |

- A heading that only begins with a known one stands for it, unless that very one is there too. So
  `Cost` beats `Cost Center`, but `Payee Name` beats `Memo`.
- It isn't taken for a shop or an amount if it goes on with #, Balance, Card, Category, Code,
  Currency, Date, ID, Limit, No, Number or Type, as `Debit Card` does.
- Amount In and Amount Out may go on with more words only as a pair. So `Amount in EUR` alone is the
  amount.
- If no heading is known for the amount or for money out, the price is found as with no headings,
  and the other cells still go by theirs. Such a row isn't headings if it has a date or a price.
- A row that doesn't fit its headings is read as if it had none.

### Prices and currencies

- With no headings, the price is the first cell that has cents, a currency, or a sign and at most
  four digits.
- With only spaces between the fields, a number before gal, L, kg, lb or kWh, in any case, isn't the
  price if another amount follows. So `Shell 10.52 gal $38.10` is $38.10, at "Shell gal".
- In such a row, if the price is in a second currency and the next amount is written in the
  statement's, that one is the price. So `Hotel EUR 100.00 $108.00` is $108.00 among dollars. If it
  has no sign, it takes the first's.
- The statement's currency is the one that's written most, and that hotel counts once for each of
  its two. An amount with none is taken to be in it. One in another currency is left out and listed.
- About 30 currencies are known by their codes. Any other counts only under a Currency heading, and
  a cell with a digit in it is never a currency.

### Money in, signs and dates

- Money in is left out and listed. Under headings, a row is money in if it has Credit, CR or C under
  one that says which way. So is a debit with a minus, unless most debits have one. An export that
  keeps debits and credits apart needs its headings.
- With no headings, a cell that holds only CR or Credit, in any case, makes its row money in if it's
  anywhere before the price, or is the first cell after it that isn't empty. Further along, as after
  a balance or a currency's own cell, it means nothing.
- An export's commoner sign is taken for spending, and one date such as 31/01 settles its order of
  days and months. If there's doubt about either, the preview lets you choose.
- A choice of sign stays with its export's headings, wherever they are in the text. With no
  headings, it's for the lines that had none when it was made. It applies while one of those still
  has none, and is dropped once you freeze text that has none of them left. A choice that an older
  version saved goes to the export that it then applied to.
- Headings can begin with a stray byte-order mark (U+FEFF), which you can't see, if there's a space
  before the mark or a file has it twice. A choice of sign for headings with a stray mark also
  applies to the same headings without it, unless those have a choice of their own. A choice touches
  no other export.

### Shops

- A word with three or more digits is taken for an order number, unless it begins the name and has
  the form of `Life360`, `500px` or `1-800-FLOWERS`. A town's name is part of the shop's.
- An English month's name is disregarded, whole, in three letters or as `Sept`, in any case, with or
  without a day joined to it. But a first word that's only a month counts, so `April Salon` and
  `May Salon` are two shops. One with a day is disregarded if a name follows, as in `15JAN NETFLIX`,
  but not if only a number or a word such as Inc does.
- A column's name has only the months that all its charges share, as in `Cape May Gym`. A single
  purchase keeps its month, in its tip and in the table.

## Columns

Every column has a cadence, and two of its gaps in three have to be on time. The page never guesses
those marked *, so such a charge stays loose until you say how it repeats.

| Cadence | Days between, if on time | Payments a year | Stopped after over |
|-|-|-|-|
| weekly | 5 to 9 | 52 | 28 days |
| every 2 weeks * | 11 to 17 | 26 | 42 days |
| monthly | 23 to 36 | 12 | 70 days |
| every 3 months * | 82 to 99 | 4 | 130 days |
| every 6 months * | 171 to 194 | 2 | 220 days |
| yearly | 351 to 380 | 1 | 400 days |

A price change is *small*, and two prices are *near*, if the higher is at most a quarter more than
the lower. Any larger change is a *jump*. A shop's purchase is *in sight* of a charge from the
following day to the last day on which the next would be on time.

### How the page finds them

The page takes each shop by itself, and applies these rules in order.

**1. A shop's only two monthly charges are two columns**, each at its own price, and nothing is
loose. Each has to have come three times or more, at exactly one price, on its own billing day or up
to two days after, with no month missed. But if the second begins 23 days or more after the first's
last charge, they may be one charge that paused or changed its day or price, and the other rules
decide.

**2. A column begins with three appearances whose price changes are small**, unless they look like
chance among the shop's other purchases. It can go back to a price that it has had, or near one, at
any time, even after a pause or among other orders. So $40, $40, $40, a $5 fee, two months off and
$40 twice are one column.

**3. From its third charge on, a column follows a jump** if just one purchase is in sight, and
that's on time. A missed charge or another order then doesn't end the column at its new price. Any
other jump to a new price has to begin a column of its own.

- A second column at the shop isn't in the way if it's billed in the same weeks, months or years,
  which means that one of its charges is less than 5, 23 or 351 days from one of this column's. Nor
  is a column of another cadence, as after a move from a monthly plan to a yearly one, unless this
  column's cadence goes on after one of its charges. A jump stays followed even if that other column
  is later broken up.
- If that finds nothing, the page looks once more. It then counts a charge that's on time for this
  column, and with which a second column of the same cadence would change its billing day, if that
  one's earlier charges are a column by themselves. So what could be one subscription's new day is
  taken for another's new price.
- If one purchase is next for two columns, it goes to the one for which it's more punctual, or else
  nearer in price.

**4. Later prices can't take a column away.** Where two gaps in three at a shop are on time, a
column also begins wherever the statement up to some day would have shown one. So a weekly grocery
shop that once cost much the same three times running can keep one. After 52 such purchases with no
column, a new one may show one charge late for each 52, which keeps a long statement quick.

**5. A column needn't wait for an on-time charge.** It takes a loose purchase that comes over half a
week, month or year after its latest, and leaves enough gaps on time, in either of two cases.

- The shop has had nothing since but loose purchases near the column's prices.
- The purchase is at exactly the column's latest price and isn't early, whatever else was bought.

If several columns could take it, one whose latest price is exactly its own comes first, and then
the one that was charged most recently.

**6. A streak is in one column, whatever comes later.** That's six or more on-time charges in a row
at one price, with nothing else bought there meanwhile. Its column goes on by the other rules, and a
charge that ends one streak and begins another stays with the first. Years of random visits are
bound to hold a streak, so once more than 35 purchases at that price have each come less than 5 days
after the one before, a later weekly streak needs six charges on one weekday, or ten in all.

### Stopping and saving

- A charge has stopped if its export goes on after its latest charge for longer than the table
  allows. The export is the one that holds that charge, and it ends at its newest purchase that
  isn't dated after today. The column is then dull, and doesn't glitter.
- A running charge is in doubt if another export goes on for that long, since its card may have been
  closed. The list says "last seen" for it, and it still counts in the headline and the saving.
- A year without a charge saves its latest price times its payments in a year. The total saving adds
  those up for the melted columns. One that has stopped still melts and shows a year's cost, but
  adds nothing to that total.
- A monthly column, whether it's a guess or yours, is 13 payments a year while its last four gaps
  are each 27 to 29 days. It then says "every 4 weeks", but is still found and stopped as a monthly
  one is.
- Melting doesn't change what has been spent. Changing the purchases refreezes every column. After a
  correction or a rename, a column is melted if it holds the first charge of one that you melted.

## Correcting the page

Correct a column from the list or its saving card, and a purchase by its pencil in the table. For a
loose one, you can also click its bubble, or tap that and then Correct. The keyboard reaches every
correction by the list, the card and the table. Renames apply first, and then these, in this order.

1. **One-off** is for any purchase. It stays loose, and columns are found as though it weren't
   there. It still counts in the total, and for its export's last day. The table says "one-off" for
   it, where another loose purchase says "no".
2. **This repeats** is for any purchase that isn't a one-off or in a column of yours, at any
   cadence. Your columns are made oldest correction first, each from what's left, and the page
   guesses from the rest. The list marks yours as Mine, and offers Undo. They melt, stop and count
   like any other.
3. **Mark as not recurring** is for a guess. Its charges go loose, and no other column changes. Any
   later guess that holds one of those charges stays loose too, and while there's no such guess the
   correction is idle.

Your column grows from its purchase through that shop's others, forward and likewise backward.

- The next charge is the on-time purchase that's nearest in price to the current one. The change has
  to be small, unless it's the only purchase in sight. No other is tried, so after $100, with $79
  and $124 both on time, neither is taken.
- Failing that, it's the first late one at exactly the current price. Failing that, the column ends.
- Ties go to the date that's nearer to the current charge, and then to the earlier line.
- The column is refused if it has too few charges, or else if it has too few gaps on time.

### Renaming a shop

Rename is on a column's saving card, and wherever you correct a purchase. It renames the whole shop,
including purchases that you paste later, and leaves the text that you pasted alone.

- The name is trimmed, and then needs 1 to 40 characters, with something visible. A character is
  what a reader sees as one, so an accented letter or a flag counts once.
- The shop shows it just as you typed it, except in the paste box and its preview. Like any long
  name, it's cut short over its column and in a tip.
- It's read as a bank's description is, so `Max` and `MAX.COM` are one shop. If that makes it the
  same shop as another, the two become one under that name, and columns are found across both.
- Renames apply oldest first, each to the shops as the earlier ones left them, and one that finds no
  such shop is idle.

### What is kept

- What you freeze is what the preview showed, also after a reload. It's kept in your browser, with
  your choices, corrections and renames, and reaches your other tabs. **Forget them** erases it all.
- Edits that you haven't frozen last until you reload, even if another tab changes the purchases.
  The page says that another tab has changed them only if one has.
- Renames and then corrections are listed, each with an Undo for just that one, even if the same
  rename is there twice. One that can't apply now is listed as idle, and works again when it can.
- They outlast any edit of your purchases, but freezing your own drops those made on the sample. A
  purchase is known by its date, its shop as pasted, its amount and its turn among those alike.
- A correction stays with its purchases through any rename or its Undo, and is listed under their
  shop's present name. So if you join a shop to one that's not recurring, a guess across both stays
  loose.
- A dialog that corrects or renames closes if another tab edits the purchases or renames a shop.

## Limits

Each of these can mislead you, often with no warning, and no claim rules it out.

### In reading headings

- A row with no known date or shop, such as `Date,Item,Total`, is left out as "No full date", and
  the rows under it may get a wrong shop or price. Change the heading in the paste box to mend that.
- A look-alike such as `Merchant City` is taken for the shop if there's no `Merchant` beside it.
- With semicolons or tabs, a note such as `Date,Payee,Debit` makes its row pass for headings, so
  that purchase is lost.
- Two cards whose exports have the same headings share one last day, so the older one's charges may
  be called stopped.
- A second file with no headings shares the first's choice of sign, even if it writes the opposite.
- Headings with a stray mark are an export of their own, and don't take a choice of sign that was
  made without the mark. Nor does their choice reach the plain headings if they have two stray
  marks, or a space after one. Tick each export's box to mend that.

### In reading prices

- With spaces between the fields, a balance beats a price with no cents, so `Gym $42 $958.51` is
  $958.51.
- A balance is also taken for the price after a bare `42` in a row of cells with no headings, or
  straight after a foreign price in a row with spaces.
- A quantity with cents is taken for the price among cells, or before a unit that isn't known, so
  `Shell 10.52 gallons $38.40` is 10.52.
- With no headings, an unquoted `42,958.51` is one number.
- Under `Date,Shop,Amount,Notes`, an unquoted `$1,200.00` with no note after it is $1.00.
- A whole price with a space loses its thousands, so `Hyra 8 500 kr` is 500 kr. Under `Amount`, it's
  left out as "No amount".
- A number that ends a name can join the price, so `Motel 6 120,00 €` is €6,120.00.
- One foreign row gives its currency to all the amounts that have none, even in another export.

### In telling what is a purchase

- Any row with a date and a number is one, even an opening balance or a row marked `REVERTED`, and
  the preview doesn't list them.
- Two rows that are alike are two purchases, so exports that overlap can double a subscription.
- A refund doesn't cancel its purchase.
- Unsigned pay is spending if it's only marked `Deposit` under `Type`.
- `Pay 2000.00 Cr` is spending, though it's money in with `CR`. Under `Amount`, a price that ends in
  `Cr` or `Dr` is left out as "No amount".
- A plus that ends a name makes a purchase money in, as in `Canal + 22,99 €`.
- With no headings, `Credit` means money in even where it means a credit card. To keep those
  purchases, add headings, and call that one `Paid with`.
- A date with no year can borrow one from the shop, so `15 Jan 24 Hour Fitness` is in 2024.

### In naming shops

- Names that are joined to a phone number are dropped, so `POS HULU8778244858 CA` and
  `POS NETFLIX8665797172 CA` are one shop, "Ca". No rename can part them.
- Checks to different people, such as `CHECK 1001` and `CHECK 1002`, are one shop.
- `January Rent` and `February Rent` are two shops, so that rent stays loose.
- A rename can join two shops unasked, as the names `Gym 1` and `Gym 2` do, or `Visa bill` and
  `Card bill`.
- A double click on a rename's Undo can erase the next rename too.

### In finding columns

- Up to about one in ten shops that are visited at random gets a column. A few visits at one price
  within a month pass for weekly about one time in four, as three coffees a week apart do.
- A lone purchase that happens to fall on time passes for a new price.
- So does an on-time order near a membership's price, and $14.99 a month then shows as, say, $13.92.
  In drawn shops with 12 to 150 orders a year, that befell 2% to 5% of running memberships.
- An order at or near its price can revive a canceled membership. In those shops, 1% to 9% of the
  canceled ones were called running.
- A charge that you still pay is called stopped while its latest payments are loose. A jump after a
  missed month can cause that. So can a charge among other orders that's early, or late at another
  price, until the next comes on time.
- A move from $10 a month to $100 a year shows as $100 a month until the third yearly payment.
- A weekly box that goes fortnightly at the same price stays weekly, at twice its yearly cost, for
  as long as two gaps in three are on time.
- A charge that comes twice a month or twice a year may show as two columns.
- A bill that swings widely with the seasons may have no column after one year, and twelve yearly
  ones after three.
- Three yearly or weekly charges at one price at one shop can all be missed, however long they run.
- Two monthly charges whose dates shift may be missed if the shop has anything else, such as a
  third, a missed month or a new price. Marking a stray order as a one-off brings them back.
- Two subscriptions that jump within days of each other may be missed, since each new price is in
  the other's way.
- Two monthly subscriptions that jump to each other's prices are mixed up at most once in 200, if
  they begin together and are billed 10 to 19 days apart. Otherwise up to one pair in five gets a
  wrong yearly cost.
- A subscription that begins at another's old price, as that one jumps, can be taken for it. Take
  $10 on the 3rd of January to April and $20 in May and June, with a second $10 on the 20th from
  April. The page says $120 a year, and $360 only once the $20 has come three times.
- In a long run of drawn shops, about one in 100,000 broke the rule on following a jump.

### In drawing

- No bubble is drawn less than 3 pixels wide, however little it cost.

## The code

A column is a `Stack` in the rules. Start at `rules/finding/guess.stet` for how they're found, and
at `reading/statement.stet` for how text is read.

| In `site/src/` | |
|-|-|
| `reading/` | From pasted text to purchases, and the choices that steer that |
| `rules/` | Stacks, the lake that holds them, corrections and renames |
| `rules/finding/` | The page's own guess, with a file for each rule |
| `scene/` | Where each bubble goes, and how it moves |
| `paint/` | Drawing on the canvas |
| `spending.stet` | What the page knows and saves |
| `views/` | The markup and its handlers |

A file's tests are beside it, and tests of the whole page are in `site/src/`, by subject. Slow
models and spec functions repeat the rules on purpose, so keep them apart from the code they check.

The page uses Stet's look, dialog, uploads, icons and data_table. These parts might have fitted, but
were left.

- **tooltips** attach to elements, and a bubble is only paint on a canvas.
- **zoomable** would take over the wheel and the drag, which here scroll down through the lake.
- **toasts** go away by themselves and hold one line, and a saving should stay until it's been read.
  A correction's Undo has to last too.
- **combobox** could suggest the other shops in Rename, but that needs only a typed name.
- **menus** close at a choice, and a refused cadence should leave the others there to try.
- **tabs** would hide the lake or its ledger, which are meant to be seen together.
