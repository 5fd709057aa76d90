# Reviews

These have been fixed since: bugs 1 to 4 of the first review, and bugs 1 and 2 of the second, with
its case of gallons read as a price.

## 2027-01-08, at 7bab855

I tried exports laid out as banks and spreadsheets write them, drawn shops with one to four
subscriptions, odd names, a rename with corrections across two tabs, replacing the purchases and
pasting them back, full storage, a phone's screen, and a file of 75,950 purchases. I also tried the
proved rules on totals, month ends, leap days, four-week billing and the 70th day of silence. Those
held, and I found no bug in renaming or correcting. Each bug below was seen on the page, in Chromium.

### Bugs, worst first

**1. A CSV cell with a line break loses its purchase, and can make one up.**

```
Date,Description,Amount,Notes
03/20/2026,DELTA,415.00,"DELTA AIR LINES
Departs 04/15/2026 Flight 1482
Seat 12A"
```

This is valid CSV for one purchase of 415.00 on March 20. The page says "1 purchase for 1,482.00",
on April 15. It lists two lines as left out, but nothing warns of the purchase that it made up. A
file with such a cell in every row, such as an address, gives no purchases, and each row's reason is
"No full date", though it begins with one.

**2. Two subscriptions at one shop are both missed if weekends shift their dates.** Apple is $9.99
on the 12th and $9.99 on the 17th of each month of 2026, or on the next Monday after a weekend. So
there's a line such as `2026-01-12 Apple $9.99` for each of these.

```
01-12 02-12 03-12 04-13 05-12 06-12 07-13 08-12 09-14 10-12 11-12 12-14
01-19 02-17 03-17 04-17 05-18 06-17 07-17 08-17 09-17 10-19 11-17 12-17
```

That's two columns and $239.76 a year, since SPEC.md has charges recognized despite shifted dates.
The page says "Nothing repeats yet", though either row alone is a column. No price changes, so
README.md's limits don't cover it. Of the 378 pairs of billing days up to the 28th, 75 go wrong like
this, nearly all with no column, and none does without the shifts. With the same shifts:

- $9.99 on the 2nd and $10.99 on the 26th, all year, should be $251.76. The page says $263.76, and
  that one is "up from $9.99", though no price rose.
- $9.99 on the 1st and $10.99 on the 15th, January to April, should be two columns. There are none.

**3. A second export whose headings aren't known is read by the first's, so pay becomes spending.**

```
Date,Description,Debit,Credit
2026-01-15,Aldi,4.47,
Date,Description,Value,Balance
2026-01-16,Gym,-40.00,100.00
2026-01-17,Pay,2000.00,2100.00
2026-02-16,Gym,-40.00,2060.00
```

That's 84.47 spent, and the second export alone is rightly read as 80.00. README.md says that
exports with different headings are judged separately. The page says 2,004.47, lists both gym
charges as "Money in", and offers no choice of sign.

**4. If the amount's heading isn't known, the shop comes from the wrong column.**

```
Date,Category,Shop,Total
2026-01-05,Subscriptions,Netflix,15.49
2026-02-05,Subscriptions,Spotify,13.99
2026-03-05,Subscriptions,Hulu,14.99
```

These are three shops with one charge each, so nothing repeats, as the page says if `Total` is
`Amount`. It shows a running charge called Subscriptions, at 179.88 a year. The preview only lists
the headings as a line with "No full date". Under `Date,Type,Description,Value,Balance`, three
shops' direct debits (`D/D`) likewise become one charge, "D D". Under
`Date,Time,TimeZone,Name,Type,Status,Currency,Gross`, three months of Spotify are loose, as "PST"
and "PDT". A rename can't part shops that were read as one.

**5. With spaces between the fields, a balance is taken for a price that has no cents.**
`2026-01-09 Gym $42 $958.51` is $42.00, since README.md takes the first amount with cents or a
currency. It's read so with commas, or as `$42.00`. The page says $958.51, at a shop called
"Gym $42", with no warning.

**6. Shops whose names are joined to a phone number become one.**

```
2026-01-15 POS HULU8778244858 CA 14.99
2026-02-15 POS SPOTIFY8777781161 CA 13.99
2026-03-15 POS NETFLIX8665797172 CA 15.49
```

No charge has appeared three times. The page shows one called "Ca", at 185.88 a year. README.md's
rule on order numbers allows for dropping those words, but not for a column across three shops.

**7. A plus that ends a shop's name makes a purchase money in.** `2026-01-09 Canal + 22,99 €` is a
purchase of €22.99. Beside `2026-01-10 Aldi 12,40 €`, it's left out and listed as "Money in".

### For the owner to decide

README.md names or allows most of these. I tried each, and each could mislead someone.

- **Overlapping exports double a subscription.** A $40 gym from January to June, with March to June
  pasted again, is two columns and $960 a year, with no warning.
- **Pay that's marked `Deposit` is spending.** Under `Date,Description,Type,Amount`, with no signs,
  three payrolls of 1,500.00 are a running charge of 18,000.00 a year. Only Credit, CR and C count.
- **Any line with a date and a number is a purchase.** That includes
  `Opening balance 01/01/2026 5,234.56`, and a row whose State is `REVERTED`. The preview doesn't
  list the purchases, so they're easy to miss.
- **`2026-01-11 Motel 6 120,00 €` is €6,120.00.**
- **A charge that's still paid can be called stopped.** A gym is $40 from January to March, and $55
  in May and June. The page says "Every recurring charge has stopped".
- **A rename can join two shops unasked.** Naming one "Visa bill" and another "Card bill" makes both
  "Card bill". "Rent 2025" and "Rent 2026" become one column. Nothing warns of it, but Undo is there.
- **Two cards whose exports have the same headings share a last day**, so the older export's
  running charges are called stopped.
- **`January Rent`, `February Rent` and `March Rent` are three shops**, so the rent stays loose.
- **A refund doesn't cancel its purchase, and with no headings `Credit` means money in**, even where
  it means a credit card. Both lines are listed as left out.
- **Three coffees at one price, a week apart, are a running charge** of $234 a year.
- **README.md's three limits are as it says.** A $14.99 membership showed as $13.92, two charges
  worth $360 a year as $120, and two that doubled within days as $156 a year in place of $312.

## 2027-01-08, a second review, at 1bd33aa

I looked where the first review didn't: known headings beside others that resemble them, the
preview's choices after an edit, several files at once, double clicks, a change of plan, three or
more charges at one shop, other scripts, locales and time zones, and Forget them with a draft in
another tab. Some 60,000 lines of odd text caused no panic. One shop with 20,000 purchases, or with
100 subscriptions, froze in under four seconds. Each bug below was seen on the page, in Chromium.

### Bugs, worst first

**1. A heading that only begins like a known one is taken for it, even with the right one there.**

```
Date,Vendor,Cost Center,Cost
2026-01-05,Zoom,4100,15.99
2026-02-05,Zoom,4100,15.99
2026-03-05,Zoom,4100,15.99
```

That's 47.97 spent, and 191.88 a year. The page says 12,300.00 spent, and 49,200.00 a year, with no
warning. Other columns go wrong in the same way.

| Headings | Rows | Right | The page |
|-|-|-|-|
| `Date,Description,Amount In,Amount Out` | `2026-01-05,Pay,2000.00,` and `2026-01-06,Gym,,40.00` | 40.00 spent, as under `Money In,Money Out` | 2,000.00 spent, and the gym has "No amount" |
| `Date,Merchant City,Merchant,Amount` | Netflix 15.49, Spotify 13.99 and Hulu 14.99, a month apart, each in Boston | Nothing repeats | A running charge called Boston, at 179.88 a year |
| `Statement Date,Transaction Date,Merchant,Amount` | Box 10.00 on January 5, 12, 19 and 26, on the statement of January 31 | A weekly charge | All four on January 31, and "Nothing repeats yet" |
| `Date,Description,Amount,Currency Conversion Fee` | Gym 40.00 and Aldi 21.80 with fees of 0.00, and Hotel 108.00 with 3.24 | 169.80 spent | "0.00 61.80" spent, and the hotel is "Another currency" |

**2. The choice of sign moves to another export that's pasted above it.** Paste this, tick
"Purchases are the amounts with a minus", and freeze. It rightly says 40.00.

```
Date,Payee,Amount
2026-01-05,Gym,-40.00
2026-01-06,Pay,2000.00
```

Then edit the purchases, and put this above it.

```
Date,Description,Amount
2026-01-09,Tv,10.00
2026-02-09,Tv,10.00
2026-03-09,Tv,10.00
```

That's 70.00 and a Tv column, as the page says if it's put below, since README.md has exports with
different headings judged separately. The page says "1 purchase for 2,000.00", which is the pay, and
lists all four real purchases as "Money in". The tick has left the export that it was made for, and
is on one that has no minus. One line typed at the top, `2026-01-02 Market 12.00`, does the same.
The tick also outlasts replacing all of the text: three $40.00 charges and a refund of -$9.00 are
then "1 purchase for $9.00". The preview's boxes can put each of these right, if it's noticed.

**3. A double click on Undo erases two renames.** Freeze three months each of Rent, Gym and Tv.
Rename Rent "Home", and then Gym "Sport". Double-click the Undo beside "Rent is now Home". "Gym is
now Sport" should stay, since README.md says that Undo takes away just the one that it's beside.
Both are gone, even after a reload, and nothing brings the second back but typing it again. I saw
this with a mouse, 1,280 pixels wide. A double tap on a phone's screen took only one.

**4. Three charges at one price at one shop are all missed, however long they've run.** Namecheap is
$14.00 on January 5, February 11 and September 20 of each year from 2023 to 2026. That's three
yearly columns and $42.00 a year, since each has come four times on its exact day. The page says
"Nothing repeats yet". Without September's, it finds the other two. Likewise, three lines of
`Swim $15.00` on each of 50 Mondays should be $2,340.00 a year, and give no column, though two lines
give two. README.md calls the search a judgment, but gives no such limit.

**5. Under headings, a price with a comma can lose all but its thousands.**

```
Date,Shop,Amount,Notes
2026-01-05,Rent,$1,200.00
2026-02-05,Rent,$1,200.00
2026-03-05,Rent,$1,200.00
```

That's $14,400.00 a year. The page reads such a line as $1,200.00 with no headings, or without
`Notes`. Here it says that the rent is $1.00 a month and $12.00 a year, with no warning.

**6. A whole price with a space in it loses its thousands.** `2026-01-05 Hyra 8 500 kr` is 8,500 kr,
as it's read with `,00` or with a no-break space. The page says kr 500.00 at "Hyra", so the 8 shows
nowhere, and `Loyer 1 200 €` is €200.00. In a cell of its own under `Amount`, where the 8 can't be
part of a name, `8 500 kr` is left out as "No amount".

**7. Pay that's marked `Cr` is spending.** `2026-01-17 Gym 40.00 Dr` and `2026-01-18 Pay 2000.00 Cr`
are 40.00 spent, as the page says with `DR` and `CR`. It says 2,040.00, at "Gym Dr" and "Pay Cr",
and leaves nothing out. Under `Date,Description,Amount`, both have "No amount".

### For the owner to decide

README.md's rules allow these. I tried each, and each could mislead someone.

- **A move to a yearly plan is counted twelve times.** Tv is $10 on the 5th of January to June 2025,
  and then $100 on July 5 of 2025 and of 2026. The page says "$100.00 a month", and that melting it
  saves $1,200.00 a year. It's right only from the third yearly payment. Of this list, I'd change
  this first.
- **A slower plan at the same price keeps the old rhythm.** A $30 box that's weekly for six months,
  and then every two weeks for twelve deliveries, is still $1,560 a year in place of $780.
- **One foreign line gives its currency to all the rest.** Three rents of `900.00` and a hotel at
  `¥45000` are "¥47,700.00" spent, with nothing left out, even if the hotel is in another export.
- **A second file with no headings shares the first's sign.** If one writes purchases with a minus
  and the other without, the preview has one box for both, and neither choice is right.
- **A seasonal bill becomes twelve yearly columns.** Power on the 12th of each month, at $180, $130,
  $100, $70, $50, $95, $140, $185, $130, $80, $110 and $165, has no column after one year. After
  three such years it's "12 running charges", so melting one saves just that month's bill.
- **A line's first number with cents is its price.** `2026-01-09 Shell 10.52 gal $38.40` is $10.52.
- **Checks to different people are one shop.** `CHECK 1001`, `CHECK 1002` and `CHECK 1003`, a month
  apart at 100.00, 110.00 and 95.00, are a running charge of 1,140.00 a year.
- **A date with no year can borrow one from the shop.** `15 Jan 24 Hour Fitness 49.99` is in 2024,
  and `15 Jan 76 Gas 40.00` is in 2076, where other such lines are left out as "No full date".
