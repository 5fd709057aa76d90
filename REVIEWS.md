# Reviews

## 2027-01-08, at 7bab855

I tried exports laid out as banks and spreadsheets write them, drawn shops with one to four
subscriptions, odd names, a rename with corrections across two tabs, replacing the purchases and
pasting them back, full storage, a phone's screen, and a file of 75,950 purchases. I also tried the
proved rules on totals, month ends, leap days, four-week billing and the 70th day of silence. Those
held, and I found no bug in renaming or correcting. Each bug below was seen on the page, in Chromium.

### Bugs, worst first

**1. A CSV cell with a line break loses its purchase, and can make one up.**

```
Date,Description,Amount,Notes
03/20/2026,DELTA,415.00,"DELTA AIR LINES
Departs 04/15/2026 Flight 1482
Seat 12A"
```

This is valid CSV for one purchase of 415.00 on March 20. The page says "1 purchase for 1,482.00",
on April 15. It lists two lines as left out, but nothing warns of the purchase that it made up. A
file with such a cell in every row, such as an address, gives no purchases, and each row's reason is
"No full date", though it begins with one.

**2. Two subscriptions at one shop are both missed if weekends shift their dates.** Apple is $9.99
on the 12th and $9.99 on the 17th of each month of 2026, or on the next Monday after a weekend. So
there's a line such as `2026-01-12 Apple $9.99` for each of these.

```
01-12 02-12 03-12 04-13 05-12 06-12 07-13 08-12 09-14 10-12 11-12 12-14
01-19 02-17 03-17 04-17 05-18 06-17 07-17 08-17 09-17 10-19 11-17 12-17
```

That's two columns and $239.76 a year, since SPEC.md has charges recognized despite shifted dates.
The page says "Nothing repeats yet", though either row alone is a column. No price changes, so
README.md's limits don't cover it. Of the 378 pairs of billing days up to the 28th, 75 go wrong like
this, nearly all with no column, and none does without the shifts. With the same shifts:

- $9.99 on the 2nd and $10.99 on the 26th, all year, should be $251.76. The page says $263.76, and
  that one is "up from $9.99", though no price rose.
- $9.99 on the 1st and $10.99 on the 15th, January to April, should be two columns. There are none.

**3. A second export whose headings aren't known is read by the first's, so pay becomes spending.**

```
Date,Description,Debit,Credit
2026-01-15,Aldi,4.47,
Date,Description,Value,Balance
2026-01-16,Gym,-40.00,100.00
2026-01-17,Pay,2000.00,2100.00
2026-02-16,Gym,-40.00,2060.00
```

That's 84.47 spent, and the second export alone is rightly read as 80.00. README.md says that
exports with different headings are judged separately. The page says 2,004.47, lists both gym
charges as "Money in", and offers no choice of sign.

**4. If the amount's heading isn't known, the shop comes from the wrong column.**

```
Date,Category,Shop,Total
2026-01-05,Subscriptions,Netflix,15.49
2026-02-05,Subscriptions,Spotify,13.99
2026-03-05,Subscriptions,Hulu,14.99
```

These are three shops with one charge each, so nothing repeats, as the page says if `Total` is
`Amount`. It shows a running charge called Subscriptions, at 179.88 a year. The preview only lists
the headings as a line with "No full date". Under `Date,Type,Description,Value,Balance`, three
shops' direct debits (`D/D`) likewise become one charge, "D D". Under
`Date,Time,TimeZone,Name,Type,Status,Currency,Gross`, three months of Spotify are loose, as "PST"
and "PDT". A rename can't part shops that were read as one.

**5. With spaces between the fields, a balance is taken for a price that has no cents.**
`2026-01-09 Gym $42 $958.51` is $42.00, since README.md takes the first amount with cents or a
currency. It's read so with commas, or as `$42.00`. The page says $958.51, at a shop called
"Gym $42", with no warning.

**6. Shops whose names are joined to a phone number become one.**

```
2026-01-15 POS HULU8778244858 CA 14.99
2026-02-15 POS SPOTIFY8777781161 CA 13.99
2026-03-15 POS NETFLIX8665797172 CA 15.49
```

No charge has appeared three times. The page shows one called "Ca", at 185.88 a year. README.md's
rule on order numbers allows for dropping those words, but not for a column across three shops.

**7. A plus that ends a shop's name makes a purchase money in.** `2026-01-09 Canal + 22,99 €` is a
purchase of €22.99. Beside `2026-01-10 Aldi 12,40 €`, it's left out and listed as "Money in".

### For the owner to decide

README.md names or allows most of these. I tried each, and each could mislead someone.

- **Overlapping exports double a subscription.** A $40 gym from January to June, with March to June
  pasted again, is two columns and $960 a year, with no warning.
- **Pay that's marked `Deposit` is spending.** Under `Date,Description,Type,Amount`, with no signs,
  three payrolls of 1,500.00 are a running charge of 18,000.00 a year. Only Credit, CR and C count.
- **Any line with a date and a number is a purchase.** That includes
  `Opening balance 01/01/2026 5,234.56`, and a row whose State is `REVERTED`. The preview doesn't
  list the purchases, so they're easy to miss.
- **`2026-01-11 Motel 6 120,00 €` is €6,120.00.**
- **A charge that's still paid can be called stopped.** A gym is $40 from January to March, and $55
  in May and June. The page says "Every recurring charge has stopped".
- **A rename can join two shops unasked.** Naming one "Visa bill" and another "Card bill" makes both
  "Card bill". "Rent 2025" and "Rent 2026" become one column. Nothing warns of it, but Undo is there.
- **Two cards whose exports have the same headings share a last day**, so the older export's
  running charges are called stopped.
- **`January Rent`, `February Rent` and `March Rent` are three shops**, so the rent stays loose.
- **A refund doesn't cancel its purchase, and with no headings `Credit` means money in**, even where
  it means a credit card. Both lines are listed as left out.
- **Three coffees at one price, a week apart, are a running charge** of $234 a year.
- **README.md's three limits are as it says.** A $14.99 membership showed as $13.92, two charges
  worth $360 a year as $120, and two that doubled within days as $156 a year in place of $312.
