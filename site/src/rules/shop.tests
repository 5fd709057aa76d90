import ./helpers { bought_on, every_months, found }
import ./purchase { Purchase }

test "a shop is known under a bank's noise" {
  description = each(
    "Netflix",
    "NETFLIX.COM",
    "www.netflix.com",
    "NETFLIX.COM 866-579-7172",
    "PAYPAL *NETFLIX",
    "Card payment to Netflix, Inc.",
    "POS DEBIT NETFLIX 03/14",
    "Netflix #12",
    "Netflix P1A2B3C4",
    "Netflix*RT4KL9QZ",
    "NETFLIX WEB ID: 92837",
  )
  expect Shop(description).key == "netflix"
}

test "accents, apostrophes and spaces don't make another shop" {
  expect Shop("Café Nero").key == Shop("CAFE NERO").key
  expect Shop("Trader Joe’s").key == Shop("TRADER JOES").key
  expect Shop("Hello Fresh").key == Shop("HelloFresh").key
}

test "different shops stay apart" {
  expect Shop("Uber").key != Shop("Uber Eats").key
  expect Shop("PAYPAL *SPOTIFY").key != Shop("PAYPAL *EBAY").key
  expect Shop("1-800-FLOWERS").key != Shop("1-800-CONTACTS").key
  expect Shop("すき家").key != Shop("松屋").key
}

test "a name with a number in it isn't an order number" {
  expect Shop("PAYPAL *LIFE360").name == "LIFE360"
}

test "any name is the same shop under any of a bank's noise" {
  name = each(
    "Netflix",
    "7-Eleven",
    "23andMe",
    "LIFE360",
    "Office365",
    "500px",
    "123-REG",
    "1-800-FLOWERS",
  )
  before = each(
    "",
    "PAYPAL *",
    "Card payment to ",
    "CHECKCARD 0314 ",
    "REF123 ",
    "ORDER123 ",
    "XXXX417 ",
    "15JAN26 ",
    "15JAN ",
  )
  after = each("", ".COM", " 883726", "*P1A2B3C4", " Inc. #12", " MEMBER123", " March")
  expect Shop("{before}{name}{after}").key == Shop(name).key
}

test "a month that's the first word of a name tells shops apart" {
  noise = each("", "SQ *", "Card payment to ", "POS - ", "0231 ", "15JAN ")
  expect Shop("{noise}April Salon").key != Shop("{noise}May Salon").key
  expect Shop("{noise}January Rent").key != Shop("{noise}Sept Rent").key
  expect Shop("PAYPAL *APRIL").key != Shop("PAYPAL *MAY").key
  expect Shop("1-800-FLOWERS MAY").key != Shop("1-800-CONTACTS MAY").key
}

test "a day and month that no name follows is the name" {
  noise = each("", " 883726", " #12", " Inc", " -", " 16MAY")
  expect Shop("15MAY{noise}").key == "15may"
}

test "a name keeps only the months that every charge has" {
  (latest, earlier, name) = each(
    ("CAPE MAY GYM", "Cape May Gym", "Cape May Gym"),
    ("Cape May Gym May", "Cape May Gym April", "Cape May Gym"),
    ("Dues March", "DUES 2MAR", "Dues March"),
    ("Rent March", "Rent", "Rent"),
    ("Acme Ltd - March", "Acme Ltd - February", "Acme"),
  )
  expect Shop(latest).key == Shop(earlier).key
  expect Shop(latest).name_shared_with([Shop(earlier)]) == name
}

test "a name is tidied for reading" {
  expect Shop("SQ *BLUE HERON CAFE 0231").name == "Blue Heron Cafe"
  expect Shop("CVS PHARMACY #88").name == "CVS Pharmacy"
  expect Shop("APPLE.COM/BILL").name == "Apple"
  expect Shop("iCloud").name == "iCloud"
  expect Shop("7-Eleven").name == "7-Eleven"
  expect Shop("PayPal").name == "PayPal"
  expect Shop("RENT JANUARY").name == "Rent January"
  expect Shop("JAN15 NETFLIX").name == "Jan15 Netflix"
  expect Shop("76").name == "76"
  expect Shop("www.com").name == "www.com"
}

test "any description gives a name" (description: Text) {
  expect description.is_empty() or not Shop(description).name.is_empty()
}

// A year of charges, each with its own month in place of the @. Every spelling is tried.
fn naming_each_month(description: Str) -> List<Purchase> {
  (spelling, case) = (each(0..3), each(0..3))
  var charges = List<Purchase>()
  for date in every_months(1, "2025-06-16", 12) {
    letters = [3, 9, if date.month == 9 { 4 } else { 3 }][spelling]
    name = time.month_names[date.month - 1].first_bytes(letters)
    month = ["{name}", name.upper_ascii(), name.lower_ascii()][case]
    charges.append(bought_on(description.replace("@", month), 999, [date]))
  }

  charges
}

test "a charge that names its month is found, and named, as if it didn't" {
  description = each(
    "Rent@",
    "Rent,@ 2026",
    "NETFLIX.COM ON 15@ BCC",
    "PAYPAL *Tunebird Inc@",
    "Cape May Gym@",
    "POS April Salon@",
    "1-800-FLOWERS@",
  )
  with_day = each("@", "@.", "(@)", "1@", "15@", "31st@", "05-@", "@15", "@-5")
  charges = naming_each_month(description.replace("@", " {with_day}"))
  expect found(charges) == ["{Shop(description.replace("@", "")).name} monthly 12"]
}

test "a charge that begins with its day and month is found, and named, as if it didn't" {
  before = each("@", "POS @", "0231 @", "@ -", "@ @", "@ PAYPAL *", "@ - Card payment to")
  name = each("NETFLIX.COM 866-579", "April Salon", "Cape May Gym", "LIFE360", "PayPal")
  with_day = each("1@", "15@", "31st@", "05-@", "@15", "(@-5)")
  charges = naming_each_month("{before.replace("@", with_day)} {name}")
  expect found(charges) == ["{Shop(name).name} monthly 12"]
}
