import ./entry { Entry }

pub fn summary(entry: Entry) -> Text {
  date = entry.date.month_first else entry.date.day_first else panic("it has a date")
  "{date} | {entry.description} | {entry.amount.cents} {entry.amount.sign.name}"
}
