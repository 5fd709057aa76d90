// What a row says by itself, before its export's habits are known.
import ./amounts { Amount }
import ./dates { WrittenDate }

// `converted` is the row's next amount, if that and the first are written in different currencies.
pub data Entry { date: WrittenDate, description: Text, amount: Amount, converted: Amount? = none }

// Why a row isn't a purchase.
pub table Reason | label: Str {
  heading        | "Headings"
  no_date        | "No full date"
  no_amount      | "No amount"
  no_shop        | "No shop"
  money_in       | "Money in"
  other_currency | "Another currency"
}
