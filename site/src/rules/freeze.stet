// Sorts purchases into stacks of recurring charges, and leaves the rest loose.
import time
import ./cadence { Cadence, is_billed_on, is_next_month, short_months_keep_the_beat }
import ./finding/guess { guess_stacks }
import ./lake { Lake }
import ./purchase { Purchase, are_on_separate_lines, bought_at, by_date, lines_of }
import ./regular { falls_on, is_regular, is_small_change }

pub fn freeze(purchases: [Purchase]) -> Lake {
  proved require are_on_separate_lines(purchases)
  claim identical(result.purchases, purchases)

  // A regular charge, from a shop where nothing else is bought, is one whole stack.
  claim every shop: Text { is_stacked_if_regular(result, bought_at(shop, purchases)) }

  var lake = Lake(purchases)
  by_shop = purchases.group_by(purchase => purchase.shop.key)
  shops = by_shop.keys().sorted()
  for at, shop in shops {
    invariant identical(lake.purchases, purchases)
    invariant every later in shops[at..] {
      identical(bought_at(later, lake.loose), bought_at(later, purchases))
    }

    invariant every done in shops[..at] { is_stacked_if_regular(lake, bought_at(done, purchases)) }

    prove identical(by_shop[shop], bought_at(shop, purchases))
    gather_shop(edit lake, shop, by_shop[shop])
  }

  lake
}

spec fn is_stacked_if_regular(lake: Lake, bills: [Purchase]) -> Bool {
  every cadence: Cadence {
    if is_regular(cadence, by_date(bills)) { lake.has_stack(cadence, by_date(bills)) }
  }
}

fn gather_shop(edit lake: Lake, shop: Str, purchases: [Purchase]) {
  proved require are_on_separate_lines(purchases)
    and identical(purchases, bought_at(shop, lake.loose))
  claim identical(lake.purchases, old lake.purchases)
    and (old lake.stacks).is_prefix_of(lake.stacks)
  claim every other: Text {
    other == shop or identical(bought_at(other, lake.loose), bought_at(other, old lake.loose))
  }

  claim is_stacked_if_regular(lake, purchases)

  ordered = by_date(purchases)
  prove are_on_separate_lines(ordered)
  for at, stack in guess_stacks(ordered) {
    invariant if at == 0 {
      identical(lake, old lake)
    } else {
      is_stacked_if_regular(lake, purchases)
    }

    _ = lake.gather(shop, stack.cadence, lines_of(stack.charges))
  }
}

// Month-end charges stay together through short months, as do those on any other billing day.
pub proof fn month_end_charges_stay_together(
  purchases: [Purchase],
  shop: Str,
  billing_day: time.Day,
) {
  spec bills = by_date(bought_at(shop, purchases))

  require are_on_separate_lines(purchases) and bills.size >= 3
  require every bill in bills { is_billed_on(bill.date, billing_day) }
  require every i in 1..bills.size { is_next_month(bills[i - 1].date, bills[i].date) }
  require is_small_change(bills[0], bills[1]) and is_small_change(bills[1], bills[2])

  claim if freeze(purchases) returns lake { lake.has_stack(:monthly, bills) }

  prove every i in 1..bills.size {
    Cadence.monthly.is_on_time(bills[i - 1].date, bills[i].date)
  } by {
    short_months_keep_the_beat(bills[i - 1].date, bills[i].date, billing_day)
  }

  prove every bill in bills { bill.shop.key == shop }
  prove is_regular(:monthly, bills)
}
