import time { Date }
import ./shop { Shop }

// The limit is far above any price, and far enough below an Int's that no total can overflow.
pub type Cents = Int where 1 <= it <= 1_000_000_000_000

// `line` is where it stands in the pasted text, which tells apart two purchases that look alike.
// `export` numbers the bank's or card's export that it's from. Once a rename has changed `shop`,
// `renamed_from` is the shop that the line itself gives.
pub data Purchase {
  key line: Int,
  export: Int,
  date: Date,
  shop: Shop,
  cents: Cents,
  renamed_from: Shop? = none,
}

pub fn Purchase.pasted_shop(self) -> read Shop {
  if @renamed_from is some(shop) { shop } else { @shop }
}

pub spec fn are_on_separate_lines(purchases: [Purchase]) -> Bool {
  purchases.all_distinct(it => it.line)
}

pub proof fn a_part_is_on_separate_lines(part: [Purchase], whole: [Purchase]) {
  require are_on_separate_lines(whole)
  require every purchase: Purchase { part.count_of(purchase) <= whole.count_of(purchase) }
  claim are_on_separate_lines(part)

  if part.size > 0 {
    (earlier, last) = (part[..part.size - 1], part[part.size - 1])
    a_part_is_on_separate_lines(earlier, whole)
    prove whole.count_of(last) == 1
  }
}

pub spec fn are_in_order(purchases: [Purchase]) -> Bool {
  every j in 0..purchases.size {
    every i in 0..j { purchases[i].date <= purchases[j].date }
  }
}

pub spec fn bought_at(shop: Str, purchases: [Purchase]) -> [Purchase] {
  purchases.filter(it => it.shop.key == shop)
}

pub fn by_date(purchases: [Purchase]) -> List<Purchase> {
  claim are_in_order(result) and is_permutation(result, purchases)

  purchases.sorted_by(purchase => purchase.date)
}

pub fn total_of(purchases: [Purchase]) -> Int { purchases.sum(purchase => purchase.cents) }

pub fn lines_of(purchases: [Purchase]) -> Set<Int> {
  claim every line: Int { result.has(line) == purchases.any(it => it.line == line) }

  Set.of(purchases.map(it => it.line))
}

// A price change is small if the higher price is at most a quarter more than the lower.
pub fn are_close(a: Cents, b: Cents) -> Bool { 4 * max(a, b) <= 5 * min(a, b) }
