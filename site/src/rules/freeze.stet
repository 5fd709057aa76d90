// Sorts purchases into stacks of recurring charges, and leaves the rest loose.
import ./follow { follow_stacks }
import ./lake { Lake }
import ./purchase { Purchase, are_on_separate_lines, lines_of }

pub fn freeze(purchases: [Purchase]) -> Lake {
  proved require are_on_separate_lines(purchases)
  claim identical(result.purchases, purchases)

  var lake = Lake(purchases)
  ordered = purchases.sorted_by(purchase => (purchase.shop.key[..], purchase.date))
  for stack in ordered.chunks_by(purchase => purchase.shop.key[..]).flat_map(follow_stacks) {
    _ = lake.gather(stack.cadence, lines_of(stack.charges))
  }

  lake
}
