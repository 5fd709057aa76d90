// Sorts purchases into stacks of recurring charges, and leaves the rest loose.
import ./lake { Lake }
import ./purchase { Purchase, lines_of }
import ./search { find_stacks }

pub fn freeze(purchases: [Purchase]) -> Lake {
  claim identical(result.purchases, purchases)

  var lake = Lake(purchases)
  ordered = purchases.sorted_by(purchase => (purchase.shop.key[..], purchase.date))
  for stack in ordered.chunks_by(purchase => purchase.shop.key[..]).flat_map(find_stacks) {
    _ = lake.gather(stack.cadence, lines_of(stack.charges))
  }

  lake
}
