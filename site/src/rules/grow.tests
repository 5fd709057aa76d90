import random
import ./grow_model { drawn_shop, model_column }
import ./helpers { priced }

// The lines of the monthly column that grows from the first purchase.
fn lines_grown(purchases: Str) -> Text {
  at_shop = priced("Club", purchases)
  grow(at_shop[0], :monthly, at_shop).map(it => "{it.line}").join(" ")
}

test lines_grown {
  "03-01 100"                                  => "1"
  "03-01 100, 04-01 100, 02-01 100, 01-01 100" => "4 3 1 2"

  // The nearest price comes first, and then the nearer date, and then the earlier line.
  "03-01 100, 03-25 110, 04-05 105"            => "1 3"
  "03-01 100, 04-01 95, 03-25 105"             => "1 3"
  "03-01 100, 02-01 95, 02-05 105"             => "3 1"
  "03-01 100, 04-01 105, 04-01 95"             => "1 2"
  "03-01 100, 02-01 105, 02-01 95"             => "2 1"

  // A large change has to be alone, from the following day to the last on-time day.
  "03-01 100, 04-01 500, 03-01 7, 04-07 7"     => "1 2"
  "03-01 100, 04-01 500, 03-02 7"              => "1"
  "03-01 100, 04-01 500, 04-06 900"            => "1"
  "03-01 100, 04-01 125, 03-02 7"              => "1 2"
  "03-01 100, 04-01 126, 03-02 7"              => "1"
  "03-01 100, 02-01 500, 02-28 7"              => "1"
  "03-01 100, 04-01 79, 04-02 124"             => "1"

  // A late one has to be at exactly the current price, and an early one never joins.
  "03-01 100, 04-07 101, 09-01 100, 09-01 100" => "1 3"
  "03-01 100, 04-01 110, 08-01 100"            => "1 2"
  "03-01 100, 04-01 500, 04-02 600, 06-01 100" => "1 4"
  "03-01 100, 03-23 100"                       => "1"
}

test "from any purchase, a column grows as the slow model's does" (cadence: Cadence, seed: u32) {
  var rng = random.new(seed)
  at_shop = drawn_shop("Club", cadence, edit rng)
  for start in at_shop {
    expect grow(start, cadence, at_shop) == model_column(start, cadence, at_shop)
  }
}
