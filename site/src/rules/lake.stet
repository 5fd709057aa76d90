// A lake holds every purchase exactly once, either in a stack or loose.
import time { Date }
import ./cadence { Cadence }
import ./last_days { LastDays }
import ./purchase {
  Purchase, a_part_is_on_separate_lines, are_on_separate_lines, bought_at, by_date, total_of,
}
import ./regular { is_regular }
import ./stack { Stack }

pub type Lake {
  pub readonly purchases: List<Purchase>,
  pub readonly stacks: List<Stack>,
  pub readonly loose: List<Purchase>,
}
  // No purchase is lost, made up or put in two places.
  claim every purchase: Purchase {
    @stacks.sum(stack => stack.charges.count_of(purchase)) + @loose.count_of(purchase)
      == @purchases.count_of(purchase)
  }
  claim @stacks.sum(stack => cents_in(stack.charges)) + cents_in(@loose) == cents_in(@purchases)
  claim are_on_separate_lines(@purchases)

spec fn cents_in(purchases: [Purchase]) -> Int { purchases.sum(purchase => purchase.cents) }

// Every purchase starts out loose.
pub fn Lake.new(purchases: [Purchase]) -> Lake {
  proved require are_on_separate_lines(purchases)

  Lake { purchases, stacks: [], loose: purchases }
}

// A stack's id is the line of one of its own charges, and of nothing in another stack. So melting
// one column can't melt another.
pub proof fn an_id_picks_out_one_stack(lake: Lake, i: Int, j: Int) {
  require 0 <= i < lake.stacks.size and 0 <= j < lake.stacks.size
  claim lake.stacks[j].charges.any(it => it.line == lake.stacks[i].id()) == (i == j)

  first = lake.stacks[i].charges[0]
  if lake.stacks[j].charges.first_where(it => it.line == first.line) is some(charge) {
    a_charge_is_a_purchase(lake, i, first)
    a_charge_is_a_purchase(lake, j, charge)
    prove identical(charge, first)
    prove lake.purchases.count_of(first) == 1
  }
}

pub proof fn a_stack_holds_purchases(lake: Lake, stack: Stack) {
  require lake.stacks.has(stack)
  claim every charge in stack.charges { lake.purchases.has(charge) }
}

proof fn a_charge_is_a_purchase(lake: Lake, at: Int, charge: Purchase) {
  require 0 <= at < lake.stacks.size and lake.stacks[at].charges.count_of(charge) >= 1

  spec elsewhere = lake.stacks.without(at).sum(stack => stack.charges.count_of(charge))
  claim lake.purchases.count_of(charge) > elsewhere >= 0
}

pub spec fn Lake.has_stack(self, cadence: Cadence, charges: [Purchase]) -> Bool {
  any stack in @stacks {
    stack.cadence == cadence and identical(stack.charges, charges)
  }
}

// Moves the shop's loose purchases that are on these lines into a new stack, if they make one.
pub fn Lake.gather(
  edit self,
  shop: Str,
  cadence: Cadence,
  lines: Set<Int>,
  is_mine: Bool = false,
) -> Bool {
  claim identical(@purchases, old @purchases)
  claim if result { @stacks.size == old @stacks.size + 1 } else { identical(self, old self) }
  claim (old @stacks).is_prefix_of(@stacks)
  claim if result and @stacks.last() is some(stack) {
    stack.is_mine == is_mine and stack.charges.all(it => lines.has(it.line))
  }

  claim every other: Text {
    other == shop or identical(bought_at(other, @loose), bought_at(other, old @loose))
  }

  spec bills = by_date(bought_at(shop, old @loose))
  claim if is_regular(cadence, bills) and bills.all(it => lines.has(it.line)) {
    @has_stack(cadence, bills)
  }

  chosen = @loose.filter(it => it.shop.key == shop and lines.has(it.line))
  prove if bills.all(it => lines.has(it.line)) {
    bought_at(shop, @loose).all(it => lines.has(it.line))
      and identical(chosen, bought_at(shop, @loose))
  }

  proof filter_sum(@loose, it => it.shop.key == shop and lines.has(it.line), it => it.cents)
  charges = by_date(chosen)
  prove cents_in(charges) == cents_in(chosen)
  stack = Stack.of(cadence, charges, is_mine) else return false
  @stacks.push(stack)
  @loose = @loose.filter(it => not (it.shop.key == shop and lines.has(it.line)))
  prove every other: Text {
    other == shop or identical(bought_at(other, @loose), bought_at(other, old @loose))
  } by {
    other_shops_stay(old @loose, shop, lines, other)
  }

  true
}

proof fn other_shops_stay(loose: [Purchase], shop: Str, lines: Set<Int>, other: Str) {
  spec rest = loose.filter(it => not (it.shop.key == shop and lines.has(it.line)))
  claim other == shop or identical(bought_at(other, rest), bought_at(other, loose))

  if loose.size > 0 {
    other_shops_stay(loose[..loose.size - 1], shop, lines, other)
  }
}

// Lets loose each stack that has a charge on one of these lines.
pub fn Lake.loosen(edit self, lines: Set<Int>) {
  claim identical(@purchases, old @purchases)
  claim identical(@stacks, (old @stacks).filter(stack => not stack.has_any(lines)))
  claim if lines.is_empty() { identical(self, old self) }

  freed = @stacks.filter(stack => stack.has_any(lines)).flat_map(stack => copy stack.charges)
  @stacks.retain(stack => not stack.has_any(lines))
  @loose.extend(freed)
  proof each_cent_is_kept_or_freed(old @stacks, lines)
  prove every purchase: Purchase {
    @stacks.sum(stack => stack.charges.count_of(purchase)) + freed.count_of(purchase)
      == (old @stacks).sum(stack => stack.charges.count_of(purchase))
  } by {
    each_charge_is_kept_or_freed(old @stacks, lines, purchase)
  }
}

proof fn each_charge_is_kept_or_freed(stacks: [Stack], lines: Set<Int>, purchase: Purchase) {
  spec kept = stacks.filter(stack => not stack.has_any(lines))
  spec freed = stacks.filter(stack => stack.has_any(lines)).flat_map(stack => copy stack.charges)
  claim kept.sum(stack => stack.charges.count_of(purchase)) + freed.count_of(purchase)
    == stacks.sum(stack => stack.charges.count_of(purchase))

  if stacks.size > 0 {
    each_charge_is_kept_or_freed(stacks[..stacks.size - 1], lines, purchase)
  }
}

proof fn each_cent_is_kept_or_freed(stacks: [Stack], lines: Set<Int>) {
  spec kept = stacks.filter(stack => not stack.has_any(lines))
  spec freed = stacks.filter(stack => stack.has_any(lines)).flat_map(stack => copy stack.charges)
  claim kept.sum(stack => cents_in(stack.charges)) + cents_in(freed)
    == stacks.sum(stack => cents_in(stack.charges))

  if stacks.size > 0 { each_cent_is_kept_or_freed(stacks[..stacks.size - 1], lines) }
}

pub fn Lake.loose_except(self, set_aside: Set<Int>) -> List<Purchase> {
  claim identical(result, @loose.filter(it => not set_aside.has(it.line)))
  claim are_on_separate_lines(result)

  proof a_part_is_on_separate_lines(@loose, @purchases)
  @loose.filter(it => not set_aside.has(it.line))
}

// Adds the stacks of a lake that was made from this one's loose purchases, less those set aside.
pub fn Lake.take_in(edit self, take rest: Lake, set_aside: Set<Int>) {
  proved require identical(rest.purchases, @loose_except(set_aside))
  claim identical(@purchases, old @purchases) and identical(@stacks, old @stacks + old rest.stacks)
  claim if set_aside.is_empty() { identical(@loose, old rest.loose) }

  @loose = rest.loose + @loose.filter(it => set_aside.has(it.line))
  @stacks.append(rest.stacks)
}

pub data Totals { stacked: Int, loose: Int, all: Int }

pub fn Lake.totals(self) -> Totals {
  claim result.stacked + result.loose == result.all
  claim result.all == cents_in(@purchases)
  claim result.loose == cents_in(@loose)

  Totals {
    stacked: @stacks.sum(stack => stack.total()),
    loose: total_of(@loose),
    all: total_of(@purchases),
  }
}

pub data Span { first: Date, last: Date }

// The dates of the oldest and the newest purchase, if there are any.
pub fn Lake.span(self) -> Span? {
  dates = @purchases.map(purchase => purchase.date)
  Span { first: try dates.min(), last: try dates.max() }
}

// The dearest in a year comes first, and those that have stopped come last.
pub fn Lake.ranked_stacks(self, today: Date) -> List<Stack> {
  claim is_permutation(result, @stacks)

  last_days = LastDays(@purchases, today)
  @stacks.sorted_by(stack => (last_days.has_stopped(stack), -stack.yearly_cost()))
}
