// A stack is one recurring charge, with each of its appearances.
import time { Date }
import ./cadence { Cadence, guessed_cadences, is_billed_on, is_next_month }
import ./purchase { Purchase, are_close, total_of }
import ./regular { are_on_time, is_small_change }
import ./rhythm { Rhythm }
import ./shop { Shop }

pub const fewest_charges = 3

// The charges are in order, with the oldest first. `is_mine` says that the person made it by a
// correction, and otherwise it's the page's guess.
pub type Stack {
  pub readonly cadence: Cadence,
  pub readonly charges: List<Purchase>,
  pub readonly is_mine: Bool,
}
  claim @charges.size >= 3
  claim every i in 1..@charges.size { can_follow(@cadence, @charges, i, @is_mine) }
  // Whatever can_follow comes to say, a double charge isn't two appearances, and shops don't mix.
  claim every i in 1..@charges.size {
    @charges[i - 1].date < @charges[i].date and @charges[i - 1].shop.key == @charges[i].shop.key
  }
  // The page guesses just three cadences, and needs three appearances with small price changes.
  claim @is_mine or @cadence is :weekly | :monthly | :yearly
  claim @is_mine or every i in 1..3 {
    4 * @charges[i].cents <= 5 * @charges[i - 1].cents
      and 4 * @charges[i - 1].cents <= 5 * @charges[i].cents
  }
  // A charge that isn't on time is near a price that the stack has already had.
  claim every i in 1..@charges.size {
    @cadence.is_on_time(@charges[i - 1].date, @charges[i].date)
      or any earlier in @charges[..i] { is_small_change(earlier, @charges[i]) }
  }
  // A charge may be missed or paused now and then, but two gaps in three are the right length.
  claim 3 * count_on_time(@cadence, @charges) >= 2 * (@charges.size - 1)

// This is the only way to make a stack, so no search can call anything else recurring.
pub fn Stack.of(cadence: Cadence, charges: [Purchase], is_mine: Bool = false) -> Stack? {
  claim if result is some(stack) {
    stack.cadence == cadence and identical(stack.charges, charges) and stack.is_mine == is_mine
  }

  claim if charges is [a, b, c, ..]
      and guessed_cadences.has(cadence)
      and is_small_change(a, b)
      and is_small_change(b, c)
      and are_on_time(cadence, charges) {
    result is not none
  }

  if charges.size < fewest_charges or not (is_mine or guessed_cadences.has(cadence)) { return none }
  for i in 1..charges.size {
    if not can_follow(cadence, charges, i, is_mine) { return none }
  }

  if not keeps_the_beat(cadence, charges) { return none }
  Stack { cadence, charges, is_mine }
}

// The price may jump if the charge is on time or is back at an old price, though not among the
// first three of a guess.
fn can_follow(cadence: Cadence, charges: [Purchase], i: Int, is_mine: Bool) -> Bool {
  require 1 <= i < charges.size

  (earlier, later) = (charges[i - 1], charges[i])
  if earlier.shop.key != later.shop.key or earlier.date >= later.date { return false }
  if are_close(earlier.cents, later.cents) { return true }
  if i < fewest_charges and not is_mine { return false }
  cadence.is_on_time(earlier.date, later.date)
    or charges[..i].any(it => are_close(it.cents, later.cents))
}

pub fn keeps_the_beat(cadence: Cadence, charges: [Purchase]) -> Bool {
  3 * count_on_time(cadence, charges) >= 2 * (charges.size - 1)
}

// Whether none of these purchases comes too soon after the one before it.
pub fn are_spaced(cadence: Cadence, purchases: [Purchase]) -> Bool {
  claim result == every i in 1..purchases.size {
    not cadence.is_too_soon(purchases[i - 1].date, purchases[i].date)
  }

  for i in 1..purchases.size {
    if cadence.is_too_soon(purchases[i - 1].date, purchases[i].date) { return false }
  }

  true
}

pub fn count_on_time(cadence: Cadence, charges: [Purchase]) -> Int {
  claim every kept: Cadence {
    if are_on_time(kept, charges) {
      result == if kept == cadence { max(0, charges.size - 1) } else { 0 }
    }
  }

  List
    .filled_by(charges.size, i => i)
    .count(i => i > 0 and cadence.is_on_time(charges[i - 1].date, charges[i].date))
}

pub fn Stack.first(self) -> read Purchase { @charges[0] }
pub fn Stack.latest(self) -> read Purchase { @charges[@charges.size - 1] }
pub fn Stack.id(self) -> Int { @first().line }
pub fn Stack.name(self) -> Text { @latest().shop.name_shared_with(@charges.map(it => it.shop)) }
pub fn Stack.shop(self) -> Shop { Shop { ..@latest().shop, name: @name() } }
pub fn Stack.total(self) -> Int { total_of(@charges) }

pub fn Stack.has_any(self, lines: Set<Int>) -> Bool { @charges.any(it => lines.has(it.line)) }

pub fn Stack.rhythm(self) -> Rhythm {
  if @cadence == :monthly and @comes_every_four_weeks() { :four_weekly } else { @cadence.rhythm() }
}

// February and a weekend or two can shorten a few months, so it takes four gaps to tell.
fn Stack.comes_every_four_weeks(self) -> Bool {
  if @charges.size < 5 { return false }
  for i in @charges.size - 4..@charges.size {
    if time.days_between(@charges[i - 1].date, @charges[i].date) is not 27..=29 { return false }
  }

  true
}

// What a year without this charge would save, at its latest price.
pub fn Stack.yearly_cost(self) -> Int {
  spec price = @charges[@charges.size - 1].cents
  spec is_four_weekly = @charges.size >= 5 and every i in @charges.size - 4..@charges.size {
    27 <= time.days_between(@charges[i - 1].date, @charges[i].date) <= 29
  }

  claim result
    == price * match @cadence {
      :weekly => 52
      :fortnightly => 26
      :monthly => if is_four_weekly { 13 } else { 12 }
      :quarterly => 4
      :half_yearly => 2
      :yearly => 1
    }

  @latest().cents * @rhythm().per_year
}

// No short month makes a charge that keeps its billing day count as 13 payments.
pub proof fn a_billing_day_is_twelve_payments(stack: Stack, billing_day: time.Day) {
  spec last = stack.charges[stack.charges.size - 3..]

  require stack.cadence == :monthly and last.all(it => is_billed_on(it.date, billing_day))
  require is_next_month(last[0].date, last[1].date) and is_next_month(last[1].date, last[2].date)

  claim stack.yearly_cost() == 12 * last[2].cents
}

// Whether an export that ends on `last_day` went on for a good while without this charge.
pub fn Stack.has_stopped(self, last_day: Date) -> Bool {
  spec latest = @charges[@charges.size - 1].date
  claim result
    == (time.days_between(latest, last_day) > match @cadence {
      :weekly => 28
      :fortnightly => 42
      :monthly => 70
      :quarterly => 130
      :half_yearly => 220
      :yearly => 400
    })

  // Nobody is told that they're saving the money while the next charge could still come on time.
  claim every next: Date {
    if next >= last_day and @cadence.is_on_time(latest, next) { not result }
  }

  time.days_between(@latest().date, last_day) > @cadence.silence
}
