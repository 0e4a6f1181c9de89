// Rounds a price to a multiple of a contract's `round_to`.
import ./amounts { Euros, Price }
import ./fractions { is_rounding }

pub type Increment = Euros where it >= 0.01

pub spec fn is_between(price: Price, one_end: Price, other_end: Price) -> Bool {
  one_end <= price <= other_end or other_end <= price <= one_end
}

// Without a `round_to`, every price counts as round.
pub spec fn is_round(price: Price, round_to: Increment?) -> Bool {
  increment = round_to else return true
  price.units % increment.units == 0
}

// Whether rounding changed a price by less than `round_to`, or not at all if there's none.
pub spec fn is_close(rounded: Price, price: Price, round_to: Increment?) -> Bool {
  increment = round_to else return rounded == price
  (rounded.units - price.units).abs() < increment.units
}

// A half goes up. The result is in cents, since it may be too large for Euros.
pub fn nearest_multiple(price: Price, increment: Increment) -> i128 {
  claim result % increment.units == 0
  claim is_rounding(result / increment.units, price.units, increment.units)
  claim 0 <= result <= 2 * price.units

  excess = price.units % increment.units
  below = i128(price.units - excess)
  if excess < increment.units - excess { below } else { below + increment.units }
}

// Returns the first multiple on the way from the price back to `start`, or `start` if there's none.
// That only shortens a move, so it breaks no limit that the move kept.
pub fn round_back(price: Price, increment: Increment, start: Price) -> Price {
  claim is_between(result, start, price)
  claim is_round(result, increment) or result == start
  claim is_close(result, price, increment)
  claim every other: Price {
    if is_round(other, increment) and is_between(other, start, price) {
      is_between(result, other, price)
    }
  }

  excess = Euros.units(price.units % increment.units)
  if excess == 0 { return price }
  if price > start { return price - min(excess, price - start) }
  price + min(increment - excess, start - price)
}
