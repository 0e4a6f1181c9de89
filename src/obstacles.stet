// Rounds a formula price to the contract's `round_to`, as far as the other rules let it.
import ./amounts { Change, Price }
import ./caps { is_within_caps, total_cap }
import ./contracts { Product }
import ./formulas { Unrounded, adjusted, in_euros }
import ./rounding { Increment, nearest_multiple, round_back }

// What keeps a formula price from the nearest multiple of the contract's `round_to`.
pub type Obstacle =
  | threshold
  | cap
  | share_caps(Change)  // This is the weighted total of the shares' caps.
  | no_rise
  | no_fall
  | zero

// Whether the price to the cent and the limits would let the rounded price be this many cents.
pub spec fn may_round_to(cents: Int, unrounded: Unrounded, product: Product) -> Bool {
  moved = cents - product.price.units
  if moved == 0 { return true }

  to_the_cent = unrounded.to_the_cent
  (if moved > 0 { to_the_cent > product.price } else { to_the_cent < product.price })
    and (cents > 0 or to_the_cent == 0)
    and not (product.limits.threshold is some(threshold)
      and unrounded.change.measured.abs() <= threshold.percent)
    and is_within_caps(cents, product)
}

// Returns the unit price, and what kept it from the nearest multiple.
pub fn rounded_price(
  unrounded: Unrounded,
  round_to: Increment?,
  product: Product,
) -> (Price, Obstacle?) {
  proved require unrounded.change == product.limits.apply(unrounded.change.measured),
    may_round_to(unrounded.to_the_cent.units, unrounded, product)

  claim succeeds or (fails :too_large and 2 * unrounded.to_the_cent.units > Int.max_value())
  claim if succeeds {
    result.0.units <= max(2 * unrounded.to_the_cent.units, product.price.units)
  }

  claim if succeeds { may_round_to(result.0.units, unrounded, product) }

  increment = round_to else return (unrounded.to_the_cent, none)
  nearest = nearest_multiple(unrounded.to_the_cent, increment)
  obstacle = obstacle_to(nearest, unrounded, product) else return (in_euros(nearest), none)
  (round_back(unrounded.to_the_cent, increment, product.price), obstacle)
}

fn obstacle_to(cents: i128, unrounded: Unrounded, product: Product) -> Obstacle? {
  proved require cents >= 0, unrounded.change == product.limits.apply(unrounded.change.measured)

  claim (result is none) == may_round_to(cents, unrounded, product)

  if cents == product.price.units { return none }

  limits = product.limits
  if limits.threshold is not none and unrounded.change.after_threshold == 0 { return :threshold }
  if cents > product.price.units {
    if unrounded.to_the_cent <= product.price { return :no_rise }
    if limits.max_rise is some(rise) and cents > adjusted(product.price, rise) { return :cap }
    if total_cap(product, :up) is some(total) and cents > adjusted(product.price, total) {
      return :share_caps(total)
    }
  } else {
    if unrounded.to_the_cent >= product.price { return :no_fall }
    if limits.max_fall is some(fall) and cents < adjusted(product.price, -fall) { return :cap }
    if total_cap(product, :down) is some(total) and cents < adjusted(product.price, total) {
      return :share_caps(total)
    }

    if cents == 0 and unrounded.to_the_cent > 0 { return :zero }
  }

  none
}
