// How far a product's price may move from the original. It has its own caps, and one more in each
// direction in which all of its shares are capped.
import ./amounts { Change, Percent }
import ./contracts { Product, Share }
import ./formulas { Line, factor, one, round_millionths, total_change }
import ./limits { Limits }

pub type Direction = up | down

// Whether a price of this many cents keeps to the product's own caps and to its shares'.
pub spec fn is_within_caps(cents: Int, product: Product) -> Bool {
  is_within_caps_going(:up, cents, product) and is_within_caps_going(:down, cents, product)
}

spec fn is_within_caps_going(direction: Direction, cents: Int, product: Product) -> Bool {
  is_within(cap_in(product.limits, direction), direction, cents, product.price.units)
    and is_within(total_of_caps(product.shares, direction), direction, cents, product.price.units)
}

// A price may go as far as the cap does when that's rounded to the cent. A half goes up, so a rise
// may pass its cap by exactly half a cent, and a fall has to stop short of that.
spec fn is_within(cap: Int?, direction: Direction, cents: Int, original: Int) -> Bool {
  change = cap else return true
  above_cap = cents * one - original * (one + change)
  if direction is :up { above_cap <= one / 2 } else { above_cap > -one / 2 }
}

// In these terms a cap is a change in the units of a Percent, so it's negative for a fall.
spec fn cap_in(limits: Limits, direction: Direction) -> Int? {
  if direction is :up { (try limits.max_rise).units } else { -(try limits.max_fall).units }
}

// It's rounded as any change is, with a half going up.
pub spec fn total_of_caps(shares: [Share], direction: Direction) -> Int? {
  opaque

  claim if result is some(total) {
    if direction is :up { total >= 0 } else { total <= 0 }
  }

  if shares.any(share => share.percent > 0 and cap_in(share.limits, direction) is none) {
    return none
  }

  (weighted_caps(shares, direction) + one / 2).floor_div(one)
}

spec fn weighted_caps(shares: [Share], direction: Direction) -> Int {
  shares.sum(share => weighted_cap(share, direction))
}

spec fn weighted_cap(share: Share, direction: Direction) -> Int {
  share.percent.units * (cap_in(share.limits, direction) else 0)
}

// The weighted total with every share at its cap. It's none if a share above 0% has no such cap.
pub fn total_cap(product: Product, direction: Direction) -> Change? {
  claim never panics
  claim result?.units == total_of_caps(product.shares, direction)

  shares = product.shares
  if shares.any(share => share.percent > 0 and cap_of(share, direction) is none) { return none }

  var total = factor(0) * product.fixed_percent.units
  for at, share in shares {
    spec done = shares[..at]
    spec weight = product.fixed_percent.units + done.sum(each => each.percent.units)

    invariant 0 <= total <= (one + Int.max_value()) * weight
    invariant total == one * weight + weighted_caps(done, direction)

    total += factor(cap_of(share, direction) else 0) * share.percent.units
  }

  Percent.units(Int(round_millionths(total) - one))
}

fn cap_of(share: Share, direction: Direction) -> Change? {
  match direction {
    :up => try share.limits.max_rise
    :down => -(try share.limits.max_fall)
  }
}

pub proof fn weighting_keeps_to_caps(product: Product, lines: [Line]) {
  require lines.size == product.shares.size
  require every at, line in lines { line.share == product.shares[at] }
  require every line in lines { line.share.limits.allows(line.change.counted) }

  spec total = total_change(product, lines).units

  claim if total_of_caps(product.shares, :up) is some(cap) { total <= cap } by {
    // Each share's part of the total is at most its cap's part.
    sum_le(
      lines,
      line => line.share.percent.units * line.change.counted.units,
      line => weighted_cap(line.share, :up),
    )
  }

  claim if total_of_caps(product.shares, :down) is some(cap) { total >= cap } by {
    // And it's at least that part, for a cap on its fall.
    sum_le(
      lines,
      line => weighted_cap(line.share, :down),
      line => line.share.percent.units * line.change.counted.units,
    )
  }
}
