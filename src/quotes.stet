// Works out a product's price on one date, and keeps every figure on the way there:
//
//     price = original price × (fixed share + Σ share × current index / base index)
import time { Date, YearMonth }
import ./amounts { Change, Euros, Percent, Price, hundred_percent }
import ./caps { is_within_caps, total_cap, weighting_keeps_to_caps }
import ./contracts { Contract, Product, Share }
import ./coverage { has_unchanged_indexes, is_formula_price_covered }
import ./fractions { is_rounding }
import ./levels { has_levels }
import ./limits { LimitedChange }
import ./months { base_months, delivery_months }
import ./movements { Movement, measure }
import ./ordinary {
  is_formula_price_ordinary, moves_ordinarily, ordinary_change, ordinary_factor, ordinary_growth,
  ordinary_order,
}
import ./refusals { Refusal }
import ./rounding { Increment, is_close, is_round, nearest_multiple, round_back }
import ./tables { Tables }

// The factor 1, in the units of a Percent.
pub const one = hundred_percent.units

pub data Line { share: Share, movement: Movement, change: LimitedChange }

// What keeps a formula price from the nearest multiple of the contract's `round_to`.
pub type Obstacle =
  | threshold
  | cap
  | share_caps(Change)  // This is the weighted total of the shares' caps.
  | no_rise
  | no_fall
  | zero

pub data Quote {
  date: Date,
  lines: List<Line>,
  change: LimitedChange,
  to_the_cent: Price,  // The price before it's rounded to any `round_to`.
  obstacle: Obstacle?,
  unit_price: Price,
}

// Whether the price to the cent follows from the lines, with the product's limits.
pub spec fn Quote.follows_formula(self, product: Product) -> Bool {
  is_rounding(@change.measured.units, weighted_changes(@lines), one)
    and @change == product.limits.apply(@change.measured)
    and is_rounding(@to_the_cent.units, product.price.units * (one + @change.counted.units), one)
}

// Whether the price to the cent and the limits would let the rounded price be this many cents.
pub spec fn Quote.allows(self, cents: Int, product: Product) -> Bool {
  moved = cents - product.price.units
  if moved == 0 { return true }

  (if moved > 0 { @to_the_cent > product.price } else { @to_the_cent < product.price })
    and (cents > 0 or @to_the_cent == 0)
    and not (product.limits.threshold is some(threshold)
      and @change.measured.abs() <= threshold.percent)
    and is_within_caps(cents, product)
}

pub fn quote(contract: Contract, tables: Tables, product: Product, date: Date) -> Quote {
  // If an index value is missing, there's no price. Otherwise there is, unless it's enormous.
  claim if succeeds { is_formula_price_covered(contract, tables, product, date) }
  claim if is_formula_price_covered(contract, tables, product, date) {
    succeeds or fails :too_large
  }

  claim if is_formula_price_covered(contract, tables, product, date)
      and is_formula_price_ordinary(contract, tables, product, date)
      and product.price <= ordinary_order {
    succeeds and result.unit_price.units <= ordinary_factor(contract) * product.price.units
  }

  // The price follows the formula, with a line for each share.
  claim if succeeds {
    result.date == date
      and result.lines.size == product.shares.size
      and (every at, line in result.lines {
        line == line_for(
          product.shares[at],
          tables,
          base_months(contract),
          delivery_months(contract, date),
        )
      })
  }

  claim if succeeds { result.follows_formula(product) }

  // It's then rounded to the nearest multiple, unless that would break one of the rules below.
  claim if succeeds and contract.round_to is some(increment) {
    nearest = nearest_multiple(result.to_the_cent, increment)
    if result.allows(nearest, product) {
      result.obstacle is none and result.unit_price.units == nearest
    } else {
      result.obstacle is not none
        and result.unit_price == round_back(result.to_the_cent, increment, product.price)
    }
  }

  claim if succeeds {
    is_close(result.unit_price, result.to_the_cent, contract.round_to)
      and (is_round(result.unit_price, contract.round_to) or result.unit_price == product.price)
  }

  // It ends up above the original only if it's above it to the cent, and likewise below.
  claim if succeeds and result.to_the_cent <= product.price { result.unit_price <= product.price }
  claim if succeeds and result.to_the_cent >= product.price { result.unit_price >= product.price }

  // Rounding never makes a product free.
  claim if succeeds and result.to_the_cent > 0 { result.unit_price > 0 }

  // Unchanged indexes return exactly the original price.
  claim if succeeds and (every line in result.lines { line.movement.is_unchanged() }) {
    result.unit_price == product.price
  }

  claim if succeeds and has_unchanged_indexes(contract, tables, product, date) {
    result.unit_price == product.price
  }

  // The price doesn't rise unless an index did, and doesn't fall unless one did.
  claim if succeeds and (every line in result.lines { line.movement.change <= 0 }) {
    result.unit_price <= product.price
  }

  claim if succeeds and (every line in result.lines { line.movement.change >= 0 }) {
    result.unit_price >= product.price
  }

  // It stays within its caps, to the nearest cent, and doesn't move within its threshold.
  claim if succeeds { is_within_caps(result.unit_price.units, product) }
  claim if succeeds and product.limits.threshold is some(threshold) {
    result.change.measured.abs() > threshold.percent or result.unit_price == product.price
  }

  base = base_months(contract)
  current = delivery_months(contract, date)

  // These are the months that is_formula_price_covered is about.
  prove base == months.base_period(contract) and current == months.current_period(contract, date)

  // So every line has what it needs. Without this step, the search is long.
  prove if is_formula_price_covered(contract, tables, product, date) {
    every share in product.shares {
      tables.chain(share.index, share.base_year) is some(chain)
        and has_levels(chain, base)
        and has_levels(chain, current)
    }
  }

  lines = product.shares.map(share => line_for(share, tables, base, current))
  unrounded = unrounded_quote(product, date, lines)
  if contract.round_to is some(increment) {
    unrounded.rounded(increment, product)
  } else {
    unrounded
  }
}

fn unrounded_quote(product: Product, date: Date, take lines: List<Line>) -> Quote {
  proved require lines.size == product.shares.size,
    every at, line in lines {
      line.share == product.shares[at]
        and line.change == line.share.limits.apply(line.movement.change)
    }

  claim succeeds or fails :too_large
  claim if (every line in lines { line.change.counted <= ordinary_change })
      and product.price <= ordinary_order {
    succeeds and result.to_the_cent.units <= ordinary_growth * product.price.units
  }

  claim if succeeds {
    result.date == date
      and result.lines == lines
      and result.unit_price == result.to_the_cent
      and result.follows_formula(product)
      and result.allows(result.to_the_cent.units, product)
  }

  claim if succeeds and (every line in lines { line.movement.change <= 0 }) {
    result.to_the_cent <= product.price
  }

  claim if succeeds and (every line in lines { line.movement.change >= 0 }) {
    result.to_the_cent >= product.price
  }

  change = product.limits.apply(total_change(product, lines))
  to_the_cent = in_euros(adjusted(product.price, change.counted))
  prove if change.counted <= ordinary_change {
    to_the_cent.units <= ordinary_growth * product.price.units
  }

  prove is_within_caps(to_the_cent.units, product) by { weighting_keeps_to_caps(product, lines) }

  Quote { date, lines, change, to_the_cent, obstacle: none, unit_price: to_the_cent }
}

fn Quote.rounded(take self, increment: Increment, product: Product) -> Quote {
  proved require @follows_formula(product), @allows(@to_the_cent.units, product)

  claim succeeds or (fails :too_large and 2 * @to_the_cent.units > Int.max_value())
  claim if succeeds {
    result.unit_price.units <= max(2 * @to_the_cent.units, product.price.units)
  }

  claim if succeeds {
    result.follows_formula(product) and result.allows(result.unit_price.units, product)
  }

  nearest = nearest_multiple(@to_the_cent, increment)
  obstacle = @obstacle_to(nearest, product)
  unit_price = if obstacle is none {
    in_euros(nearest)
  } else {
    round_back(@to_the_cent, increment, product.price)
  }

  Quote { ..self, obstacle, unit_price }
}

fn Quote.obstacle_to(self, cents: i128, product: Product) -> Obstacle? {
  proved require cents >= 0, @change == product.limits.apply(@change.measured)

  claim (result is none) == @allows(cents, product)

  if cents == product.price.units { return none }

  limits = product.limits
  if limits.threshold is not none and @change.after_threshold == 0 { return :threshold }
  if cents > product.price.units {
    if @to_the_cent <= product.price { return :no_rise }
    if limits.max_rise is some(rise) and cents > adjusted(product.price, rise) { return :cap }
    if total_cap(product, :up) is some(total) and cents > adjusted(product.price, total) {
      return :share_caps(total)
    }
  } else {
    if @to_the_cent >= product.price { return :no_fall }
    if limits.max_fall is some(fall) and cents < adjusted(product.price, -fall) { return :cap }
    if total_cap(product, :down) is some(total) and cents < adjusted(product.price, total) {
      return :share_caps(total)
    }

    if cents == 0 and @to_the_cent > 0 { return :zero }
  }

  none
}

fn line_for(share: Share, tables: Tables, base: [YearMonth], current: [YearMonth]) -> Line {
  claim if tables.chain(share.index, share.base_year) is some(chain)
      and has_levels(chain, base)
      and has_levels(chain, current) {
    if moves_ordinarily(chain, base, current) {
      succeeds and result.change.counted <= ordinary_change
    } else {
      succeeds or fails :too_large
    }
  } else {
    fails
  }

  claim if succeeds {
    result.share == share
      and tables.chain(share.index, share.base_year) is some(chain)
      and result.movement == measure(chain, base, current)
      and result.change == share.limits.apply(result.movement.change)
  }

  chain = tables.chain(share.index, share.base_year)
    else fail Refusal.unknown_series(share.index, share.base_year)
  movement = measure(chain, base, current)
  change = share.limits.apply(movement.change)
  Line { share, movement, change }
}

// What a change multiplies by, in millionths.
pub fn factor(change: Change) -> i128 { i128(one) + change.units }

// The share times its factor, exactly. It's a percentage with ten decimal places.
pub fn Line.weighted(self) -> i128 { factor(@change.counted) * @share.percent.units }

// The same for the whole price, including its fixed share.
pub fn weighted_total(product: Product, lines: [Line]) -> i128 {
  factor(0) * product.fixed_percent.units + lines.sum(line => line.weighted())
}

pub spec fn weighted_changes(lines: [Line]) -> Int {
  lines.sum(line => line.share.percent.units * line.change.counted.units)
}

pub fn total_change(product: Product, lines: [Line]) -> Change {
  proved require lines.size == product.shares.size,
    every at, line in lines { line.share == product.shares[at] }

  claim never panics

  // The fixed share drops out of this only because the shares total 100%.
  claim is_rounding(result.units, weighted_changes(lines), one)
  claim if (every line in lines { line.change.counted <= 0 }) { result <= 0 }
  claim if (every line in lines { line.change.counted >= 0 }) { result >= 0 }
  claim if (every line in lines { line.change.counted <= ordinary_change }) {
    result <= ordinary_change
  }

  proof weighting_keeps_a_bound(product, lines, ordinary_change.units)

  // This is a weighted mean of changes that each fit in a Percent, so it fits too.
  proof weighting_keeps_a_bound(product, lines, Int.max_value())
  prove every line in lines { line.weighted() >= 0 }
  prove one * product.fixed_percent.units + lines.sum(line => line.weighted())
    == one * one + weighted_changes(lines)
  Percent.units(Int(round_millionths(weighted_total(product, lines)) - one))
}

// The result is in cents, since it may be too large for Euros.
fn adjusted(price: Price, change: Change) -> i128 {
  claim is_rounding(result, price.units * (one + change.units), one)

  round_millionths(factor(change) * price.units)
}

fn in_euros(cents: i128) -> Euros { Euros.units(Int.of(cents) else fail Refusal.too_large) }

pub fn round_millionths(millionths: i128) -> i128 {
  require millionths >= 0

  (millionths + one / 2) / one
}

proof fn weighting_keeps_a_bound(product: Product, lines: [Line], bound: Int) {
  require bound >= 0, lines.size == product.shares.size
  require every at, line in lines { line.share == product.shares[at] }

  claim if (every line in lines { line.change.counted.units <= bound }) {
    weighted_changes(lines) <= bound * one
  } by {
    sum_le(
      lines,
      line => line.share.percent.units * line.change.counted.units,
      line => bound * line.share.percent.units,
    )
  }
}
