// Works out a product's price to the cent:
//
//     price = original price × (fixed share + Σ share × current index / base index)
import time { Date, YearMonth }
import ./amounts { Change, Euros, Percent, Price, hundred_percent }
import ./caps { is_within_caps, weighting_keeps_to_caps }
import ./contracts { Contract, Product, Share }
import ./coverage { is_formula_price_covered }
import ./fractions { is_rounding }
import ./levels { has_levels }
import ./limits { LimitedChange }
import ./months { base_months, delivery_months }
import ./movements { Movement, measure }
import ./ordinary {
  is_formula_price_ordinary, moves_ordinarily, ordinary_change, ordinary_growth, ordinary_order,
}
import ./refusals { Refusal }
import ./tables { Tables }

// The factor 1, in the units of a Percent.
pub const one = hundred_percent.units

pub data Line { share: Share, movement: Movement, change: LimitedChange }

// The weighted total's change, and the price that it gives before any `round_to`.
pub data Unrounded { change: LimitedChange, to_the_cent: Price }

// Whether there's a line for each share, in the months that the date selects.
pub spec fn are_lines(
  lines: [Line],
  contract: Contract,
  tables: Tables,
  product: Product,
  date: Date,
) -> Bool {
  lines.size == product.shares.size and every at, line in lines {
    line == line_for(
      product.shares[at],
      tables,
      base_months(contract),
      delivery_months(contract, date),
    )
  }
}

// Whether the price follows from the lines, with the product's limits.
pub spec fn Unrounded.follows_formula(self, lines: [Line], product: Product) -> Bool {
  is_rounding(@change.measured.units, weighted_changes(lines), one)
    and @change == product.limits.apply(@change.measured)
    and is_rounding(@to_the_cent.units, product.price.units * (one + @change.counted.units), one)
}

pub fn lines_for(contract: Contract, tables: Tables, product: Product, date: Date) -> List<Line> {
  claim if succeeds { is_formula_price_covered(contract, tables, product, date) }
  claim if is_formula_price_covered(contract, tables, product, date) {
    succeeds or fails :too_large
  }

  claim if is_formula_price_covered(contract, tables, product, date)
      and is_formula_price_ordinary(contract, tables, product, date) {
    succeeds and every line in result { line.change.counted <= ordinary_change }
  }

  claim if succeeds { are_lines(result, contract, tables, product, date) }

  base = base_months(contract)
  current = delivery_months(contract, date)

  // These are the months that is_formula_price_covered is about.
  prove base == months.base_period(contract) and current == months.current_period(contract, date)

  // So every line has what it needs. Without this step, the search is long.
  prove if is_formula_price_covered(contract, tables, product, date) {
    every share in product.shares {
      tables.chain(share.index, share.base_year) is some(chain)
        and has_levels(chain, base)
        and has_levels(chain, current)
    }
  }

  product.shares.map(share => line_for(share, tables, base, current))
}

fn line_for(share: Share, tables: Tables, base: [YearMonth], current: [YearMonth]) -> Line {
  claim if tables.chain(share.index, share.base_year) is some(chain)
      and has_levels(chain, base)
      and has_levels(chain, current) {
    if moves_ordinarily(chain, base, current) {
      succeeds and result.change.counted <= ordinary_change
    } else {
      succeeds or fails :too_large
    }
  } else {
    fails
  }

  claim if succeeds {
    result.share == share
      and tables.chain(share.index, share.base_year) is some(chain)
      and result.movement == measure(chain, base, current)
      and result.change == share.limits.apply(result.movement.change)
  }

  chain = tables.chain(share.index, share.base_year)
    else fail Refusal.unknown_series(share.index, share.base_year)
  movement = measure(chain, base, current)
  change = share.limits.apply(movement.change)
  Line { share, movement, change }
}

pub fn unrounded_price(product: Product, lines: [Line]) -> Unrounded {
  proved require lines.size == product.shares.size,
    every at, line in lines {
      line.share == product.shares[at]
        and line.change == line.share.limits.apply(line.movement.change)
    }

  claim succeeds or fails :too_large
  claim if (every line in lines { line.change.counted <= ordinary_change })
      and product.price <= ordinary_order {
    succeeds and result.to_the_cent.units <= ordinary_growth * product.price.units
  }

  claim if succeeds {
    result.follows_formula(lines, product) and is_within_caps(result.to_the_cent.units, product)
  }

  claim if succeeds and (every line in lines { line.movement.change <= 0 }) {
    result.to_the_cent <= product.price
  }

  claim if succeeds and (every line in lines { line.movement.change >= 0 }) {
    result.to_the_cent >= product.price
  }

  change = product.limits.apply(total_change(product, lines))
  to_the_cent = in_euros(adjusted(product.price, change.counted))
  prove is_within_caps(to_the_cent.units, product) by { weighting_keeps_to_caps(product, lines) }
  Unrounded { change, to_the_cent }
}

// What a change multiplies by, in millionths.
pub fn factor(change: Change) -> i128 { i128(one) + change.units }

// The share times its factor, exactly. It's a percentage with ten decimal places.
pub fn Line.weighted(self) -> i128 { factor(@change.counted) * @share.percent.units }

// The same for the whole price, including its fixed share.
pub fn weighted_total(product: Product, lines: [Line]) -> i128 {
  factor(0) * product.fixed_percent.units + lines.sum(line => line.weighted())
}

pub spec fn weighted_changes(lines: [Line]) -> Int {
  lines.sum(line => line.share.percent.units * line.change.counted.units)
}

pub fn total_change(product: Product, lines: [Line]) -> Change {
  proved require lines.size == product.shares.size,
    every at, line in lines { line.share == product.shares[at] }

  claim never panics

  // The fixed share drops out of this only because the shares total 100%.
  claim is_rounding(result.units, weighted_changes(lines), one)
  claim if (every line in lines { line.change.counted <= 0 }) { result <= 0 }
  claim if (every line in lines { line.change.counted >= 0 }) { result >= 0 }
  claim if (every line in lines { line.change.counted <= ordinary_change }) {
    result <= ordinary_change
  }

  proof weighting_keeps_a_bound(product, lines, ordinary_change.units)

  // This is a weighted mean of changes that each fit in a Percent, so it fits too.
  proof weighting_keeps_a_bound(product, lines, Int.max_value())
  prove every line in lines { line.weighted() >= 0 }
  prove one * product.fixed_percent.units + lines.sum(line => line.weighted())
    == one * one + weighted_changes(lines)
  Percent.units(Int(round_millionths(weighted_total(product, lines)) - one))
}

// The result is in cents, since it may be too large for Euros.
pub fn adjusted(price: Price, change: Change) -> i128 {
  claim is_rounding(result, price.units * (one + change.units), one)

  round_millionths(factor(change) * price.units)
}

pub fn in_euros(cents: i128) -> Euros { Euros.units(Int.of(cents) else fail Refusal.too_large) }

pub fn round_millionths(millionths: i128) -> i128 {
  require millionths >= 0

  (millionths + one / 2) / one
}

proof fn weighting_keeps_a_bound(product: Product, lines: [Line], bound: Int) {
  require bound >= 0, lines.size == product.shares.size
  require every at, line in lines { line.share == product.shares[at] }

  claim if (every line in lines { line.change.counted.units <= bound }) {
    weighted_changes(lines) <= bound * one
  } by {
    sum_le(
      lines,
      line => line.share.percent.units * line.change.counted.units,
      line => bound * line.share.percent.units,
    )
  }
}
