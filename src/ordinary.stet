// Bounds far beyond any real index or order, for claims. Nothing here runs.
//
// Figures within them are called ordinary, and are never refused as too large.
import time { Date, YearMonth }
import ./amounts { Change, Euros, hundred_percent }
import ./contracts { Contract, Product }
import ./coverage { formula_days }
import ./levels { growth }
import ./months { base_period, current_period }
import ./tables { Points, Series, Tables }

// The largest published value.
const ordinary_points: Points = 1_000_000_000_000

// How many times its base value an index can be, and the same as a change.
pub const ordinary_growth = 1000
pub const ordinary_change: Change = hundred_percent * (ordinary_growth - 1)

// The most that an order is worth at its original price.
pub const ordinary_order: Euros = 1_000_000_000_000

// How many times its original a price can be. Rounding a half up may double it.
pub spec fn ordinary_factor(contract: Contract) -> Int {
  if contract.round_to is none { ordinary_growth } else { 2 * ordinary_growth }
}

pub spec fn has_ordinary_values(series: Series) -> Bool {
  every _, value in series.values { value <= ordinary_points }
}

pub spec fn moves_ordinarily(chain: [Series], base: [YearMonth], current: [YearMonth]) -> Bool {
  growth(chain, base, current).is_at_most(ordinary_growth)
    and every series in chain { has_ordinary_values(series) }
}

// Whether the indexes that the date's formula price rests on are ordinary.
pub spec fn is_formula_price_ordinary(
  contract: Contract,
  tables: Tables,
  product: Product,
  date: Date,
) -> Bool {
  every share in product.shares {
    if tables.chain(share.index, share.base_year) is some(chain) {
      moves_ordinarily(chain, base_period(contract), current_period(contract, date))
    }
  }
}

// The same for all the formula prices that go into the price in force.
pub spec fn is_price_in_force_ordinary(
  contract: Contract,
  tables: Tables,
  product: Product,
  date: Date,
) -> Bool {
  every day in formula_days(contract, date) {
    is_formula_price_ordinary(contract, tables, product, day)
  }
}
