// What the tables hold for a product on some date, for claims. Nothing here runs.
import time { Date }
import ./contracts { Contract, Product }
import ./levels { has_levels, is_unchanged }
import ./months { base_period, current_period, has_periods }
import ./tables { Tables }

// The days whose formula prices go into the price that's in force on a date.
pub spec fn formula_days(contract: Contract, date: Date) -> [Date] {
  schedule = contract.reviews else return [date]
  range_list(0, schedule.count_by(date)).map(number => schedule.day(number))
}

// The day as of which that price takes the indexes. Until the first review, it's in the base month.
pub spec fn as_of(contract: Contract, date: Date) -> Date {
  formula_days(contract, date).last() else contract.base_month.first_day()
}

// Whether the date is under the contract, and the tables have all that the price in force rests on.
pub spec fn is_price_in_force_covered(
  contract: Contract,
  tables: Tables,
  product: Product,
  date: Date,
) -> Bool {
  contract.base_month <= date.year_month() and every day in formula_days(contract, date) {
    is_formula_price_covered(contract, tables, product, day)
  }
}

// Whether the date is under the contract, and the tables have all that its formula price rests on.
pub spec fn is_formula_price_covered(
  contract: Contract,
  tables: Tables,
  product: Product,
  date: Date,
) -> Bool {
  has_periods(contract, date) and every share in product.shares {
    tables.chain(share.index, share.base_year) is some(chain)
      and has_levels(chain, base_period(contract))
      and has_levels(chain, current_period(contract, date))
  }
}

pub spec fn has_unchanged_indexes(
  contract: Contract,
  tables: Tables,
  product: Product,
  date: Date,
) -> Bool {
  every share in product.shares {
    if tables.chain(share.index, share.base_year) is some(chain) {
      is_unchanged(chain, base_period(contract), current_period(contract, date))
    }
  }
}
