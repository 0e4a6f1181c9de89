// What the tables hold for a product on some date, for claims. Nothing here runs.
import time { Date }
import ./amounts { Euros }
import ./contracts { Contract, Product }
import ./levels { has_levels, is_unchanged, moves_ordinarily }
import ./months { base_period, current_period, has_periods }
import ./tables { Tables }

// Whether the date is under the contract, and every index value that its price rests on is there.
pub spec fn is_complete(contract: Contract, tables: Tables, product: Product, date: Date) -> Bool {
  has_periods(contract, date) and every share in product.shares {
    tables.chain(share.index, share.base_year) is some(chain)
      and has_levels(chain, base_period(contract))
      and has_levels(chain, current_period(contract, date))
  }
}

pub spec fn has_unchanged_indexes(
  contract: Contract,
  tables: Tables,
  product: Product,
  date: Date,
) -> Bool {
  every share in product.shares {
    if tables.chain(share.index, share.base_year) is some(chain) {
      is_unchanged(chain, base_period(contract), current_period(contract, date))
    }
  }
}

// No real order comes near this, at its original price.
pub const ordinary_order: Euros = 1_000_000_000_000

pub spec fn has_ordinary_indexes(
  contract: Contract,
  tables: Tables,
  product: Product,
  date: Date,
) -> Bool {
  every share in product.shares {
    if tables.chain(share.index, share.base_year) is some(chain) {
      moves_ordinarily(chain, base_period(contract), current_period(contract, date))
    }
  }
}
