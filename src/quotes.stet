// A product's formula price on one date, with every figure on the way there.
part proofs/bounded

import time { Date }
import ./amounts { Price }
import ./caps { is_within_caps }
import ./contracts { Contract, Product }
import ./coverage { has_unchanged_indexes, is_formula_price_covered }
import ./formulas { Line, Unrounded, are_lines, lines_for, unrounded_price }
import ./limits { LimitedChange }
import ./obstacles { Obstacle, may_round_to, rounded_price }
import ./ordinary { is_formula_price_ordinary, ordinary_factor, ordinary_order }
import ./rounding { is_close, is_round, nearest_multiple, round_back }
import ./tables { Tables }

pub data Quote {
  date: Date,
  lines: List<Line>,
  change: LimitedChange,
  to_the_cent: Price,  // The price before it's rounded to any `round_to`.
  obstacle: Obstacle?,
  unit_price: Price,
}

spec fn Quote.unrounded(self) -> Unrounded {
  Unrounded { change: @change, to_the_cent: @to_the_cent }
}

// Whether the price to the cent follows from the lines, with the product's limits.
pub spec fn Quote.follows_formula(self, product: Product) -> Bool {
  @unrounded().follows_formula(@lines, product)
}

// Whether the price to the cent and the limits would let the rounded price be this many cents.
pub spec fn Quote.allows(self, cents: Int, product: Product) -> Bool {
  may_round_to(cents, @unrounded(), product)
}

pub fn quote(contract: Contract, tables: Tables, product: Product, date: Date) -> Quote {
  // If an index value is missing, there's no price. Otherwise there is, unless it's enormous.
  claim if succeeds { is_formula_price_covered(contract, tables, product, date) }
  claim if is_formula_price_covered(contract, tables, product, date) {
    succeeds or fails :too_large
  }

  claim if is_formula_price_covered(contract, tables, product, date)
      and is_formula_price_ordinary(contract, tables, product, date)
      and product.price <= ordinary_order {
    succeeds and result.unit_price.units <= ordinary_factor(contract) * product.price.units
  }

  // The price follows the formula, with a line for each share.
  claim if succeeds {
    result.date == date and are_lines(result.lines, contract, tables, product, date)
  }

  claim if succeeds { result.follows_formula(product) }

  // It's then rounded to the nearest multiple, unless there's an obstacle to that.
  claim if succeeds and contract.round_to is some(increment) {
    nearest = nearest_multiple(result.to_the_cent, increment)
    if result.allows(nearest, product) {
      result.obstacle is none and result.unit_price.units == nearest
    } else {
      result.obstacle is not none
        and result.unit_price == round_back(result.to_the_cent, increment, product.price)
    }
  }

  claim if succeeds {
    is_close(result.unit_price, result.to_the_cent, contract.round_to)
      and (is_round(result.unit_price, contract.round_to) or result.unit_price == product.price)
  }

  // It keeps to its caps, and unchanged indexes return exactly the original price. What else it
  // never does is in proofs/bounded.stet.
  claim if succeeds { is_within_caps(result.unit_price.units, product) }
  claim if succeeds and has_unchanged_indexes(contract, tables, product, date) {
    result.unit_price == product.price
  }

  lines = lines_for(contract, tables, product, date)
  unrounded = unrounded_price(product, lines)
  (unit_price, obstacle) = rounded_price(unrounded, contract.round_to, product)
  Quote {
    date,
    lines,
    change: unrounded.change,
    to_the_cent: unrounded.to_the_cent,
    obstacle,
    unit_price,
  }
}
