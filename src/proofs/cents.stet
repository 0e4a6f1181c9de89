// A `round_to` of 0.01 gives the same prices as none. Nothing here runs.
part of prices

pub proof fn rounding_to_a_cent_changes_no_price(
  contract: Contract,
  tables: Tables,
  product: Product,
  date: Date,
) {
  require contract.round_to is none

  spec in_cents = Contract { ..contract, round_to: 0.01 }

  claim if price_in_force(contract, tables, product, date) returns plain {
    if price_in_force(in_cents, tables, product, date) returns rounded {
      rounded.unit_price == plain.unit_price
    }
  }

  if history_until(contract, tables, product, date) returns some(plain) {
    if history_until(in_cents, tables, product, date) returns some(rounded) {
      // Each review has the same formula price, so it takes the same step.
      prove every number, review in plain.reviews {
        rounded.reviews[number].formula.unit_price == review.formula.unit_price
      } by {
        formula_prices_agree(contract, tables, product, plain.schedule.day(number))
      }

      steps_agree(contract, in_cents, tables, tables, product, plain, rounded, plain.reviews.size)
    }
  }

  formula_prices_agree(contract, tables, product, date)
}

proof fn formula_prices_agree(contract: Contract, tables: Tables, product: Product, date: Date) {
  require contract.round_to is none

  claim if quote(contract, tables, product, date) returns plain {
    if quote(Contract { ..contract, round_to: 0.01 }, tables, product, date) returns rounded {
      rounded.unit_price == plain.unit_price
    }
  }
}
