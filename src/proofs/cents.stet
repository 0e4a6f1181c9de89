// A `round_to` of 0.01 gives the same prices as none. Nothing here runs.
part of prices

import ../histories { Review }

pub proof fn rounding_to_a_cent_changes_no_price(
  contract: Contract,
  tables: Tables,
  product: Product,
  date: Date,
) {
  require contract.round_to is none

  spec in_cents = Contract { ..contract, round_to: 0.01 }

  claim if price_in_force(contract, tables, product, date) returns plain {
    if price_in_force(in_cents, tables, product, date) returns rounded {
      rounded.unit_price == plain.unit_price
    }
  }

  if history_until(contract, tables, product, date) returns some(plain) {
    if history_until(in_cents, tables, product, date) returns some(rounded) {
      steps_agree(
        contract, tables, product, plain.schedule, plain.reviews, rounded.reviews,
        plain.reviews.size,
      )
    }
  }

  formula_prices_agree(contract, tables, product, date)
}

proof fn steps_agree(
  contract: Contract,
  tables: Tables,
  product: Product,
  schedule: Schedule,
  plain: [Review],
  rounded: [Review],
  count: Int,
) {
  require contract.round_to is none, 0 <= count <= plain.size, count <= rounded.size
  require are_reviews(plain, schedule, contract, tables, product)
  require are_reviews(rounded, schedule, Contract { ..contract, round_to: 0.01 }, tables, product)
  decreases count
  claim if count > 0 { rounded[count - 1].step.after == plain[count - 1].step.after }

  if count > 0 {
    steps_agree(contract, tables, product, schedule, plain, rounded, count - 1)
    formula_prices_agree(contract, tables, product, schedule.day(count - 1))
  }
}

proof fn formula_prices_agree(contract: Contract, tables: Tables, product: Product, date: Date) {
  require contract.round_to is none

  claim if quote(contract, tables, product, date) returns plain {
    if quote(Contract { ..contract, round_to: 0.01 }, tables, product, date) returns rounded {
      rounded.unit_price == plain.unit_price
    }
  }
}
