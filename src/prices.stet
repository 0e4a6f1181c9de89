// The price that's in force on a date. It's that day's formula price, unless the contract has
// reviews.
part proofs/agreeing, proofs/cents, proofs/standing, proofs/unweighted

import time { Date, YearMonth }
import ./amounts { Price }
import ./caps { is_within_caps }
import ./contracts { Contract, Product }
import ./coverage {
  as_of, formula_days, has_unchanged_indexes, is_formula_price_covered, is_price_in_force_covered,
}
import ./histories { History, are_reviews, history_until }
import ./ordinary { is_price_in_force_ordinary, ordinary_factor, ordinary_order }
import ./quotes { Quote, quote }
import ./refusals { Refusal }
import ./rounding { is_round }
import ./steps { is_on_formulas_side }
import ./tables { Tables }

// Where a price comes from.
pub type Basis =
  | formula(Quote)     // The contract has no reviews.
  | original           // The first review is still to come.
  | review(YearMonth)  // This is the latest review.

pub data PriceInForce { date: Date, basis: Basis, unit_price: Price }

pub fn price_in_force(
  contract: Contract,
  tables: Tables,
  product: Product,
  date: Date,
) -> PriceInForce {
  claim if succeeds { result.date == date }

  // Without reviews, it's the day's formula price.
  claim if contract.reviews is none {
    if quote(contract, tables, product, date) returns formula {
      succeeds and result.basis == :formula(formula) and result.unit_price == formula.unit_price
    }
  }

  // If an index value is missing, there's no price. Otherwise there is, unless it's enormous.
  claim if succeeds { is_price_in_force_covered(contract, tables, product, date) }
  claim if is_price_in_force_covered(contract, tables, product, date) {
    succeeds or fails :too_large
  }

  claim if is_price_in_force_covered(contract, tables, product, date)
      and is_price_in_force_ordinary(contract, tables, product, date)
      and product.price <= ordinary_order {
    succeeds and result.unit_price.units <= ordinary_factor(contract) * product.price.units
  }

  // Until the first review it's the original price, whatever the tables hold.
  claim if contract.reviews is some(schedule)
      and contract.base_month <= date.year_month() < schedule.first_month {
    succeeds and result.basis is :original and result.unit_price == product.price
  }

  // After that, it names the latest review.
  claim if succeeds
      and contract.reviews is some(schedule)
      and schedule.first_month <= date.year_month() {
    result.basis is :review(month) and month == schedule.month(schedule.count_by(date) - 1)
  }

  // The rules for formula prices hold too, taking the indexes as of the latest review.
  claim if succeeds { is_within_caps(result.unit_price.units, product) }
  claim if succeeds {
    is_round(result.unit_price, contract.round_to) or result.unit_price == product.price
  }

  claim if succeeds and has_unchanged_indexes(contract, tables, product, as_of(contract, date)) {
    result.unit_price == product.price
  }

  claim if succeeds and result.basis is not :original {
    quote(contract, tables, product, as_of(contract, date)) returns formula
      and is_on_formulas_side(result.unit_price, formula.unit_price, product.price)
  }

  price_from(history_until(contract, tables, product, date), contract, tables, product, date)
}

// The history may go on past the date, so that a late delivery's two dates can share one.
pub fn price_from(
  history: History?,
  contract: Contract,
  tables: Tables,
  product: Product,
  date: Date,
) -> PriceInForce {
  proved require if history is some(past) {
    contract.reviews == past.schedule
      and are_reviews(past.reviews, past.schedule, contract, tables, product)
      and past.schedule.count_by(date) <= past.reviews.size
  } else {
    contract.reviews is none
  }

  claim if succeeds { is_price_in_force_covered(contract, tables, product, date) }
  claim if succeeds and has_unchanged_indexes(contract, tables, product, as_of(contract, date)) {
    result.unit_price == product.price
  }

  past = history else {
    formula = quote(contract, tables, product, date)
    return PriceInForce { date, unit_price: formula.unit_price, basis: :formula(formula) }
  }

  if date.year_month() < contract.base_month {
    fail Refusal.before_contract(date, contract.base_month)
  }

  prove every number, day in formula_days(contract, date) {
    past.reviews[number].formula == quote(contract, tables, product, day)
      and is_formula_price_covered(contract, tables, product, day)
  }

  latest = past.reviews[..past.schedule.count_by(date)].last()
    else return PriceInForce { date, basis: :original, unit_price: product.price }
  prove latest.formula == quote(contract, tables, product, as_of(contract, date))
  PriceInForce { date, basis: :review(latest.month), unit_price: latest.step.after }
}
