// The price that's in force on a date. It's that day's formula price, unless the contract has
// reviews.
import time { Date, YearMonth }
import ./amounts { Price }
import ./contracts { Contract, Product }
import ./histories { History, history_until }
import ./quotes { Quote, quote }
import ./refusals { Refusal }
import ./tables { Tables }

// Where a price comes from.
pub type Basis =
  | formula(Quote)     // The contract has no reviews.
  | original           // The first review is still to come.
  | review(YearMonth)  // This is the latest review.

pub data PriceInForce { date: Date, basis: Basis, unit_price: Price }

pub fn price_in_force(
  contract: Contract,
  tables: Tables,
  product: Product,
  date: Date,
) -> PriceInForce {
  price_from(history_until(contract, tables, product, date), contract, tables, product, date)
}

// The history may go on past the date, so that a late delivery's two dates can share one.
pub fn price_from(
  history: History?,
  contract: Contract,
  tables: Tables,
  product: Product,
  date: Date,
) -> PriceInForce {
  past = history else {
    formula = quote(contract, tables, product, date)
    return PriceInForce { date, unit_price: formula.unit_price, basis: :formula(formula) }
  }

  if date.year_month() < contract.base_month {
    fail Refusal.before_contract(date, contract.base_month)
  }

  latest = past.reviews[..past.schedule.count_by(date)].last()
    else return PriceInForce { date, basis: :original, unit_price: product.price }
  PriceInForce { date, basis: :review(latest.month), unit_price: latest.step.after }
}
