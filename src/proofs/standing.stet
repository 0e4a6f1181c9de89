// A price stands between reviews, and takes one step at each. Nothing here runs.
part of prices

import ../rounding { is_between }
import ../schedules { Schedule }
import ../steps { ReviewLimits }

// Whether a review takes effect after the first date, and by the second. They're in the same month,
// or in two in a row.
spec fn is_reviewed(schedule: Schedule, then: Date, now: Date) -> Bool {
  since_first = schedule.first_month.months_until(now.year_month())
  then.year_month() != now.year_month()
    and since_first >= 0
    and since_first % schedule.every_months == 0
}

pub proof fn a_price_changes_only_at_a_review(
  contract: Contract,
  tables: Tables,
  product: Product,
  schedule: Schedule,
  then: Date,
  now: Date,
) {
  require contract.reviews == schedule, 0 <= then.year_month().months_until(now.year_month()) <= 1
  require not is_reviewed(schedule, then, now)

  claim if price_in_force(contract, tables, product, then) returns before {
    price_in_force(contract, tables, product, now) == PriceInForce { ..before, date: now }
  }

  reviews_are_counted(schedule, then, now)
}

pub proof fn a_review_takes_one_step(
  contract: Contract,
  tables: Tables,
  product: Product,
  schedule: Schedule,
  then: Date,
  now: Date,
) {
  require contract.reviews == schedule, 0 <= then.year_month().months_until(now.year_month()) <= 1
  require is_reviewed(schedule, then, now)

  spec limits = product.review_limits else ReviewLimits {}

  claim if price_in_force(contract, tables, product, then) returns before {
    if price_in_force(contract, tables, product, now) returns after {
      formula = quote(contract, tables, product, now.year_month().first_day()).unit_price
      step = limits.step(product.price, before.unit_price, formula, contract.round_to)
      after.basis == :review(now.year_month())
        and after.unit_price == step.after
        and is_between(after.unit_price, before.unit_price, formula)
        and (step.allows(after.unit_price) or after.unit_price == product.price)
    }
  }

  reviews_are_counted(schedule, then, now)
  a_longer_history_changes_nothing(contract, tables, product, then, now)
}

// So a late delivery's due date has the price that it would have had by itself.
pub proof fn a_longer_history_changes_nothing(
  contract: Contract,
  tables: Tables,
  product: Product,
  date: Date,
  later: Date,
) {
  require date.year_month() <= later.year_month()

  claim if history_until(contract, tables, product, later) returns longer {
    if price_from(longer, contract, tables, product, date) returns price {
      price_in_force(contract, tables, product, date) == price
    }
  }

  if contract.reviews is some(schedule) {
    prove schedule.count_by(date) <= schedule.count_by(later)
  }
}

proof fn reviews_are_counted(schedule: Schedule, then: Date, now: Date) {
  require 0 <= then.year_month().months_until(now.year_month()) <= 1

  claim if is_reviewed(schedule, then, now) {
    schedule.count_by(now) == schedule.count_by(then) + 1
      and schedule.month(schedule.count_by(then)) == now.year_month()
  } else {
    schedule.count_by(now) == schedule.count_by(then)
  }
}
