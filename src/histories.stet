// Takes a product's price through each of its reviews, from the original price on.
import time { Date, YearMonth }
import ./amounts { Price }
import ./caps { is_within_caps }
import ./contracts { Contract, Product }
import ./coverage { formula_days, is_formula_price_covered, is_price_in_force_covered }
import ./ordinary { is_price_in_force_ordinary, ordinary_factor, ordinary_order }
import ./quotes { Quote, quote }
import ./rounding { is_round }
import ./schedules { Schedule }
import ./steps { ReviewLimits, Step }
import ./tables { Tables }

// `formula` is the calculation of the formula price, on the month's first day.
pub data Review { month: YearMonth, formula: Quote, step: Step }

// Every review up to some date. There's no next one if the calendar ends before it.
pub data History { schedule: Schedule, reviews: List<Review>, next_month: YearMonth? }

// Whether these are the schedule's first reviews, each starting from the price that the last left.
pub spec fn are_reviews(
  reviews: [Review],
  schedule: Schedule,
  contract: Contract,
  tables: Tables,
  product: Product,
) -> Bool {
  limits = product.review_limits else ReviewLimits {}
  every number, review in reviews {
    before = if number == 0 { product.price } else { reviews[number - 1].step.after }
    schedule.month(number) == review.month
      and quote(contract, tables, product, schedule.day(number)) returns _
      and review.formula == quote(contract, tables, product, schedule.day(number))
      and review.step
        == limits.step(product.price, before, review.formula.unit_price, contract.round_to)
  }
}

// Returns none if the contract has no reviews.
pub fn history_until(contract: Contract, tables: Tables, product: Product, date: Date) -> History? {
  claim if contract.reviews is none { succeeds and result is none }
  claim if succeeds and contract.reviews is some(schedule) {
    result is some(history)
      and history.schedule == schedule
      and history.reviews.size == schedule.count_by(date)
      and are_reviews(history.reviews, schedule, contract, tables, product)
      and history.next_month == schedule.month(history.reviews.size)
  }

  // Before the first review, it needs nothing from the tables.
  claim if contract.reviews is some(schedule) and schedule.count_by(date) == 0 { succeeds }

  // A review's figures don't depend on how many reviews come after it.
  claim every longer: List<Review> {
    if contract.reviews is some(schedule)
        and are_reviews(longer, schedule, contract, tables, product)
        and schedule.count_by(date) <= longer.size {
      succeeds and result is some(history) and history.reviews == longer[..history.reviews.size]
    }
  }

  // If an index value is missing, there's no history. Otherwise there is, unless it's enormous.
  spec days = formula_days(contract, date)

  claim if is_price_in_force_covered(contract, tables, product, date) {
    succeeds or fails :too_large
  }

  claim if succeeds and result is not none {
    every day in days { is_formula_price_covered(contract, tables, product, day) }
  }

  // Every price is round, or is the original.
  claim if succeeds and result is some(history) {
    every review in history.reviews {
      is_round(review.step.after, contract.round_to) or review.step.after == product.price
    }
  }

  // What bounds every formula price bounds every price in force.
  claim if succeeds and result is some(history) {
    every review in history.reviews { is_within_caps(review.step.after.units, product) }
  }

  claim if is_price_in_force_covered(contract, tables, product, date)
      and is_price_in_force_ordinary(contract, tables, product, date)
      and product.price <= ordinary_order {
    succeeds
      and if result is some(history) {
        every review in history.reviews {
          review.step.after.units <= ordinary_factor(contract) * product.price.units
        }
      }
  }

  schedule = try contract.reviews
  limits = product.review_limits else ReviewLimits {}
  count = schedule.count_by(date)

  var reviews = List<Review>()
  for number in 0..count {
    invariant reviews.size == number and are_reviews(reviews, schedule, contract, tables, product)
    invariant every longer: List<Review> {
      if are_reviews(longer, schedule, contract, tables, product) and count <= longer.size {
        reviews == longer[..number]
      }
    }

    invariant every review in reviews {
      is_round(review.step.after, contract.round_to) or review.step.after == product.price
    }

    invariant every review in reviews { is_within_caps(review.step.after.units, product) }
    invariant if is_price_in_force_covered(contract, tables, product, date)
        and is_price_in_force_ordinary(contract, tables, product, date)
        and product.price <= ordinary_order {
      every review in reviews {
        review.step.after.units <= ordinary_factor(contract) * product.price.units
      }
    }

    month = schedule.month(number) else panic("a review that has taken effect has a month")
    prove month.first_day() == days[number]
    prove every longer: List<Review> {
      if are_reviews(longer, schedule, contract, tables, product) and count <= longer.size {
        longer[number].month == month
          and quote(contract, tables, product, month.first_day()) returns _
      }
    }

    formula = quote(contract, tables, product, month.first_day())
    before = price_after(reviews, product)
    step = limits.step(product.price, before, formula.unit_price, contract.round_to)
    reviews.push(Review { month, formula, step })
  }

  History { schedule, reviews, next_month: schedule.month(count) }
}

// The price that these reviews leave in force.
fn price_after(reviews: [Review], product: Product) -> Price {
  reviews.last()?.step.after else product.price
}
