// Takes a product's price through each of its reviews, from the original price on.
import time { Date, YearMonth }
import ./amounts { Price }
import ./contracts { Contract, Product }
import ./quotes { Quote, quote }
import ./schedules { Schedule }
import ./steps { ReviewLimits, Step }
import ./tables { Tables }

// `formula` is the calculation of the formula price, on the month's first day.
pub data Review { month: YearMonth, formula: Quote, step: Step }

// Every review up to some date. There's no next one if the calendar ends before it.
pub data History { schedule: Schedule, reviews: List<Review>, next_month: YearMonth? }

// Returns none if the contract has no reviews.
pub fn history_until(contract: Contract, tables: Tables, product: Product, date: Date) -> History? {
  schedule = try contract.reviews
  limits = product.review_limits else ReviewLimits {}
  count = schedule.count_by(date)

  var reviews = List<Review>()
  for number in 0..count {
    month = schedule.month(number) else panic("a review that has taken effect has a month")
    formula = quote(contract, tables, product, month.first_day())
    step = limits.step(product.price, price_after(reviews, product), formula.unit_price)
    reviews.push(Review { month, formula, step })
  }

  History { schedule, reviews, next_month: schedule.month(count) }
}

// The price that these reviews leave in force.
pub fn price_after(reviews: [Review], product: Product) -> Price {
  reviews.last()?.step.after else product.price
}
