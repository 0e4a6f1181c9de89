import ./limits { Limits }
import ./refusals { Refusal }
import ./rounding { Increment }
import ./samples {
  date, month, november_market, novembers, tables_with, wage_head, wages, yearly_contract,
}

fn history(product: Product, rows: Str, on: Str, round_to: Increment? = none) -> History {
  contract = yearly_contract([product], round_to)
  history_until(contract, tables_with([rows]), product, date(on))
    else panic("the contract has reviews")
}

fn History.formula_prices(self) -> List<Price> { @reviews.map(review => review.formula.unit_price) }
fn History.prices(self) -> List<Price> { @reviews.map(review => review.step.after) }

test "what a threshold holds back counts at a later review" {
  head = wage_head(review_limits: ReviewLimits { threshold_percent: 2 })
  past = history(head, novembers("102.5 105 107.6 107.7"), "2028-06-10")
  expect past.formula_prices() == [1020, 1040, 1060.80, 1061.60]
  expect past.prices() == [1000, 1040, 1040, 1061.60]
  expect past.reviews[2].step.amounts.threshold == 2080
  expect past.reviews.map(review => "{review.month}")
    == ["2025-01", "2026-01", "2027-01", "2028-01"]
  expect past.next_month == month("2029-01")
}

test "a capped price catches up, whether or not its index is rebased" {
  rebased = novembers("110 110") + wages(2025, "2025-11", "101") + wages(2025, "2026-11", "101")
  head = wage_head(review_limits: ReviewLimits { max_rise: 3 })
  past = history(head, each(novembers("110 110 110"), rebased), "2027-06-10")
  expect past.formula_prices() == [1080, 1080, 1080]
  expect past.prices() == [1030, 1060.90, 1080]
}

test "a product's own cap is still measured from the base month" {
  head = wage_head(limits: Limits { max_rise: 5 }, review_limits: ReviewLimits { max_rise: 3 })
  expect history(head, novembers("110 110 110"), "2027-06-10").prices() == [1030, 1050, 1050]
}

test "a capped fall returns to the original price when the formula price does" {
  head = wage_head(review_limits: ReviewLimits { max_fall: 1 })
  past = history(head, novembers("110 105 95 95"), "2028-06-10")
  expect past.formula_prices() == [1080, 1040, 960, 960]
  expect past.prices() == [1080, 1069.20, 1000, 990]
  expect history(head, novembers("110 105 100"), "2027-06-10").prices() == [1080, 1069.20, 1000]
}

test "a capped rise returns to the original price when the formula price crosses it" {
  head = wage_head(review_limits: ReviewLimits { max_rise: 1 })
  expect history(head, novembers("90 105 105"), "2027-06-10").prices() == [920, 1000, 1010]
}

test "every review needs its values, even one that no limit carries forward" {
  head = wage_head(review_limits: each(ReviewLimits { max_rise: 3 }, ReviewLimits {}))
  rows = novembers("110 110 110").replace(wages(2020, "2024-11", "110"), "")
  expect history(head, rows, "2027-06-10") fails Refusal.missing_value("wages", 2020, YearMonth {
    year: 2024,
    month: 11,
  })
}

test "before the first review, the history is empty" {
  past = history(wage_head(), "", "2024-12-31")
  expect past.reviews.is_empty() and past.next_month == month("2025-01")
}

test "a corrected value corrects its review's price, and those that count from it" {
  head = wage_head(review_limits: ReviewLimits { max_rise: 3 })
  expect history(head, novembers("102.5 110"), "2026-06-10").prices() == [1020, 1050.60]
  expect history(head, novembers("101.25 110"), "2026-06-10").prices() == [1010, 1040.30]
}

test "a threshold is compared with the rounded formula price" {
  head = wage_head(review_limits: ReviewLimits { threshold_percent: 2 })
  past = history(head, novembers("102.55 102.57"), "2026-06-10", round_to: 1)
  expect past.reviews.map(review => review.formula.to_the_cent) == [1020.40, 1020.56]
  expect past.formula_prices() == [1020, 1021]
  expect past.prices() == [1000, 1021]
}

test "a cap's amount stays in cents, and the next review counts from the rounded price" {
  head = wage_head(1010, review_limits: ReviewLimits { max_rise: 3 })
  past = history(head, novembers("110 110 110"), "2027-06-10", round_to: 1)
  expect past.formula_prices() == [1091, 1091, 1091]
  expect past.reviews.map(review => review.step.amounts.max_rise) == [3030, 3120, 3213]
  expect past.reviews.map(review => review.step.to_the_cent) == [1040.30, 1071.20, 1091]
  expect past.prices() == [1040, 1071, 1091]
}

test "a capped step stops at the original price, and goes on from there" {
  head = wage_head(1009.20, on_wages: 100, review_limits: ReviewLimits { max_rise: 3 })
  past = history(head, novembers("97.1 110 110"), "2027-06-10", round_to: 1)
  expect past.reviews.map(review => review.step.to_the_cent) == [980, 1009.40, 1039.48]
  expect past.prices() == [980, 1009.20, 1039]
}

test "a round price never moves under a cap that comes to less than round_to" {
  head = wage_head(10, review_limits: ReviewLimits { max_rise: each(3, 9) })
  expect history(head, novembers("150 150"), "2026-06-10", round_to: 1).prices() == [10, 10]
}

fn prices_with_slow_falls(product: Product, published: Tables) -> List<Price>? {
  limited = Product { ..product, review_limits: ReviewLimits { max_fall: 3 } }
  contract = yearly_contract([limited], round_to: 1)
  history_until(contract, published, limited, date("2026-06-10")).map(past => past.prices())
}

test "rounding doesn't keep a price from returning to the original" {
  unweighted = november_market("120 100", "100 100.1")
  expect prices_with_slow_falls(wage_head(1234.50, on_wages: 80, on_metals: 0), unweighted)
    == [1432, 1234.50]

  offsetting = november_market("120 101", "120 99")
  expect prices_with_slow_falls(wage_head(1234.60, on_wages: 40, on_metals: 40), offsetting)
    == [1432, 1234.60]
}
