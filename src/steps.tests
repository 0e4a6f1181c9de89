// A review of a product whose original price is 1,000.00.
fn moved(limits: ReviewLimits, before: Price, formula: Price) -> (Price, Outcome) {
  step = limits.step(1000, before, formula, none)
  (step.after, step.outcome)
}

test "without limits, the price becomes the formula price" (before: Price, formula: Price) {
  expect moved(ReviewLimits {}, before, formula) == (formula, :in_full)
}

test "the price stands up to and including the threshold's amount" {
  limits = ReviewLimits { threshold_percent: 2 }
  expect moved(limits, 1040, each(1060.80, 1019.20)) == (1040, :within_threshold)
  expect moved(limits, 1040, 1060.81) == (1060.81, :in_full)
  expect moved(limits, 1040, 1019.19) == (1019.19, :in_full)
}

test "a cap limits the step, and not the threshold's test" {
  limits = ReviewLimits { threshold_percent: 2, max_rise: 1, max_fall: 0 }
  expect moved(limits, 1100, 1123) == (1111, :capped)
  expect moved(limits, 1100, 1050) == (1100, :capped)
  expect moved(ReviewLimits { max_rise: 3 }, 1000, 1030) == (1030, :in_full)
}

test "an amount's half cent goes up, for a fall too" {
  limits = ReviewLimits { threshold_percent: 1, max_rise: 3, max_fall: 5 }
  fall = limits.step(1234.50, 1234.50, 1000, none)
  expect fall.amounts == LimitAmounts { threshold: 1235, max_rise: 3704, max_fall: 6173 }
  expect fall.after == 1172.77
}

test "no limit keeps a price on the wrong side of the original" {
  limits = each(ReviewLimits { threshold_percent: 20 }, ReviewLimits { max_rise: 1, max_fall: 1 })
  expect moved(limits, 1069.20, each(960, 1000)) == (1000, :back_to_original)
  expect moved(limits, 920, each(1040, 1000)) == (1000, :back_to_original)
}

test "a step that the limits allow may cross the original price" {
  expect moved(ReviewLimits { max_fall: 2 }, 1010, 900) == (989.80, :capped)
}

test "the largest limits still give a price" {
  most = Euros.units(Int.max_value())
  percent = amounts.Percent.units(Int.max_value())
  expect moved(ReviewLimits { max_rise: percent }, most - 1, most) == (most, :in_full)
  expect moved(ReviewLimits { threshold_percent: percent }, most, 1001) == (most, :within_threshold)
  expect moved(ReviewLimits { max_fall: 100 }, most, 0) == (0, :in_full)
}

// Where a cap of 3% either way stops a price, and what that becomes in whole euros.
fn capped(original: Price, before: Price, formula: Price) -> (Price, Price) {
  step = ReviewLimits { max_rise: 3, max_fall: 3 }.step(original, before, formula, 1)
  (step.to_the_cent, step.after)
}

test "a capped price is rounded to the nearest multiple" {
  expect capped(1010, 1010, 1091) == (1040.30, 1040)
  expect capped(1010, 1010, 900) == (979.70, 980)
}

test "a capped price is rounded back if the nearest multiple would break the cap" {
  expect capped(1020, 1020, 1091) == (1050.60, 1050)
  expect capped(1020, 1020, 900) == (989.40, 990)
}

test "rounding doesn't take a price away from the formula price" {
  expect capped(10.10, 10.10, 12) == (10.40, 10.10)
  expect capped(10.90, 10.90, 9) == (10.57, 10.90)
}

test "rounding doesn't take a capped price back across the original price" {
  expect capped(1009.20, 980, 1091) == (1009.40, 1009.20)
  expect capped(1009.40, 980, 1091) == (1009.40, 1009.40)
  expect capped(979.80, 1010, 900) == (979.70, 979.80)
}

test "a price that stands or returns to the original isn't rounded" {
  expect ReviewLimits { threshold_percent: 2 }.step(1234.50, 1234.50, 1240, 1).after == 1234.50
  expect capped(1234.50, 1400, each(1200, 1234.50)) == (1234.50, 1234.50)
}
