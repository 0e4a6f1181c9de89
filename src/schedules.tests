import ./samples { date, month }

fn every_months(count: Interval) -> Schedule {
  Schedule { first_month: month("2025-01"), every_months: count }
}

test "a review takes effect on its month's first day" {
  yearly = every_months(12)
  expect yearly.count_by(date(each("2020-06-01", "2024-12-31"))) == 0
  expect yearly.count_by(date(each("2025-01-01", "2025-12-31"))) == 1
  expect yearly.count_by(date("2026-01-01")) == 2
}

test "an interval needn't divide the year" {
  schedule = every_months(5)
  expect schedule.month(0) == month("2025-01")
  expect schedule.month(3) == month("2026-04")
  expect schedule.count_by(date("2026-03-31")) == 3
}

test "the reviews end with the calendar" {
  expect every_months(1).count_by(date("9999-12-31")) == 95_700
  expect every_months(1).month(95_699) == month("9999-12")
  expect every_months(1).month(95_700) is none

  once = every_months(Int.max_value())
  expect once.count_by(date("9999-12-31")) == 1
  expect once.month(each(1, 2)) is none
}
