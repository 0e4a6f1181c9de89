import ./contracts { Lag }
import ./samples { date, month }

fn terms(lag_months: Lag, average_months: MonthCount = 1) -> Contract {
  Contract {
    name: "Signals",
    base_month: month("2024-01"),
    lag_months,
    average_months,
    products: [],
  }
}

test "the lag counts whole months, whatever the day" {
  expect delivery_months(terms(2), date(each("2025-01-01", "2025-01-31"))) == [month("2024-11")]
  expect delivery_months(terms(2), date("2025-02-01")) == [month("2024-12")]
  expect delivery_months(terms(0), date("9999-12-31")) == [month("9999-12")]
}

test "an average covers as many months at the base as at the delivery" {
  expect base_months(terms(2, 3)) == ["2023-11", "2023-12", "2024-01"].map(month)
  expect delivery_months(terms(2, 3), date("2025-04-15"))
    == ["2024-12", "2025-01", "2025-02"].map(month)
}

test "an early delivery uses the base months" {
  contract = terms(each(2, 3, Int.max_value()), each(1, 3))
  expect delivery_months(contract, date(each("2024-01-01", "2024-03-31"))) == base_months(contract)
}

test "a date before the base month is refused" {
  expect delivery_months(terms(0), date("2023-12-31")) fails Refusal.before_contract(_, _)
}

test "an average can't run off the calendar" {
  expect base_months(terms(0, 2024 * 12 + 1))[0] == month("0000-01")
  expect base_months(terms(0, each(2024 * 12 + 2, Int.max_value()))) fails Refusal.before_calendar
}
