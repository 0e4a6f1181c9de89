// Selects the months whose index values a price is based on.
import time { Date, YearMonth }
import ./contracts { Contract, MonthCount }
import ./refusals { Refusal }

// Whether `months` are `count` months in a row, of which the last is `offset` months after
// `origin`.
pub spec fn is_run(months: [YearMonth], count: Int, origin: YearMonth, offset: Int) -> Bool {
  months.size == count
    and every at, month in months { origin.months_until(month) == offset - (count - 1 - at) }
}

// The months that are selected, for claims. These count from January of the year 0.
pub spec fn base_period(contract: Contract) -> [YearMonth] {
  period(number_of(contract.base_month), contract.average_months)
}

pub spec fn current_period(contract: Contract, date: Date) -> [YearMonth] {
  lagged = number_of(date.year_month()) - contract.lag_months
  period(max(lagged, number_of(contract.base_month)), contract.average_months)
}

// Whether the date isn't before the base month, and the average doesn't run off the calendar.
pub spec fn has_periods(contract: Contract, date: Date) -> Bool {
  contract.average_months - 1 <= number_of(contract.base_month) <= number_of(date.year_month())
}

spec fn period(last: Int, count: Int) -> [YearMonth] {
  range_list(last - count + 1, last + 1).map(number => month_numbered(number))
}

spec fn number_of(month: YearMonth) -> Int { month.year * 12 + month.month - 1 }

spec fn month_numbered(number: Int) -> YearMonth {
  YearMonth { year: max(0, min(number / 12, 9999)), month: max(number, 0) % 12 + 1 }
}

// The months that the original prices belong to.
pub fn base_months(contract: Contract) -> List<YearMonth> {
  claim succeeds == (contract.average_months - 1 <= number_of(contract.base_month))
  claim if succeeds { result == base_period(contract) }
  claim if succeeds {
    is_run(result, contract.average_months, contract.base_month, 0)
  }

  months_ending(contract.base_month, contract.average_months)
}

// The months that price a delivery on this date. The lag never reaches back past the base month,
// since a movement from before the contract is already part of the original price.
pub fn delivery_months(contract: Contract, date: Date) -> List<YearMonth> {
  spec elapsed =
    (date.year - contract.base_month.year) * 12 + date.month - contract.base_month.month

  claim if elapsed < 0 { fails }
  claim if has_periods(contract, date) { succeeds }
  claim if succeeds { result == current_period(contract, date) }
  claim if succeeds {
    is_run(
      result,
      contract.average_months,
      contract.base_month,
      max(elapsed - contract.lag_months, 0),
    )
  }

  since_base = contract.base_month.months_until(date.year_month())
  if since_base < 0 { fail Refusal.before_contract(date, contract.base_month) }
  last = months_before(date.year_month(), min(contract.lag_months, since_base))
  months_ending(last, contract.average_months)
}

fn months_ending(last: YearMonth, count: MonthCount) -> List<YearMonth> {
  claim succeeds == (count - 1 <= number_of(last))
  claim if succeeds {
    is_run(result, count, last, 0) and result == period(number_of(last), count)
  }

  var months = List<YearMonth>()
  for at in 0..count { months.push(months_before(last, count - 1 - at)) }
  months
}

fn months_before(month: YearMonth, count: Int) -> YearMonth {
  require count >= 0
  claim succeeds == (count <= number_of(month))
  claim if succeeds { result.months_until(month) == count }

  month.plus_months(-count) else fail Refusal.before_calendar
}
