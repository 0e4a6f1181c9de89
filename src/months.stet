// Selects the months whose index values a price is based on.
import time { Date, YearMonth }
import ./contracts { Contract, MonthCount }
import ./refusals { Refusal }

// Whether `months` are `count` months in a row, of which the last is `offset` months after
// `origin`.
pub spec fn is_run(months: [YearMonth], count: Int, origin: YearMonth, offset: Int) -> Bool {
  months.size == count
    and every at, month in months { origin.months_until(month) == offset - (count - 1 - at) }
}

// The months that the original prices belong to.
pub fn base_months(contract: Contract) -> List<YearMonth> {
  claim if succeeds {
    is_run(result, contract.average_months, contract.base_month, 0)
  }

  months_ending(contract.base_month, contract.average_months)
}

// The months that price a delivery on this date. The lag never reaches back past the base month,
// since a movement from before the contract is already part of the original price.
pub fn delivery_months(contract: Contract, date: Date) -> List<YearMonth> {
  spec elapsed =
    (date.year - contract.base_month.year) * 12 + date.month - contract.base_month.month

  claim if elapsed < 0 { fails }
  claim if succeeds {
    is_run(
      result,
      contract.average_months,
      contract.base_month,
      max(elapsed - contract.lag_months, 0),
    )
  }

  since_base = contract.base_month.months_until(date.year_month())
  if since_base < 0 { fail Refusal.before_contract(date, contract.base_month) }
  last = months_before(date.year_month(), min(contract.lag_months, since_base))
  months_ending(last, contract.average_months)
}

fn months_ending(last: YearMonth, count: MonthCount) -> List<YearMonth> {
  claim if succeeds { is_run(result, count, last, 0) }

  var months = List<YearMonth>()
  for at in 0..count { months.push(months_before(last, count - 1 - at)) }
  months
}

fn months_before(month: YearMonth, count: Int) -> YearMonth {
  require count >= 0
  claim if succeeds { result.months_until(month) == count }

  month.plus_months(-count) else fail Refusal.before_calendar
}
