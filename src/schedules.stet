// When a contract's prices are reviewed. The reviews are numbered from 0.
import time { Date, YearMonth }

pub type Interval = Int where it >= 1

pub data Schedule { first_month: YearMonth, every_months: Interval }

// How many months lie between the first review and this one.
pub spec fn Schedule.offset(self, number: Int) -> Int { number * @every_months }

// How many reviews have taken effect by this date. Each does so on its month's first day.
pub fn Schedule.count_by(self, date: Date) -> Int {
  spec elapsed = (date.year - @first_month.year) * 12 + date.month - @first_month.month

  claim result >= 0 and elapsed < @offset(result)
  claim if result > 0 { @offset(result - 1) <= elapsed }

  since_first = @first_month.months_until(date.year_month())
  if since_first < 0 { 0 } else { since_first / @every_months + 1 }
}

// The day on which a review takes effect, if the calendar reaches it.
pub spec fn Schedule.day(self, number: Int) -> Date {
  (@month(max(number, 0)) else @first_month).first_day()
}

// Returns none for a review that's beyond the end of the calendar.
pub fn Schedule.month(self, number: Int) -> YearMonth? {
  require number >= 0

  claim if result is some(month) {
    @first_month.months_until(month) == @offset(number)
  } else {
    @first_month.months_until(YearMonth { year: 9999, month: 12 }) < @offset(number)
  }

  @first_month.plus_months(try number.checked_mul(@every_months))
}
