// What "only rebased" means, for claims. Nothing here runs.
//
// Behind all the series of an index is one level for each month, such as the wage that was really
// paid. A series counts that level in points, and rebasing changes only the size of a point.
import time { Year, YearMonth }
import ./levels { predecessor }
import ./tables { Points, Series }

pub spec data Underlying { levels: SpecMap<YearMonth, Int>, point_sizes: SpecMap<Year, Int> }

pub spec fn Underlying.level(self, month: YearMonth) -> Int { @levels.get(month) else 0 }

pub spec fn Underlying.point(self, series: Series) -> Int {
  @point_sizes.get(series.base_year) else 0
}

pub spec fn Underlying.total_of_first(self, months: Int, year: Year) -> Int {
  if not (1 <= months <= 12) { return 0 }
  @total_of_first(months - 1, year) + @level(YearMonth { year, month: months })
}

pub spec fn Underlying.is_shown_by(self, series: Series) -> Bool {
  @point(series) > 0
    and every month, value in series.values { value.units * @point(series) == @level(month) }
}

// If a series only starts after its predecessor has ended, its base year has to average 100 points.
pub spec fn Underlying.is_base_of(self, older: Series, newer: Series) -> Bool {
  newer.first_month <= older.last_month
    or @total_of_first(12, newer.base_year) == 12 * Points(100).units * @point(newer)
}

pub spec fn Underlying.is_behind(self, chain: [Series]) -> Bool {
  (every series in chain { @is_shown_by(series) })
    and every at in 1..chain.size { @is_base_of(chain[predecessor(chain, at)], chain[at]) }
}

pub spec fn Underlying.total(self, months: [YearMonth]) -> Int {
  months.sum(month => @level(month))
}
