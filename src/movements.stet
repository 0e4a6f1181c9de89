// Measures how far an index has moved between the base months and a delivery's months.
import time { YearMonth }
import ./amounts { Change, Percent, hundred_percent }
import ./fractions { Fraction, is_rounding }
import ./levels { growth, has_levels, is_unchanged, linked_level, mean_level }
import ./linking { Reading, read_month }
import ./ordinary { has_ordinary_values, moves_ordinarily, ordinary_change, ordinary_growth }
import ./ratios { Ratio, mean_of, sum_of }
import ./refusals { Refusal }
import ./tables { Series }
import ./underlying { Underlying }

// Some months' values, and their exact mean on the contract's base year.
pub data Average { readings: List<Reading>, level: Fraction }

pub data Movement { base: Average, current: Average, change: Change }

pub spec fn Average.is_read_from(self, chain: [Series], months: [YearMonth]) -> Bool {
  @readings.size == months.size
    and every at, reading in @readings { reading.is_published(chain, months[at]) }
}

pub spec fn levels_of(readings: [Reading]) -> [Ratio] {
  readings.map(reading => reading.level.ratio())
}

pub spec fn Movement.is_unchanged(self) -> Bool {
  @current.level.equals(@base.level.top(), @base.level.bottom())
}

// Whether `change` turns 100% into `top / bottom`, as nearly as a Percent can.
pub spec fn is_ratio(change: Change, top: Int, bottom: Int) -> Bool {
  is_rounding(hundred_percent.units + change.units, hundred_percent.units * top, bottom)
}

pub fn measure(chain: [Series], base_months: [YearMonth], months: [YearMonth]) -> Movement {
  require chain.size > 0, base_months.size == months.size, months.size > 0

  // Every month was read. None was skipped or guessed.
  claim if succeeds {
    result.base.is_read_from(chain, base_months) and result.current.is_read_from(chain, months)
  }

  claim if succeeds {
    result.base == average(chain, base_months) and result.current == average(chain, months)
  }

  // There's a change just when the tables have all that it needs, unless it's enormous.
  spec is_covered = has_levels(chain, base_months) and has_levels(chain, months)

  claim if succeeds { is_covered }
  claim if is_covered { succeeds or fails :too_large }
  claim if is_covered and moves_ordinarily(chain, base_months, months) {
    succeeds and result.change <= ordinary_change
  }

  // Whatever the values are, the change is the ratio of the two means that the tables give.
  spec exact = growth(chain, base_months, months)

  claim if succeeds {
    exact.is_positive() and is_ratio(result.change, exact.top, exact.bottom)
  }

  claim if succeeds {
    result.change == change_between(result.base.level, result.current.level)
  }

  claim if succeeds and result.is_unchanged() { result.change == 0 }
  claim if succeeds and is_unchanged(chain, base_months, months) { result.change == 0 }

  // The change is the underlying index's, in which no base year plays any part.
  claim every index: Underlying {
    if succeeds and index.is_behind(chain) {
      is_ratio(result.change, index.total(months), index.total(base_months))
    }
  }

  base = average(chain, base_months)
  current = average(chain, months)
  spec measured = current.level.ratio().over(base.level.ratio())
  prove exact.is_positive() and measured.equals(exact) by {
    ratios.equals_divide_alike(
      current.level.ratio(),
      mean_level(chain, months),
      base.level.ratio(),
      mean_level(chain, base_months),
    )
  }

  proof ratios.equals_share_a_bound(measured, exact, ordinary_growth)
  change = change_between(base.level, current.level)

  // The measured ratio equals the exact one, so they round to the same change.
  proof equals_change_alike(change, measured, exact)
  prove every index: Underlying {
    if index.is_behind(chain) {
      is_ratio(change, index.total(months), index.total(base_months))
    }
  } by {
    scale_cancels(
      change,
      base.level,
      current.level,
      index.total(base_months),
      index.total(months),
      index.point(chain[0]) * months.size,
    )
  }

  Movement { base, current, change }
}

fn average(chain: [Series], months: [YearMonth]) -> Average {
  require chain.size > 0, months.size > 0

  claim if succeeds { result.is_read_from(chain, months) }
  claim if succeeds {
    every at, reading in result.readings { reading == read_month(chain, months[at]) }
  }

  claim if succeeds { has_levels(chain, months) }
  claim if has_levels(chain, months) { succeeds or fails :too_large }
  claim if (every series in chain { has_ordinary_values(series) }) { never fails :too_large }

  // The level is the exact mean of the readings, and so of the tables' linked values.
  claim if succeeds {
    result.level.ratio().equals(mean_of(levels_of(result.readings)))
  }

  claim if succeeds {
    mean_level(chain, months).is_positive()
      and result.level.ratio().equals(mean_level(chain, months))
  }

  claim every index: Underlying {
    if succeeds and index.is_behind(chain) {
      result.level.equals(index.total(months), index.point(chain[0]) * months.size)
    }
  }

  var readings: List<Reading> = [read_month(chain, months[0])]
  var total = readings[0].level
  for at in 1..months.size {
    invariant readings.size == at
    invariant every done, reading in readings { reading == read_month(chain, months[done]) }
    invariant levels_of(readings) == months[..at].map(month => linked_level(chain, month))
    invariant total.ratio().equals(sum_of(levels_of(readings)))
    invariant every index: Underlying {
      if index.is_behind(chain) {
        total.equals(index.total(months[..at]), index.point(chain[0]))
      }
    }

    reading = read_month(chain, months[at])
    spec earlier = total
    total = total.plus(reading.level)
    prove every index: Underlying {
      if index.is_behind(chain) {
        total.equals(index.total(months[..at]) + index.level(months[at]), index.point(chain[0]))
      }
    } by {
      fractions.sums_add_tops(
        earlier,
        reading.level,
        total,
        index.total(months[..at]),
        index.level(months[at]),
        index.point(chain[0]),
      )
    }

    proof sum_takes_one_more(levels_of(readings), earlier, reading.level, total)
    readings.push(reading)
  }

  // The readings' levels are the tables' own, and each of them is positive.
  prove mean_level(chain, months) == mean_of(levels_of(readings))
  prove sum_of(levels_of(readings)).is_positive()

  Average { readings, level: total.over(Fraction(months.size)) }
}

fn change_between(base: Fraction, current: Fraction) -> Change {
  claim if succeeds {
    is_ratio(result, current.top() * base.bottom(), current.bottom() * base.top())
  }

  claim succeeds or fails :too_large
  claim if current.ratio().over(base.ratio()).is_at_most(ordinary_growth) {
    succeeds and result <= ordinary_change
  }

  // An index that stands where it stood hasn't changed.
  claim if current.equals(base.top(), base.bottom()) { succeeds and result == 0 }

  ratio = current.over(base).times(Fraction(hundred_percent.units))
  units = ratio.rounded().to_int() else fail Refusal.too_large
  Percent.units(units) - hundred_percent
}

proof fn sum_takes_one_more(levels: [Ratio], earlier: Fraction, level: Fraction, total: Fraction) {
  require earlier.ratio().equals(sum_of(levels)), total.is_sum_of(earlier, level)
  claim total.ratio().equals(sum_of(levels + [level.ratio()]))

  ratios.equality_is_transitive(
    total.ratio(),
    earlier.ratio().plus(level.ratio()),
    sum_of(levels).plus(level.ratio()),
  )
}

proof fn equals_change_alike(change: Change, a: Ratio, b: Ratio) {
  require a.bottom > 0, b.bottom > 0, a.equals(b), is_ratio(change, a.top, a.bottom)
  claim is_ratio(change, b.top, b.bottom)
}

// Two means that are on the same scale have the ratio of their totals.
proof fn scale_cancels(
  change: Change,
  base: Fraction,
  current: Fraction,
  base_total: Int,
  total: Int,
  scale: Int,
) {
  require scale > 0, base.equals(base_total, scale), current.equals(total, scale)
  require is_ratio(change, current.top() * base.bottom(), current.bottom() * base.top())
  claim is_ratio(change, total, base_total)

  fractions.equal_fractions_round_alike(
    hundred_percent.units + change.units,
    hundred_percent.units * (current.top() * base.bottom()),
    current.bottom() * base.top(),
    hundred_percent.units * total,
    base_total,
  )
}
