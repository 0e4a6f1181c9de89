// What the published values say of an index, for claims. Nothing here runs.
//
// These terms assume nothing about the values, so they also cover series that are rounded, and that
// disagree where they overlap. A series is named by its position in a chain.
import time { Year, YearMonth }
import ./ratios { Ratio, mean_of }
import ./tables { Points, Series }

// A month's value in the units of Points, or 0 if there's none.
pub spec fn points(series: Series, month: YearMonth) -> Int {
  if series.values.get(month) is some(value) { value.units } else { 0 }
}

pub spec fn total_of_first(months: Int, series: Series, year: Year) -> Int {
  if not (1 <= months <= 12) { return 0 }
  total_of_first(months - 1, series, year) + points(series, YearMonth { year, month: months })
}

// The series that a month is read from, which is the first that hasn't ended by then.
pub spec fn source(chain: [Series], month: YearMonth) -> Int? {
  chain.find_where(series => month <= series.last_month)
}

// A series that doesn't outlast all those before it is passed over.
pub spec fn takes_over(chain: [Series], at: Int) -> Bool {
  0 <= at < chain.size and every other in 0..at { chain[other].last_month < chain[at].last_month }
}

// The series that this one takes over from. Of those before it, that's the first to end last.
pub spec fn predecessor(chain: [Series], at: Int) -> Int {
  require 0 < at <= chain.size

  claim 0 <= result < at
  claim every other in 0..at { chain[other].last_month <= chain[result].last_month }
  claim every other in 0..result { chain[other].last_month < chain[result].last_month }

  if at == 1 { return 0 }
  earlier = predecessor(chain, at - 1)
  if chain[at - 1].last_month > chain[earlier].last_month { at - 1 } else { earlier }
}

pub spec fn overlap(older: Series, newer: Series) -> Bool { newer.first_month <= older.last_month }

// How many of the older series' points stand for how many of the newer one's.
pub spec fn link_ratio(older: Series, newer: Series) -> Ratio {
  if overlap(older, newer) {
    Ratio { top: points(older, older.last_month), bottom: points(newer, older.last_month) }
  } else {
    Ratio { top: total_of_first(12, older, newer.base_year), bottom: 12 * Points(100).units }
  }
}

// The product of the links that take this series to the first one's base year.
pub spec fn scale(chain: [Series], at: Int) -> Ratio {
  require 0 <= at < chain.size
  decreases at
  claim if has_scale(chain, at) { result.bottom > 0 }

  if at == 0 { return Ratio { top: 1, bottom: 1 } }
  older = predecessor(chain, at)
  link = link_ratio(chain[older], chain[at])
  scale(chain, older).times(link.top, link.bottom)
}

// A month's value on the first series' base year.
pub spec fn linked_level(chain: [Series], month: YearMonth) -> Ratio {
  at = source(chain, month) else return Ratio { top: 0, bottom: 1 }
  scale(chain, at).times(points(chain[at], month), 1)
}

pub spec fn mean_level(chain: [Series], months: [YearMonth]) -> Ratio {
  mean_of(months.map(month => linked_level(chain, month)))
}

// The current index over the base index.
pub spec fn growth(chain: [Series], base: [YearMonth], current: [YearMonth]) -> Ratio {
  mean_level(chain, current).over(mean_level(chain, base))
}

pub spec fn is_unchanged(chain: [Series], base: [YearMonth], current: [YearMonth]) -> Bool {
  mean_level(chain, current).equals(mean_level(chain, base))
}

pub spec fn has_year(series: Series, year: Year) -> Bool {
  every month in 1..=12 { series.values.has(YearMonth { year, month }) }
}

pub spec fn can_link(older: Series, newer: Series) -> Bool {
  if overlap(older, newer) {
    newer.values.has(older.last_month)
  } else {
    older.last_month.year == newer.base_year and has_year(older, newer.base_year)
  }
}

pub spec fn has_scale(chain: [Series], at: Int) -> Bool {
  require 0 <= at < chain.size
  decreases at

  if at == 0 { return true }
  older = predecessor(chain, at)
  has_scale(chain, older) and can_link(chain[older], chain[at])
}

// Whether the tables have every value that this month's level rests on.
pub spec fn has_level(chain: [Series], month: YearMonth) -> Bool {
  source(chain, month) is some(at) and chain[at].values.has(month) and has_scale(chain, at)
}

pub spec fn has_levels(chain: [Series], months: [YearMonth]) -> Bool {
  every month in months { has_level(chain, month) }
}

// A series is reached by way of every earlier one that took over.
pub proof fn earlier_links_are_needed(chain: [Series], earlier: Int, at: Int) {
  require 0 <= earlier <= at < chain.size, has_scale(chain, at)
  require takes_over(chain, earlier), takes_over(chain, at)
  decreases at
  claim has_scale(chain, earlier)

  if earlier < at {
    earlier_links_are_needed(chain, earlier, predecessor(chain, at))
  }
}
