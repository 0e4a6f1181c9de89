// Reads an index on the contract's base year, however often it has been rebased since.
//
// A series is used for as long as it's published. After that the next one takes over, scaled so
// that the two agree in a period for which both are known.
part proofs/rebasing

import time { Year, YearMonth }
import ./fractions { Fraction }
import ./levels {
  can_link, has_level, has_scale, has_year, linked_level, link_ratio, overlap, points, predecessor,
  scale, source, total_of_first,
}
import ./ordinary { has_ordinary_values }
import ./ratios { Ratio }
import ./refusals { Refusal }
import ./tables { IndexValue, Points, Series }
import ./underlying { Underlying }

// A series averages 100 in the twelve months of its base year, by definition.
const base_year_total: IndexValue = 1200

// The period in which two series are compared: the old one's last month, or the new one's base
// year.
pub type Overlap = month(YearMonth) | base_year

// The overlap's values total `old_points` in the old series, and `new_points` in the new one.
pub data Link {
  old_base_year: Year,
  new_base_year: Year,
  overlap: Overlap,
  old_points: IndexValue,
  new_points: IndexValue,
}

// One month's value as it was published, and the links that take it to the contract's base year.
pub data Reading {
  month: YearMonth,
  base_year: Year,
  published: IndexValue,
  links: List<Link>,
  level: Fraction,  // The exact value on the contract's base year, in the units of Points.
}

// Whether the tables have this value for this very month.
pub spec fn Reading.is_published(self, chain: [Series], month: YearMonth) -> Bool {
  @month == month and any series in chain {
    series.base_year == @base_year and series.values.get(month) == @published
  }
}

pub spec fn Link.joins(self, older: Series, newer: Series) -> Bool {
  @old_base_year == older.base_year
    and @new_base_year == newer.base_year
    and @overlap
      == (if overlap(older, newer) { Overlap.month(older.last_month) } else { Overlap.base_year })
    and Ratio { top: @old_points.units, bottom: @new_points.units } == link_ratio(older, newer)
}

// Whether these are the links from the chain's first series to the one at this position.
pub spec fn lead_to(links: [Link], chain: [Series], at: Int) -> Bool {
  require 0 <= at < chain.size

  last = links.last() else return at == 0
  at > 0
    and last.joins(chain[predecessor(chain, at)], chain[at])
    and lead_to(links[..links.size - 1], chain, predecessor(chain, at))
}

pub spec fn product_of(links: [Link]) -> Ratio {
  last = links.last() else return Ratio { top: 1, bottom: 1 }
  product_of(links[..links.size - 1]).times(last.old_points.units, last.new_points.units)
}

// `chain` has the series that the contract names, and then those with later base years.
pub fn read_month(chain: [Series], month: YearMonth) -> Reading {
  require chain.size > 0

  claim if succeeds { result.is_published(chain, month) }

  // A month is read just when the tables have all that it needs, unless a value is enormous.
  claim if succeeds { has_level(chain, month) }
  claim if has_level(chain, month) { succeeds or fails :too_large }
  claim if (every series in chain { has_ordinary_values(series) }) { never fails :too_large }

  // Whatever the values are, the month is read from the first series that reaches it, and has a
  // link for each series that took over on the way there.
  claim if succeeds {
    source(chain, month) is some(at)
      and result.base_year == chain[at].base_year
      and chain[at].values.get(month) == result.published
      and lead_to(result.links, chain, at)
  }

  // Its level is its published value times those links.
  claim if succeeds {
    result.level.ratio() == product_of(result.links).times(result.published.units, 1)
      and result.level.ratio() == linked_level(chain, month)
  }

  // A new base year changes nothing about the months that the contract's own series has.
  claim if chain[0].values.get(month) is some(value) {
    succeeds and result.level.equals(value.units, 1)
  }

  // No link adds any movement: the result is the underlying index, in the first series' points.
  claim every index: Underlying {
    if succeeds and index.is_behind(chain) {
      result.level.equals(index.level(month), index.point(chain[0]))
    }
  }

  var current = 0, links = List<Link>(), factor = Fraction(1)
  for next in 1..chain.size {
    invariant 0 <= current < next and current == predecessor(chain, next)
    invariant every earlier in 0..current { chain[earlier].last_month < month }
    invariant lead_to(links, chain, current) and has_scale(chain, current)
    invariant factor.ratio() == product_of(links) and factor.ratio() == scale(chain, current)
    invariant every index: Underlying {
      if index.is_behind(chain) {
        factor.equals(index.point(chain[current]), index.point(chain[0]))
      }
    }

    if month <= chain[current].last_month { break }

    // An old series is sometimes continued for longer than its successor, which then adds nothing.
    if chain[next].last_month <= chain[current].last_month { continue }

    prove if has_level(chain, month) { can_link(chain[current], chain[next]) } by {
      levels.earlier_links_are_needed(chain, next, source(chain, month) else 0)
    }

    link = link_between(chain[current], chain[next])
    prove every index: Underlying {
      if index.is_behind(chain) {
        factor.ratio()
          .times(link.old_points.units, link.new_points.units)
          .equals(Ratio { top: index.point(chain[next]), bottom: index.point(chain[0]) })
      }
    } by {
      // The older series' point cancels out. Without this step, the search is long.
      link_converts_points(
        factor,
        link,
        index.point(chain[0]),
        index.point(chain[current]),
        index.point(chain[next]),
      )
    }

    factor = factor.times(Fraction(link.old_points.units, link.new_points.units))
    links.push(link)
    current = next
  }

  series = chain[current]
  published =
    series.values.get(month) else fail Refusal.missing_value(series.index, series.base_year, month)
  Reading {
    month,
    base_year: series.base_year,
    published,
    links,
    level: factor.times(Fraction(published.units)),
  }
}

fn link_between(older: Series, newer: Series) -> Link {
  claim if succeeds { can_link(older, newer) and result.joins(older, newer) }
  claim if can_link(older, newer) { succeeds or fails :too_large }
  claim if has_ordinary_values(older) { never fails :too_large }
  claim every index: Underlying {
    if succeeds
        and index.is_shown_by(older)
        and index.is_shown_by(newer)
        and index.is_base_of(older, newer) {
      result.old_points.units * index.point(older) == result.new_points.units * index.point(newer)
    }
  }

  old_base_year = older.base_year
  new_base_year = newer.base_year

  // Once the base year is over, the two series drift apart. A link by that year would then count
  // the drift as a movement, so only a month in common will do.
  if newer.first_month <= older.last_month or older.last_month.year > new_base_year {
    month = older.last_month
    return Link {
      old_base_year,
      new_base_year,
      overlap: :month(month),
      old_points: link_value(older, month),
      new_points: link_value(newer, month),
    }
  }

  Link {
    old_base_year,
    new_base_year,
    overlap: :base_year,
    old_points: year_total(older, new_base_year),
    new_points: base_year_total,
  }
}

fn year_total(series: Series, year: Year) -> IndexValue {
  claim if succeeds {
    has_year(series, year) and result.units == total_of_first(12, series, year)
  }

  claim if has_year(series, year) { succeeds or fails :too_large }
  claim if has_ordinary_values(series) { never fails :too_large }
  claim every index: Underlying {
    if succeeds and index.is_shown_by(series) {
      result.units * index.point(series) == index.total_of_first(12, year)
    }
  }

  var total: Points = 0
  for month in 1..13 {
    invariant total.units == total_of_first(month - 1, series, year)
    invariant every index: Underlying {
      if index.is_shown_by(series) {
        total.units * index.point(series) == index.total_of_first(month - 1, year)
      }
    }

    total =
      total.checked_add(link_value(series, YearMonth { year, month })) else fail Refusal.too_large
  }

  total
}

fn link_value(series: Series, month: YearMonth) -> IndexValue {
  series.values.get(month)
    else fail Refusal.missing_link_value(series.index, series.base_year, month)
}
