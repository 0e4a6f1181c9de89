// Unchanged indexes return exactly the original price, where "unchanged" is said of the values in
// the tables. Nothing here runs.
part of invoices

import ../levels {
  has_level, has_levels, is_unchanged, link_ratio, linked_level, points, predecessor, scale, source,
  total_of_first,
}
import ../months { base_period, current_period }
import ../ratios { Ratio, equality_is_transitive, equals_sum_alike }

// Each index is back at its base values, in the series that the contract names. It doesn't matter
// where it went in between, or what other rows there are.
pub proof fn repeated_rows_return_the_original_price(
  contract: Contract,
  rows: [Row],
  product: Product,
  delivery: Delivery,
) {
  require contract.products.has(product), product.id == delivery.product_id
  require every date in delivery.dates_to_price() {
    every share in product.shares {
      are_repeated(
        rows,
        share,
        base_period(contract),
        current_period(contract, as_of(contract, date)),
      )
    }
  }

  claim if Tables.of(rows) returns tables {
    if invoice(contract, tables, delivery) returns bill { bill.unit_price == product.price }
  }

  if Tables.of(rows) returns tables {
    prove every date in delivery.dates_to_price() {
      has_unchanged_indexes(contract, tables, product, as_of(contract, date))
    } by {
      prove every share in product.shares {
        if tables.chain(share.index, share.base_year) is some(chain) {
          is_unchanged(
            chain,
            base_period(contract),
            current_period(contract, as_of(contract, date)),
          )
        }
      } by {
        repeated_rows_are_unchanged(
          rows,
          tables,
          share,
          base_period(contract),
          current_period(contract, as_of(contract, date)),
        )
      }
    }
  }
}

// No series moves from the first base month to the last current one. Each may stand at a value of
// its own, as 137.3 does beside 101.7, and may do anything before or after.
pub proof fn rebasing_alone_returns_the_original_price(
  contract: Contract,
  tables: Tables,
  product: Product,
  delivery: Delivery,
  first: YearMonth,
  last: YearMonth,
) {
  require contract.products.has(product), product.id == delivery.product_id
  require are_between(base_period(contract), first, last)
  require every date in delivery.dates_to_price() {
    are_between(current_period(contract, as_of(contract, date)), first, last)
  }

  require every share in product.shares {
    tables.chain(share.index, share.base_year) is some(chain) and stands_still(chain, first, last)
  }

  claim if invoice(contract, tables, delivery) returns bill { bill.unit_price == product.price }

  prove every date in delivery.dates_to_price() {
    if is_price_in_force_covered(contract, tables, product, date) {
      has_unchanged_indexes(contract, tables, product, as_of(contract, date))
    }
  } by {
    prove every share in product.shares {
      if tables.chain(share.index, share.base_year) is some(chain) {
        is_unchanged(chain, base_period(contract), current_period(contract, as_of(contract, date)))
      }
    } by {
      still_series_are_unchanged(
        tables.chain(share.index, share.base_year) else [],
        first,
        last,
        base_period(contract),
        current_period(contract, as_of(contract, date)),
      )
    }
  }
}

// Whether each current month has a row with the value of the matching base month.
spec fn are_repeated(rows: [Row], share: Share, base: [YearMonth], current: [YearMonth]) -> Bool {
  base.size == current.size and every at, month in base {
    any row in rows {
      row.index == share.index
        and row.base_year == share.base_year
        and row.month == month
        and rows.has(Row { ..row, month: current[at] })
    }
  }
}

spec fn are_between(months: [YearMonth], first: YearMonth, last: YearMonth) -> Bool {
  every month in months { first <= month <= last }
}

spec fn stands_still(chain: [Series], first: YearMonth, last: YearMonth) -> Bool {
  (every series in chain { is_flat(series, first, last) }) and every at in 1..chain.size {
    older = chain[predecessor(chain, at)]
    newer = chain[at]

    // With no month in common, it's the new base year that shows whether the index has moved.
    if first <= older.last_month < newer.first_month <= last {
      total_of_first(12, older, newer.base_year) == 12 * points(older, older.last_month)
        and points(newer, newer.first_month) == Points(100).units
    }
  }
}

spec fn is_flat(series: Series, first: YearMonth, last: YearMonth) -> Bool {
  every month, value in series.values {
    every other_month, other_value in series.values {
      if first <= month <= last and first <= other_month <= last { value == other_value }
    }
  }
}

proof fn repeated_rows_are_unchanged(
  rows: [Row],
  tables: Tables,
  share: Share,
  base: [YearMonth],
  current: [YearMonth],
) {
  require are_repeated(rows, share, base, current), every row in rows { tables.has(row) }
  claim if tables.chain(share.index, share.base_year) is some(chain) {
    is_unchanged(chain, base, current)
  }

  if tables.chain(share.index, share.base_year) is some(chain) {
    prove every row in rows {
      if row.index == share.index and row.base_year == share.base_year {
        row.is_in(chain) and chain[0].has(row)
      }
    }

    prove current.map(month => linked_level(chain, month))
      == base.map(month => linked_level(chain, month))
  }
}

proof fn still_series_are_unchanged(
  chain: [Series],
  first: YearMonth,
  last: YearMonth,
  base: [YearMonth],
  current: [YearMonth],
) {
  require stands_still(chain, first, last), base.size == current.size
  require has_levels(chain, base), are_between(base, first, last)
  require has_levels(chain, current), are_between(current, first, last)
  claim is_unchanged(chain, base, current)

  prove every at, month in base {
    linked_level(chain, current[at]).equals(linked_level(chain, month))
  } by {
    if month <= current[at] {
      still_series_keep_their_level(chain, first, last, month, current[at])
    } else {
      // The same holds with the months the other way round.
      still_series_keep_their_level(chain, first, last, current[at], month)
    }
  }

  equals_sum_alike(
    current.map(month => linked_level(chain, month)),
    base.map(month => linked_level(chain, month)),
  )
}

proof fn still_series_keep_their_level(
  chain: [Series],
  first: YearMonth,
  last: YearMonth,
  then: YearMonth,
  now: YearMonth,
) {
  require stands_still(chain, first, last), first <= then <= now <= last
  require has_level(chain, then), has_level(chain, now)
  decreases source(chain, now) else 0
  claim linked_level(chain, now).equals(linked_level(chain, then))

  if source(chain, now) is some(at) {
    prove is_flat(chain[at], first, last)
    if source(chain, then) != at {
      // Nothing moved until the predecessor ended, and nothing has moved since.
      older = predecessor(chain, at)
      ended = chain[older].last_month
      prove source(chain, ended) == older
      still_series_keep_their_level(chain, first, last, then, ended)
      link = link_ratio(chain[older], chain[at])
      link_cancels(scale(chain, older), link, points(chain[older], ended), points(chain[at], now))
      equality_is_transitive(
        linked_level(chain, now),
        linked_level(chain, ended),
        linked_level(chain, then),
      )
    }
  }
}

proof fn link_cancels(factor: Ratio, link: Ratio, old_points: Int, new_points: Int) {
  require link.top * new_points == link.bottom * old_points
  claim factor.times(link.top, link.bottom).times(new_points, 1).equals(factor.times(old_points, 1))
}
