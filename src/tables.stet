// The published index values. An index has one series for each base year that it has had.
part table_files

import time { Year, YearMonth }
import ./contracts { Name }

pub type Points = Decimal(4)
pub type IndexValue = Points where it > 0

pub data Row { index: Name, base_year: Year, month: YearMonth, value: IndexValue }

pub type Series {
  pub readonly index: Name,
  pub readonly base_year: Year,
  pub readonly values: Map<YearMonth, IndexValue>,
  pub readonly first_month: YearMonth,
  pub readonly last_month: YearMonth,
}
  claim @values.has(@first_month) and @values.has(@last_month)
  claim every month, _ in @values { @first_month <= month <= @last_month }

pub type Tables { by_index: Map<Text, List<Series>> }
  claim every index, chain in @by_index { is_chain_of(chain, index) }

// Whether these series all belong to this index, and are in the order of their base years.
pub spec fn is_chain_of(chain: [Series], index: Str) -> Bool {
  (every series in chain { series.index == index }) and every newer in 0..chain.size {
    every older in 0..newer { chain[older].base_year < chain[newer].base_year }
  }
}

pub spec fn Series.has(self, row: Row) -> Bool {
  @index == row.index and @base_year == row.base_year and @values.get(row.month) == row.value
}

pub spec fn Row.is_in(self, chain: [Series]) -> Bool {
  any series in chain { series.has(self) }
}

pub spec fn Tables.has(self, row: Row) -> Bool { is_filed(@by_index, row) }

spec fn is_filed(by_index: Map<Text, List<Series>>, row: Row) -> Bool {
  by_index.get(row.index) is some(chain) and row.is_in(chain)
}

pub spec fn Row.contradicts(self, other: Row) -> Bool {
  @index == other.index
    and @base_year == other.base_year
    and @month == other.month
    and @value != other.value
}

// A row that disagrees with an earlier one for the same series and month.
pub data Conflict { row: Row, earlier_value: IndexValue }

Conflict is Shown {
  fn text(self) -> Text {
    "{@row.index} ({@row.base_year}=100) has two different values for {@row.month}"
  }
}

fn Series.new(row: Row) -> Series {
  claim result.index == row.index and result.base_year == row.base_year
  claim every other: Row { result.has(other) == (other == row) }

  var values = Map<YearMonth, IndexValue>()
  values[row.month] = row.value
  Series {
    index: row.index,
    base_year: row.base_year,
    values,
    first_month: row.month,
    last_month: row.month,
  }
}

fn Series.add(edit self, row: Row) {
  proved require row.index == @index, row.base_year == @base_year

  claim @index == old @index and @base_year == old @base_year
  claim if succeeds {
    every other: Row { @has(other) == (other == row or (old self).has(other)) }
  }

  claim if fails conflict {
    conflict.row == row
      and conflict.earlier_value != row.value
      and (old self).has(Row { ..row, value: conflict.earlier_value })
  }

  if @values.get(row.month) is some(earlier_value) and earlier_value != row.value {
    fail Conflict { row, earlier_value }
  }

  @values[row.month] = row.value
  if row.month < @first_month { @first_month = row.month }
  if row.month > @last_month { @last_month = row.month }
}

// The rows may be in any order, and may be repeated.
pub fn Tables.of(rows: [Row]) -> Tables fails Conflict {
  // No row is lost, and none is made up.
  claim if succeeds {
    every row: Row { result.has(row) == rows.has(row) }
  }

  // Rows are refused just when two of them contradict each other.
  claim if succeeds {
    every row in rows {
      every other in rows { not row.contradicts(other) }
    }
  }

  claim if fails conflict {
    earlier = Row { ..conflict.row, value: conflict.earlier_value }
    rows.has(conflict.row) and rows.has(earlier) and conflict.row.contradicts(earlier)
  }

  var by_index = Map<Text, List<Series>>()
  sorted = rows.sorted_by(row => row.base_year)
  for at, row in sorted {
    invariant every index, chain in by_index { is_chain_of(chain, index) }
    invariant every _, chain in by_index {
      every series in chain { at > 0 and series.base_year <= sorted[at - 1].base_year }
    }

    invariant every other: Row { is_filed(by_index, other) == sorted[..at].has(other) }

    add_to_chain(edit by_index.get_or_insert(row.index, []), row)
  }

  Tables { by_index }
}

fn add_to_chain(edit chain: List<Series>, row: Row) {
  proved require is_chain_of(chain, row.index)
  proved require every series in chain { series.base_year <= row.base_year }

  claim is_chain_of(chain, row.index)
  claim every series in chain { series.base_year <= row.base_year }
  claim if succeeds {
    every other: Row {
      other.is_in(chain) == (other == row or other.is_in(old chain))
    }
  }

  claim if fails conflict {
    conflict.row == row
      and conflict.earlier_value != row.value
      and Row { ..row, value: conflict.earlier_value }.is_in(old chain)
  }

  if chain.last()?.base_year == row.base_year {
    chain[chain.size - 1].add(row)
  } else {
    chain.push(Series(row))
  }
}

// Returns the index's series with this base year, followed by those with later ones.
pub fn Tables.chain(self, index: Str, base_year: Year) -> [Series]? {
  claim if result is some(chain) { chain.size > 0 and chain[0].base_year == base_year }
  claim if result is some(chain) { is_chain_of(chain, index) }

  // The chain has all of the index's rows from this base year on, and no others.
  claim if result is some(chain) {
    every row: Row {
      row.is_in(chain) == (@has(row) and row.index == index and row.base_year >= base_year)
    }
  }

  claim if result is none {
    every row: Row {
      not (@has(row) and row.index == index and row.base_year == base_year)
    }
  }

  all = try @by_index.get(index)
  all[try all.find_where(series => series.base_year == base_year)..]
}
