// The published index values. An index has one series for each base year that it has had.
import csv
import time { Year, YearMonth }
import ./contracts { Name }

pub type Points = Decimal(4)
pub type IndexValue = Points where it > 0

pub data Row { index: Name, base_year: Year, month: YearMonth, value: IndexValue }
Row is csv.Csv

pub type Series {
  pub readonly index: Name,
  pub readonly base_year: Year,
  pub readonly values: Map<YearMonth, IndexValue>,
  pub readonly first_month: YearMonth,
  pub readonly last_month: YearMonth,
}
  claim @values.has(@first_month) and @values.has(@last_month)
  claim every month, _ in @values { @first_month <= month <= @last_month }

// Each index's series are in the order of their base years.
pub type Tables { by_index: Map<Text, List<Series>> }

// A row that disagrees with an earlier one for the same series and month.
pub data Conflict { row: Row, earlier_value: IndexValue }

Conflict is Shown {
  fn text(self) -> Text {
    "{@row.index} ({@row.base_year}=100) has two different values for {@row.month}"
  }
}

fn Series.new(row: Row) -> Series {
  var values = Map<YearMonth, IndexValue>()
  values[row.month] = row.value
  Series {
    index: row.index,
    base_year: row.base_year,
    values,
    first_month: row.month,
    last_month: row.month,
  }
}

fn Series.add(edit self, row: Row) {
  if @values.get(row.month) is some(earlier_value) and earlier_value != row.value {
    fail Conflict { row, earlier_value }
  }

  @values[row.month] = row.value
  if row.month < @first_month { @first_month = row.month }
  if row.month > @last_month { @last_month = row.month }
}

// The rows may be in any order, and may be repeated.
pub fn Tables.of(rows: [Row]) -> Tables {
  var by_index = Map<Text, List<Series>>()
  for row in rows.sorted_by(row => row.base_year) {
    edit chain = by_index.get_or_insert(row.index, [])
    if chain.last()?.base_year == row.base_year {
      chain[chain.size - 1].add(row)
    } else {
      chain.push(Series(row))
    }
  }

  Tables { by_index }
}

// Reads the columns index, base_year, month and value. A file that's separated by semicolons has
// decimal commas, as an Austrian spreadsheet writes it.
pub fn Tables.from_csv(text: Str) -> Tables {
  separator = csv.guess_separator(text)
  decimal_mark: csv.DecimalMark = if separator == ';' { :comma } else { :point }
  Tables.of(csv.decode<Row>(text, separator, csv.RecordOptions { trim_cells: true, decimal_mark }))
}

// Returns the index's series with this base year, followed by those with later ones.
pub fn Tables.chain(self, index: Str, base_year: Year) -> [Series]? {
  claim if result is some(chain) { chain.size > 0 and chain[0].base_year == base_year }

  all = try @by_index.get(index)
  all[try all.find_where(series => series.base_year == base_year)..]
}
