// The published index values. An index has one series for each base year that it has had.
import csv
import system
import time { Year, YearMonth }
import ./contracts { Name }

pub type Points = Decimal(4)
pub type IndexValue = Points where it > 0

pub data Row { index: Name, base_year: Year, month: YearMonth, value: IndexValue }
Row is csv.Csv

pub type Series {
  pub readonly index: Name,
  pub readonly base_year: Year,
  pub readonly values: Map<YearMonth, IndexValue>,
  pub readonly first_month: YearMonth,
  pub readonly last_month: YearMonth,
}
  claim @values.has(@first_month) and @values.has(@last_month)
  claim every month, _ in @values { @first_month <= month <= @last_month }

pub type Tables { by_index: Map<Text, List<Series>> }
  claim every index, chain in @by_index { is_chain_of(chain, index) }

// Whether these series all belong to this index, and are in the order of their base years.
pub spec fn is_chain_of(chain: [Series], index: Str) -> Bool {
  (every series in chain { series.index == index }) and every newer in 0..chain.size {
    every older in 0..newer { chain[older].base_year < chain[newer].base_year }
  }
}

pub spec fn Series.has(self, row: Row) -> Bool {
  @index == row.index and @base_year == row.base_year and @values.get(row.month) == row.value
}

pub spec fn Row.is_in(self, chain: [Series]) -> Bool {
  any series in chain { series.has(self) }
}

pub spec fn Tables.has(self, row: Row) -> Bool { is_filed(@by_index, row) }

spec fn is_filed(by_index: Map<Text, List<Series>>, row: Row) -> Bool {
  by_index.get(row.index) is some(chain) and row.is_in(chain)
}

pub spec fn Row.contradicts(self, other: Row) -> Bool {
  @index == other.index
    and @base_year == other.base_year
    and @month == other.month
    and @value != other.value
}

// A row that disagrees with an earlier one for the same series and month.
pub data Conflict { row: Row, earlier_value: IndexValue }

Conflict is Shown {
  fn text(self) -> Text {
    "{@row.index} ({@row.base_year}=100) has two different values for {@row.month}"
  }
}

fn Series.new(row: Row) -> Series {
  claim result.index == row.index and result.base_year == row.base_year
  claim every other: Row { result.has(other) == (other == row) }

  var values = Map<YearMonth, IndexValue>()
  values[row.month] = row.value
  Series {
    index: row.index,
    base_year: row.base_year,
    values,
    first_month: row.month,
    last_month: row.month,
  }
}

fn Series.add(edit self, row: Row) {
  proved require row.index == @index, row.base_year == @base_year

  claim @index == old @index and @base_year == old @base_year
  claim if succeeds {
    every other: Row { @has(other) == (other == row or (old self).has(other)) }
  }

  claim if fails conflict {
    conflict.row == row
      and conflict.earlier_value != row.value
      and (old self).has(Row { ..row, value: conflict.earlier_value })
  }

  if @values.get(row.month) is some(earlier_value) and earlier_value != row.value {
    fail Conflict { row, earlier_value }
  }

  @values[row.month] = row.value
  if row.month < @first_month { @first_month = row.month }
  if row.month > @last_month { @last_month = row.month }
}

// The rows may be in any order, and may be repeated.
pub fn Tables.of(rows: [Row]) -> Tables fails Conflict {
  // No row is lost, and none is made up.
  claim if succeeds {
    every row: Row { result.has(row) == rows.has(row) }
  }

  // Rows are refused just when two of them contradict each other.
  claim if succeeds {
    every row in rows {
      every other in rows { not row.contradicts(other) }
    }
  }

  claim if fails conflict {
    earlier = Row { ..conflict.row, value: conflict.earlier_value }
    rows.has(conflict.row) and rows.has(earlier) and conflict.row.contradicts(earlier)
  }

  var by_index = Map<Text, List<Series>>()
  sorted = rows.sorted_by(row => row.base_year)
  for at, row in sorted {
    invariant every index, chain in by_index { is_chain_of(chain, index) }
    invariant every _, chain in by_index {
      every series in chain { at > 0 and series.base_year <= sorted[at - 1].base_year }
    }

    invariant every other: Row { is_filed(by_index, other) == sorted[..at].has(other) }

    add_to_chain(edit by_index.get_or_insert(row.index, []), row)
  }

  Tables { by_index }
}

fn add_to_chain(edit chain: List<Series>, row: Row) {
  proved require is_chain_of(chain, row.index)
  proved require every series in chain { series.base_year <= row.base_year }

  claim is_chain_of(chain, row.index)
  claim every series in chain { series.base_year <= row.base_year }
  claim if succeeds {
    every other: Row {
      other.is_in(chain) == (other == row or other.is_in(old chain))
    }
  }

  claim if fails conflict {
    conflict.row == row
      and conflict.earlier_value != row.value
      and Row { ..row, value: conflict.earlier_value }.is_in(old chain)
  }

  if chain.last()?.base_year == row.base_year {
    chain[chain.size - 1].add(row)
  } else {
    chain.push(Series(row))
  }
}

// A column that a file separated by commas may not have. Its position counts from 1.
pub data ExtraColumn { position: Int, heading: Text }

ExtraColumn is Shown {
  fn text(self) -> Text {
    column = if @heading.is_blank() { "{@position}" } else { "\"{@heading}\"" }
    "extra column {column}: tables separated by commas have only index, base_year, month and "
      + "value, so remove that column, or use semicolons with decimal commas"
  }
}

// A cell that may have swallowed a row, and the line on which it starts.
pub data StrayQuote { line: Int }

StrayQuote is Shown {
  fn text(self) -> Text {
    "the quote on line {@line} starts a cell with a line break and three or more separators, "
      + "which could hide a row, so remove any ditto marks or stray quotes, or reword that cell"
  }
}

// Reads the columns index, base_year, month and value. A file that's separated by semicolons has
// decimal commas, as an Austrian spreadsheet writes it. Other columns are refused in a file that's
// separated by commas, and otherwise ignored.
pub fn Tables.from_csv(text: Str) -> Tables
    fails Conflict | ExtraColumn | StrayQuote | csv.ParseError | csv.RecordError {
  Tables.of(read_rows(text, separator_of(text)))
}

const separators: List<csv.Separator> = [',', ';', '\t', '|']

// It's the one that splits the header into the four columns, since notes can mislead a guess. If
// there's none, the guess only decides how the refusal is worded.
fn separator_of(text: Str) -> csv.Separator {
  possible =
    separators.filter(separator => header_of(text, separator).is_complete() catch _ { false })

  // An extra heading may itself list the four between other separators, and then the rows decide.
  if possible.size > 1
      and possible.first_where(separator => fits_rows(text, separator)) is some(fitting) {
    return fitting
  }

  possible.first() else csv.guess_separator(text)
}

fn fits_rows(text: Str, separator: csv.Separator) -> Bool {
  _ = read_rows(text, separator) catch e { return e is StrayQuote(_) }
  true
}

data Header { line: Size, headings: List<Text> }

const padding = ascii_set(" \t")

fn header_of(text: Str, separator: csv.Separator) -> Header {
  var reader = csv.reader(text, separator)
  if not reader.next() { return Header { line: 1, headings: [] } }
  Header {
    line: reader.line,
    headings: reader.row.map(heading => copy heading.trim_chars(padding)),
  }
}

fn Header.is_complete(self) -> Bool { csv.column_names<Row>().all(name => @headings.has(name)) }

fn read_rows(text: Str, separator: csv.Separator) -> List<Row> {
  refuse_stray_quotes(text, separator)
  header = header_of(text, separator)
  if separator == ',' { refuse_extra_columns(header.headings) }

  decimal_mark: csv.DecimalMark = if separator == ';' { :comma } else { :point }
  records = csv.RecordOptions { trim_cells: true, decimal_mark }

  // This fails, and names the column that's missing.
  if not header.is_complete() { return csv.decode<Row>(text, separator, records) }

  // The rest is read by lines, since `csv.decode` would judge the extra columns too.
  columns = needed_columns(header)
  var rows = List<Row>()
  var reader = csv.named_line_reader_with(csv.Options {
    separator,
    header_rules: csv.HeaderRules { duplicate_names: :first },
    max_row_bytes: system.no_limit,
  })

  for line in text.split_inclusive('\n') {
    match reader.add_line(line) {
      // A spreadsheet saves its empty rows too, and they stay empty whatever an extra column holds.
      :row => if not columns.all(at => reader.row[at].trim_chars(padding).is_empty()) {
        rows.push(reader.decode<Row>(records))
      }
      :invalid(kind) => fail csv.ParseError { line: reader.error_line(), kind }
      :need_input => {}
    }
  }

  if reader.end() is :invalid(kind) { fail csv.ParseError { line: reader.error_line(), kind } }
  rows
}

// Where the four columns are. Any other heading may be repeated, but theirs may not.
fn needed_columns(header: Header) -> List<Int> {
  needed = csv.column_names<Row>()
  var columns = List<Int>()
  for at, heading in header.headings {
    if needed.has(heading) { columns.push(at) }
  }

  if columns.size > needed.size {
    fail csv.ParseError { line: header.line, kind: :duplicate_column }
  }

  columns
}

// All that's between two ditto marks is one cell. If they're a row apart, that cell has a line
// break and the three separators that every row has, and nobody can tell it from a note like that.
fn refuse_stray_quotes(text: Str, separator: csv.Separator) {
  if not text.has('"') { return }

  // Text that isn't CSV is refused when its rows are read.
  var reader = csv.reader(text, separator)
  while (reader.next() catch _ { false }) {
    for at, cell in reader.row {
      if (cell.has('\n') or cell.has('\r')) and cell.bytes.count(byte => byte == separator) >= 3 {
        fail StrayQuote { line: reader.line + reader.row[..at].sum(earlier => earlier.count("\n")) }
      }
    }
  }
}

// Between commas, 103,9 is two cells. An extra column could take one of them, and the other would
// pass for the value.
fn refuse_extra_columns(headings: [Text]) {
  needed = csv.column_names<Row>()
  for at, heading in headings {
    if not needed.has(heading) or headings[..at].has(heading) {
      fail ExtraColumn { position: at + 1, heading }
    }
  }
}

// Returns the index's series with this base year, followed by those with later ones.
pub fn Tables.chain(self, index: Str, base_year: Year) -> [Series]? {
  claim if result is some(chain) { chain.size > 0 and chain[0].base_year == base_year }
  claim if result is some(chain) { is_chain_of(chain, index) }

  // The chain has all of the index's rows from this base year on, and no others.
  claim if result is some(chain) {
    every row: Row {
      row.is_in(chain) == (@has(row) and row.index == index and row.base_year >= base_year)
    }
  }

  claim if result is none {
    every row: Row {
      not (@has(row) and row.index == index and row.base_year == base_year)
    }
  }

  all = try @by_index.get(index)
  all[try all.find_where(series => series.base_year == base_year)..]
}
