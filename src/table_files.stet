// Reads the index tables from CSV. This is only tested: the proofs start at `Tables.of`.
part of tables

import csv
import system

Row is csv.Csv

// A column that a file separated by commas may not have. Its position counts from 1.
pub data ExtraColumn { position: Int, heading: Text }

ExtraColumn is Shown {
  fn text(self) -> Text {
    column = if @heading.is_blank() { "{@position}" } else { "\"{@heading}\"" }
    "extra column {column}: tables separated by commas have only index, base_year, month and "
      + "value, so remove that column, or use semicolons with decimal commas"
  }
}

// A cell that may have swallowed a row, and the line on which it starts.
pub data StrayQuote { line: Int }

StrayQuote is Shown {
  fn text(self) -> Text {
    "the quote on line {@line} starts a cell with a line break and three or more separators, "
      + "which could hide a row, so remove any ditto marks or stray quotes, or reword that cell"
  }
}

// Reads the columns index, base_year, month and value. A file that's separated by semicolons has
// decimal commas, as an Austrian spreadsheet writes it. Other columns are refused in a file that's
// separated by commas, and otherwise ignored.
pub fn Tables.from_csv(text: Str) -> Tables
    fails Conflict | ExtraColumn | StrayQuote | csv.ParseError | csv.RecordError {
  Tables.of(read_rows(text, separator_of(text)))
}

const separators: List<csv.Separator> = [',', ';', '\t', '|']

// It's the one that splits the header into the four columns, since notes can mislead a guess. If
// there's none, the guess only decides how the refusal is worded.
fn separator_of(text: Str) -> csv.Separator {
  possible =
    separators.filter(separator => header_of(text, separator).is_complete() catch _ { false })

  // An extra heading may itself list the four between other separators, and then the rows decide.
  if possible.size > 1
      and possible.first_where(separator => fits_rows(text, separator)) is some(fitting) {
    return fitting
  }

  possible.first() else csv.guess_separator(text)
}

fn fits_rows(text: Str, separator: csv.Separator) -> Bool {
  _ = read_rows(text, separator) catch e { return e is StrayQuote(_) }
  true
}

data Header { line: Size, headings: List<Text> }

const padding = ascii_set(" \t")

fn header_of(text: Str, separator: csv.Separator) -> Header {
  var reader = csv.reader(text, separator)
  if not reader.next() { return Header { line: 1, headings: [] } }
  Header {
    line: reader.line,
    headings: reader.row.map(heading => copy heading.trim_chars(padding)),
  }
}

fn Header.is_complete(self) -> Bool { csv.column_names<Row>().all(name => @headings.has(name)) }

fn read_rows(text: Str, separator: csv.Separator) -> List<Row> {
  refuse_stray_quotes(text, separator)
  header = header_of(text, separator)
  if separator == ',' { refuse_extra_columns(header.headings) }

  decimal_mark: csv.DecimalMark = if separator == ';' { :comma } else { :point }
  records = csv.RecordOptions { trim_cells: true, decimal_mark }

  // This fails, and names the column that's missing.
  if not header.is_complete() { return csv.decode<Row>(text, separator, records) }

  // The rest is read by lines, since `csv.decode` would judge the extra columns too.
  columns = needed_columns(header)
  var rows = List<Row>()
  var reader = csv.named_line_reader_with(csv.Options {
    separator,
    header_rules: csv.HeaderRules { duplicate_names: :first },
    max_row_bytes: system.no_limit,
  })

  for line in text.split_inclusive('\n') {
    match reader.add_line(line) {
      // A spreadsheet saves its empty rows too, and they stay empty whatever an extra column holds.
      :row => if not columns.all(at => reader.row[at].trim_chars(padding).is_empty()) {
        rows.push(reader.decode<Row>(records))
      }
      :invalid(kind) => fail csv.ParseError { line: reader.error_line(), kind }
      :need_input => {}
    }
  }

  if reader.end() is :invalid(kind) { fail csv.ParseError { line: reader.error_line(), kind } }
  rows
}

// Where the four columns are. Any other heading may be repeated, but theirs may not.
fn needed_columns(header: Header) -> List<Int> {
  needed = csv.column_names<Row>()
  var columns = List<Int>()
  for at, heading in header.headings {
    if needed.has(heading) { columns.push(at) }
  }

  if columns.size > needed.size {
    fail csv.ParseError { line: header.line, kind: :duplicate_column }
  }

  columns
}

// All that's between two ditto marks is one cell. If they're a row apart, that cell has a line
// break and the three separators that every row has, and nobody can tell it from a note like that.
fn refuse_stray_quotes(text: Str, separator: csv.Separator) {
  if not text.has('"') { return }

  // Text that isn't CSV is refused when its rows are read.
  var reader = csv.reader(text, separator)
  while (reader.next() catch _ { false }) {
    for at, cell in reader.row {
      if (cell.has('\n') or cell.has('\r')) and cell.bytes.count(byte => byte == separator) >= 3 {
        fail StrayQuote { line: reader.line + reader.row[..at].sum(earlier => earlier.count("\n")) }
      }
    }
  }
}

// Between commas, 103,9 is two cells. An extra column could take one of them, and the other would
// pass for the value.
fn refuse_extra_columns(headings: [Text]) {
  needed = csv.column_names<Row>()
  for at, heading in headings {
    if not needed.has(heading) or headings[..at].has(heading) {
      fail ExtraColumn { position: at + 1, heading }
    }
  }
}
