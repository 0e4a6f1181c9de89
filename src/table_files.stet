// Reads the index tables from CSV. This is only tested: the proofs start at `Tables.of`.
part of tables

import csv
import system

Row is csv.Csv

// A column that a file separated by commas may not have. Its position counts from 1.
pub data ExtraColumn { position: Int, heading: Text }

ExtraColumn is Shown {
  fn text(self) -> Text {
    column = if @heading.is_blank() { "{@position}" } else { "\"{@heading}\"" }
    "extra column {column}: tables separated by commas have only index, base_year, month and "
      + "value, so remove that column, or use semicolons with decimal commas"
  }
}

// A cell that may have swallowed a row, and the line on which it starts.
pub data StrayQuote { line: Int }

StrayQuote is Shown {
  fn text(self) -> Text {
    "the quote on line {@line} starts a cell with a line break and three or more separators, "
      + "which could hide a row, so remove any ditto marks or stray quotes, or reword that cell"
  }
}

// Reads the columns index, base_year, month and value. A file that's separated by semicolons has
// decimal commas, as an Austrian spreadsheet writes it. Other columns are refused in a file that's
// separated by commas, and otherwise ignored.
pub fn Tables.from_csv(text: Str) -> Tables
    fails Conflict | ExtraColumn | StrayQuote | csv.ParseError | csv.RecordError {
  Tables.of(read_rows(text, find_header(text)))
}

// The first row, as one separator splits it. Each of its cells is either needed or extra.
data Header {
  separator: csv.Separator,
  line: Size,
  needed: List<Int>,         // Where each of the four headings first appears, counting from 0.
  extra: List<ExtraColumn>,  // All the rest, including any repeat of those four.
}

const separators: List<csv.Separator> = [',', ';', '\t', '|']
const padding = ascii_set(" \t")

// The separator is the one that gives the four columns, since notes can mislead a guess. If there's
// none, the guess only decides how the refusal is worded.
fn find_header(text: Str) -> Header {
  possible = separators
    .filter_map(separator => read_header(text, separator) catch _ { return none })
    .filter(header => header.has_all_four())

  // An extra heading may itself list the four between other separators, and then the rows decide.
  if possible.size > 1
      and possible.first_where(header => fits_rows(text, header)) is some(fitting) {
    return fitting
  }

  possible.first() else read_header(text, csv.guess_separator(text))
}

// A stray quote counts as a fit, since its cell is full of this header's separator. Trying the next
// one could hide that refusal behind a misleading one.
fn fits_rows(text: Str, header: Header) -> Bool {
  _ = read_rows(text, header) catch e { return e is StrayQuote(_) }
  true
}

fn read_header(text: Str, separator: csv.Separator) -> Header {
  var reader = csv.reader(text, separator)
  if not reader.next() { return Header { separator, line: 1, needed: [], extra: [] } }

  var header = Header { separator, line: reader.line, needed: [], extra: [] }
  var unseen = csv.column_names<Row>()
  for at, cell in reader.row {
    heading = cell.trim_chars(padding)
    if unseen.find(heading) is some(found) {
      _ = unseen.remove(found)
      header.needed.push(at)
    } else {
      header.extra.push(ExtraColumn { position: at + 1, heading })
    }
  }

  header
}

fn Header.has_all_four(self) -> Bool { @needed.size == csv.column_names<Row>().size }

fn read_rows(text: Str, header: Header) -> List<Row> {
  // This has a pass of its own, since a stray quote can be the cause of any other fault.
  refuse_stray_quotes(text, header.separator)
  refuse_bad_headings(text, header)
  decode_rows(text, header)
}

// All that's between two ditto marks is one cell. If they're a row apart, that cell has a line
// break and the three separators that every row has, and nobody can tell it from a note like that.
fn refuse_stray_quotes(text: Str, separator: csv.Separator) {
  if not text.has('"') { return }

  // Text that isn't CSV is refused when its rows are read.
  var reader = csv.reader(text, separator)
  while (reader.next() catch _ { false }) {
    for at, cell in reader.row {
      if (cell.has('\n') or cell.has('\r')) and cell.bytes.count(byte => byte == separator) >= 3 {
        fail StrayQuote { line: reader.line + reader.row[..at].sum(earlier => earlier.count("\n")) }
      }
    }
  }
}

fn refuse_bad_headings(text: Str, header: Header) {
  // Between commas, 103,9 is two cells. An extra column could take one of them, and the other would
  // pass for the value.
  if header.separator == ',' and header.extra.first() is some(column) { fail column }

  // The csv library words this refusal, with the headings that may be misspellings. It has no call
  // that checks just a header, but `decode` does so before it reads a row.
  if not header.has_all_four() {
    _ = csv.decode<Row>(text, header.separator, csv.RecordOptions { trim_cells: true })
  }

  // Any other heading may be repeated.
  names = csv.column_names<Row>()
  if header.extra.any(column => names.has(column.heading)) {
    fail csv.ParseError { line: header.line, kind: :duplicate_column }
  }
}

// This goes by lines, since `csv.decode` would judge the extra columns too.
fn decode_rows(text: Str, header: Header) -> List<Row> {
  decimal_mark: csv.DecimalMark = if header.separator == ';' { :comma } else { :point }
  records = csv.RecordOptions { trim_cells: true, decimal_mark }
  var rows = List<Row>()
  var reader = csv.named_line_reader_with(csv.Options {
    separator: header.separator,
    header_rules: csv.HeaderRules { duplicate_names: :first },
    max_row_bytes: system.no_limit,
  })

  for line in text.split_inclusive('\n') {
    match reader.add_line(line) {
      // A spreadsheet saves its empty rows too, and they stay empty whatever an extra column holds.
      :row => if not header.needed.all(at => reader.row[at].trim_chars(padding).is_empty()) {
        rows.push(reader.decode<Row>(records))
      }
      :invalid(kind) => fail csv.ParseError { line: reader.error_line(), kind }
      :need_input => {}
    }
  }

  if reader.end() is :invalid(kind) { fail csv.ParseError { line: reader.error_line(), kind } }
  rows
}
