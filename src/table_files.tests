import sim
import ./samples { tables_with }

test "semicolons go with decimal commas" {
  expect Tables.from_csv("index;base_year;month;value\r\nwages;2016;2024-01;125,3\r\n")
    == tables_with(["wages, 2016, 2024-01, 125.3"])
}

test "a value has to be a positive number, and is never rounded" {
  value = each("0", "-1", "", "n/a", "100.00001", `"103,9"`, `"103,900"`)
  expect tables_with(["wages,2016,2024-01,{value}"]) fails csv.RecordError {
    column: "value",
    line: 2,
    ..,
  }
}

test "a decimal comma between commas isn't read as a whole number" {
  expect tables_with(["wages,2016,2024-01,125,3"]) fails csv.ParseError { line: 2, .. }
}

test "a point between semicolons isn't read as a thousands mark" {
  expect Tables.from_csv(
    "index;base_year;month;value\nwages;2016;2024-01;{each("125.3", "1.253")}\n"
  ) fails csv.RecordError { column: "value", .. }
}

test "the first extra column between commas is refused, whatever its heading" {
  four = "index,base_year,month,value"
  expect Tables.from_csv("\u{feff}\r\nsource,{four},note") fails ExtraColumn {
    position: 1,
    heading: "source",
  }

  expect Tables.from_csv("index, ,base_year,month,value,") fails ExtraColumn {
    position: 2,
    heading: "",
  }

  expect Tables.from_csv("{four}, note, note") fails ExtraColumn { position: 5, heading: "note" }
  expect Tables.from_csv("{four},value") fails ExtraColumn { position: 5, heading: "value" }
  expect Tables.from_csv(four + `,"a,b"`) fails ExtraColumn { position: 5, heading: "a,b" }
}

test "an extra column is named even if its cells hold another separator" {
  text = """
    index,base_year,month,value,note
    wages,2020,2024-01,100,final; checked
    wages,2020,2024-02,101,5,final; checked
    wages,2020,2024-03,102,final; checked
    wages,2020,2024-04,103,9,final; checked
    """
  expect Tables.from_csv(text.replace(";", each(";", "\t", "|"))) fails ExtraColumn {
    position: 5,
    heading: "note",
  }
}

test "spaces, quotes and a byte-order mark don't make a column extra" {
  header = each(
    " index, base_year,\tmonth ,value ",
    `"index","base_year","month","value"`,
    "\u{feff}\nindex,base_year,month,value",
  )
  expect Tables.from_csv("{header}\r\nwages,2020,2024-06,103.9") == meant(103.9)
}

test "an extra column is ignored between semicolons, tabs or bars" {
  text = "index;base_year;month;value;source (year, month, day);\nwages;2020;2024-06;103.9;a, b;2"
  expect Tables.from_csv(text.replace(".", ",")) == meant(103.9)
  expect Tables.from_csv(text.replace(";", each("\t", "|"))) == meant(103.9)
}

test "headings may be quoted between semicolons" {
  header = `"index";"base_year";"month";"value"`
  expect Tables.from_csv("{header}\nwages;2020;2024-06;103,9") == meant(103.9)
}

test "a header with a broken quote is refused" {
  expect Tables.from_csv(`index,base_year,month,value,"note`) fails csv.ParseError { line: 1, .. }
}

test "a column that's missing is named" {
  expect Tables.from_csv(each("", "base_year,month,value")) fails csv.RecordError {
    column: "index",
    ..,
  }
}

type Index = wages | metals
type Spelling = commas | semicolons

test "a file gives the tables of its rows" (
  cells: List<(Index, Year, YearMonth, IndexValue)>,
  spelling: Spelling,
) {
  rows = cells.map(((index, base_year, month, value)) => Row {
    index: index.name,
    base_year,
    month,
    value,
  })

  var text = "index,base_year,month,value\n"
  for row in rows {
    text.add("{row.index},{row.base_year},{row.month},{row.value}\n")
  }

  if spelling is :semicolons { text = text.replace(",", ";").replace(".", ",") }

  expected = Tables.of(rows) catch _ {
    expect Tables.from_csv(text) fails Conflict { .. }
    return
  }

  expect Tables.from_csv(text) == expected
}

table Separation | separator: Str {
  commas         | ","
  semicolons     | ";"
  tabs           | "\t"
  bars           | "|"
}

// A column's heading, and its cell in the file's only row.
data Column { heading: Text, cell: Text }

// The four columns of a row of wages, in any order.
fn shuffled_columns(value: Str) -> List<Column> {
  var columns = List<Column>()
  insert_anywhere(edit columns, Column { heading: "index", cell: "wages" })
  insert_anywhere(edit columns, Column { heading: "base_year", cell: "2020" })
  insert_anywhere(edit columns, Column { heading: "month", cell: "2024-06" })
  insert_anywhere(edit columns, Column { heading: "value", cell: value })
  columns
}

fn insert_anywhere(edit columns: List<Column>, take column: Column) {
  columns.insert(Sim.below(columns.size + 1), column)
}

// The tables that those columns are meant to give.
fn meant(value: IndexValue) -> Tables {
  Tables.of([
    Row { index: "wages", base_year: 2020, month: YearMonth { year: 2024, month: 6 }, value },
  ])
}

test "a value with a decimal comma is read whole, or refused" (value: IndexValue) {
  separator = each(Separation.all).separator
  var columns = shuffled_columns(value.text().replace(".", ","))
  for number in 0..each(0..=2) {
    heading = if Sim.below(2) == 0 { "" } else { "note {number}" }
    insert_anywhere(edit columns, Column { heading, cell: sim.one_of(["", "2", "final"]) })
  }

  // Whoever has nothing to put in a cell may leave out its separator too.
  typed = columns.filter(column => column.cell != "" or Sim.below(2) == 0)
  text = columns.map(column => column.heading).join(separator)
    + "\n"
    + typed.map(column => column.cell).join(separator)

  tables = Tables.from_csv(text) catch _ {
    expect separator != ";" or typed.size < columns.size
    return
  }

  expect tables == meant(value)
}

const three_months: List<Text> = ["2024-06", "2024-07", "2024-08"]

// The cells of a header and three rows, with the columns in any order.
fn shuffled_lines(separator: Str, extra_columns: Int) -> List<List<Text>> {
  var columns = shuffled_columns(if separator == ";" { "103,9" } else { "103.9" })
  for number in 0..extra_columns {
    insert_anywhere(edit columns, Column { heading: "note {number}", cell: "final" })
  }

  headings = columns.map(column => column.heading)
  [headings]
    + three_months.map(month => columns.map(column => column.cell.replace("2024-06", month)))
}

// The tables that those lines are meant to give.
fn three_rows() -> Tables {
  tables_with(three_months.map(month => "wages,2020,{month},103.9\n"))
}

fn joined(lines: [List<Text>], separator: Str) -> Text {
  lines.map(cells => cells.join(separator)).join(sim.one_of(["\n", "\r\n"]))
}

fn add_stray_quote(edit cell: Text) { cell = sim.one_of(["\"", "\"{cell}", "{cell}\""]) }

type Strays = down_one_column | two_anywhere

test "stray quotes never hide a row" (strays: Strays) {
  separator = each(Separation.all).separator
  var lines = shuffled_lines(separator, if separator == "," { 0 } else { Sim.below(3) })
  width = lines[0].size
  match strays {
    :down_one_column => {
      column = Sim.below(width)
      for edit cells in lines {
        if Sim.below(2) == 0 { add_stray_quote(edit cells[column]) }
      }
    }
    :two_anywhere => for _ in 0..2 {
      add_stray_quote(edit lines[Sim.below(lines.size)][Sim.below(width)])
    }
  }

  tables = Tables.from_csv(joined(lines, separator)) catch _ { return }
  expect tables == three_rows()
}

type ExtraCount = Int where 0 <= it <= 2

fn line_of_stray_quote(text: Str) -> Int? {
  _ = Tables.from_csv(text) catch StrayQuote(stray) { return stray.line }
  none
}

test "any cell with a line break and three separators is refused, by its line" (extra: ExtraCount) {
  separator = each(Separation.all).separator
  cell = sim.one_of(["a;b\nc;d;e", ";;;\n", "\r\n;;;;", ";\r;;"]).replace(";", separator)
  var lines = shuffled_lines(separator, extra)
  row = Sim.below(lines.size)
  lines[row][Sim.below(lines[0].size)] = "\"{cell}\""
  expect line_of_stray_quote(joined(lines, separator)) == row + 1
}

test "a stray quote's line counts blank lines, and the lines of the cells before it" {
  text = "\nindex;base_year;month;value;a;b\n\nwages;2020;2024-06;103,9;\"1\n2\r\n3\";\";;;\n\""
  expect Tables.from_csv(text) fails StrayQuote { line: 6 }
}

test "a note may have a line break or three separators, if it hasn't both" {
  note = each("a;b\nc;d", "a;b;c;d;e", "a,b,c,d\ne")
  text = "index;base_year;month;value;\"{note}\"\nwages;2020;2024-06;103,9;\"{note}\""
  expect Tables.from_csv(text) == meant(103.9)
}

// What an extra column's heading and cells are made of.
table Piece        | text: Str {
  word             | "note"
  space            | " "
  comma            | ","
  commas           | "a, b, c, d, e, f"
  semicolon        | ";"
  tab              | "\t"
  bar              | "|"
  quote            | "\""
  line_feed        | "\n"
  windows_break    | "\r\n"
  header_in_commas | ",index,base_year,month,value,"
  header_in_semis  | ";index;base_year;month;value;"
  header_in_tabs   | "\tindex\tbase_year\tmonth\tvalue\t"
  header_in_bars   | "|index|base_year|month|value|"
}

type Note = List<Piece> where it.size <= 4

// It has a heading, a cell in each of the three rows, and one in a row that's otherwise empty.
type NoteColumn = [Note; 5]

test "extra columns are ignored whatever they hold, unless that could hide a row" (
  extra: List<NoteColumn>,
  is_repeated: Bool,
) {
  separator: csv.Separator = each(';', '\t', '|')
  var lines = shuffled_lines("{Char(separator)}", 0) + [List.filled(4, Text())]
  var could_hide_a_row = false
  for column in extra.first_items(2) {
    notes = column.map(note => note.map(piece => piece.text).join(""))
    if notes.any(note => note.has('\n') and note.split(separator).count() > 3) {
      could_hide_a_row = true
    }

    for _ in 0..if is_repeated { 2 } else { 1 } {
      at = Sim.below(lines[0].size + 1)
      for line, note in notes { lines[line].insert(at, note) }
    }
  }

  var writer = csv.Writer.for_programs(separator)
  for cells in lines { writer.write_row(cells) }
  text = writer.take_text()
  if could_hide_a_row {
    expect Tables.from_csv(text) fails StrayQuote { .. }
  } else {
    expect Tables.from_csv(text) == three_rows()
  }
}

test "one of the four headings can't be repeated, even with spaces around it" {
  text = "\nindex;base_year;month;value;{each("index", "base_year", " month", "\"value \"")}"
  expect Tables.from_csv(text.replace(";", each(";", "\t", "|"))) fails csv.ParseError {
    line: 2,
    kind: :duplicate_column,
  }
}

test "an empty row is skipped, even with a note, but one that's partly filled in is refused" {
  text =
    "index;base_year;month;value;note\n;;;;\nwages;2020;2024-06;103,9;\n; ;;;Source: the office\n"
  expect Tables.from_csv(text) == meant(103.9)
  expect Tables.from_csv(text + each("wages;;;;", ";;;104;")) fails csv.RecordError { line: 5, .. }
}

test "broken quoting is refused in an extra column too" {
  text = "index;base_year;month;value;note\nwages;2020;2024-06;103,9;"
  expect Tables.from_csv(text + each(`"open`, `5" pipe`, `"a" b`)) fails csv.ParseError {
    line: 2,
    ..,
  }
}

test "a note may be of any length" {
  text = "index;base_year;month;value;note\nwages;2020;2024-06;103,9;" + "x".repeat(1_100_000)
  expect Tables.from_csv(text) == meant(103.9)
}
