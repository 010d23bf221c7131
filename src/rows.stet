// Reads the rows of a CSV file that a person typed, and says which line is at fault.
import csv

// `line` is none if the fault is in the file as a whole.
pub data BadInput { line: Int?, message: Text }

pub type Row { pub readonly line: Int, cells: Map<Text, Text> }

// Finds `columns` by their headings, in any order or case. Other columns and empty rows are
// skipped.
pub fn read_rows(text: Str, columns: [Str]) -> List<Row> {
  parse_rows(text, columns) catch csv.ParseError(e) {
    fail BadInput { line: e.line, message: "{e.kind.message()}" }
  }
}

fn parse_rows(text: Str, columns: [Str]) -> List<Row> {
  var reader = csv.named_reader(text, csv.guess_separator(text))
  reader.rename_columns(name => name.trim().lower_ascii())
  if columns.first_where(column => not reader.names.any(name => name == column)) is some(missing) {
    fail BadInput {
      line: none,
      message: "no {missing} column: the first row must name {columns.join(", ")}",
    }
  }

  var rows = List<Row>()
  while reader.next() {
    if reader.row.all(cell => cell.is_blank()) { continue }
    var cells = Map<Text, Text>()
    for at, name in reader.names { cells[name] = reader.row[at].trim() }
    rows.push(Row { line: reader.line, cells })
  }

  rows
}

pub fn Row.text(self, column: Str) -> Text {
  @cells.get(column) else panic("only the columns that were asked for are read")
}

pub fn Row.bad_cell(self, column: Str, expected: Str) -> BadInput {
  BadInput { line: @line, message: "{column} must be {expected}, not \"{@text(column)}\"" }
}

pub fn Row.number(self, column: Str, low: Int, high: Int) -> F64 {
  if @text(column).to_float() is some(number) and F64(low) <= number <= F64(high) { return number }
  fail @bad_cell(column, "a number from {low.with_commas()} to {high.with_commas()}")
}
