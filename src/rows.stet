// Reads the rows of a CSV file that a person typed, and says which line is at fault.
import csv

const min_numbers_in_row = 3  // A route's row has three, and a sheet's has four.

// `line` is none if the fault is in the file as a whole.
pub data BadInput { line: Int?, message: Text }

pub type Row { pub readonly line: Int, cells: Map<Text, Text> }

// Finds `columns` by their headings, in any order or case. Other columns and empty rows are
// skipped.
pub fn read_rows(text: Str, columns: [Str]) -> List<Row> {
  parse_rows(text, columns) catch csv.ParseError(e) {
    fail BadInput { line: e.line, message: "{e.kind.message()}" }
  }
}

fn parse_rows(text: Str, columns: [Str]) -> List<Row> {
  separator = csv.guess_separator(text)
  var reader = csv.named_reader(text, separator)
  refuse_swallowed_rows(reader.names, reader.line, separator)
  reader.rename_columns(name => name.trim().lower_ascii())
  if columns.first_where(column => not reader.names.any(name => name == column)) is some(missing) {
    fail BadInput {
      line: none,
      message: "no {missing} column: the first row must name {columns.join(", ")}",
    }
  }

  var rows = List<Row>()
  while reader.next() {
    if reader.row.all(cell => cell.is_blank()) { continue }
    refuse_swallowed_rows(reader.row, reader.line, separator)
    var cells = Map<Text, Text>()
    for at, name in reader.names { cells[name] = reader.row[at].trim() }
    rows.push(Row { line: reader.line, cells })
  }

  rows
}

// Two stray quotes, such as ditto marks, make one valid cell of all the rows between them. A remark
// may run over several lines too, but it doesn't hold a whole row's separators and numbers.
fn refuse_swallowed_rows(cells: [Text], line: Int, separator: csv.Separator) {
  var separators = 0, numbers = 0
  for cell in cells {
    if not cell.has('\n') { continue }
    for part in cell.lines() {
      pieces = part.split(separator).list()
      separators += pieces.size - 1
      numbers += pieces.count(is_number)
    }
  }

  if separators >= cells.size - 1 and numbers >= min_numbers_in_row {
    fail BadInput { line, message: "a quote here takes in the next row: is it a ditto mark?" }
  }
}

fn is_number(text: Str) -> Bool { text.trim().to_float() is not none }

pub fn Row.text(self, column: Str) -> Text {
  @cells.get(column) else panic("only the columns that were asked for are read")
}

pub fn Row.bad_cell(self, column: Str, expected: Str) -> BadInput {
  BadInput { line: @line, message: "{column} must be {expected}, not \"{@text(column)}\"" }
}

pub fn Row.number(self, column: Str, low: Int, high: Int) -> F64 {
  if @text(column).to_float() is some(number) and F64(low) <= number <= F64(high) { return number }
  fail @bad_cell(column, "a number from {low.with_commas()} to {high.with_commas()}")
}
