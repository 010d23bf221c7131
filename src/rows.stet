// Reads the rows of a CSV file that a person typed, and says which line is at fault.
import csv
import unicode

const separators: List<csv.Separator> = [',', ';', '\t', '|']
const min_numbers_in_row = 3  // A route's row has three, and a sheet's has four.

// `line` is none if the fault is in the file as a whole.
pub data BadInput { line: Int?, message: Text }

pub type Row { pub readonly line: Int, cells: Map<Text, Text> }

// Finds `columns` by their headings, in any order or case. Other columns and empty rows are
// skipped. An `optional` column is read too, if a heading has just its letters and digits.
pub fn read_rows(text: Str, columns: [Str], optional: [Str] = []) -> List<Row> {
  parse_rows(text, columns, optional) catch csv.ParseError(e) { fail bad_csv(e) }
}

// For a file whose columns aren't all known. Returns its headings as they're typed, and their line.
pub fn typed_headings(text: Str, known: [Str]) -> (List<Text>, Int) {
  var reader = csv.reader(text, separator_of(text, known))
  has_row = next_filled_row(edit reader) catch e { fail bad_csv(e) }
  if has_row { (reader.row.map(cell => "{cell.trim()}"), reader.line) } else { ([], 1) }
}

fn bad_csv(error: csv.ParseError) -> BadInput {
  BadInput { line: error.line, message: "{error.kind.message()}" }
}

fn parse_rows(text: Str, columns: [Str], optional: [Str]) -> List<Row> {
  separator = separator_of(text, columns)
  var reader = csv.reader(text, separator)
  headings = read_headings(edit reader).map(heading => column_of(heading, optional))
  refuse_swallowed_rows(reader, separator)
  wanted = columns + optional.filter(column => headings.has(column))
  places = wanted.map(column => place_of(column, headings, columns, reader.line))

  var rows = List<Row>()
  while next_filled_row(edit reader) {
    if reader.row.size != headings.size {
      fail csv.ParseError { line: reader.line, kind: :wrong_cell_count }
    }

    refuse_swallowed_rows(reader, separator)
    var cells = Map<Text, Text>()
    for at, column in wanted { cells[column] = reader.row[places[at]].trim() }
    rows.push(Row { line: reader.line, cells })
  }

  rows
}

// The one that sets the columns' headings apart. If none does, a guess serves to say what's wrong.
fn separator_of(text: Str, columns: [Str]) -> csv.Separator {
  for separator in separators {
    var reader = csv.reader(text, separator)
    headings = read_headings(edit reader) catch _ { continue }
    if columns.all(column => headings.has(column)) { return separator }
  }

  csv.guess_separator(text)
}

fn read_headings(edit reader: csv.Reader) -> List<Text> {
  if not next_filled_row(edit reader) { return [] }
  reader.row.map(cell => cell.trim().lower_ascii())
}

// An optional column's heading is matched loosely, since nothing would say that it was missed.
fn column_of(heading: Str, optional: [Str]) -> Text {
  optional.first_where(column => spelling(column) == spelling(heading)) else heading
}

fn spelling(heading: Str) -> List<Char> { heading.chars.filter(is_letter_or_digit) }

fn next_filled_row(edit reader: csv.Reader) -> Bool {
  while reader.next() {
    if reader.row.any(cell => not cell.is_blank()) { return true }
  }

  false
}

fn place_of(column: Str, headings: [Text], columns: [Str], line: Size) -> Int {
  if headings.count(heading => heading == column) > 1 {
    fail csv.ParseError { line, kind: :duplicate_column }
  }

  headings.find_where(heading => heading == column) else fail BadInput {
    line: none,
    message: "no {column} column: the first row must name {columns.join(", ")}",
  }
}

// Two stray quotes, such as ditto marks, make one valid cell of all the rows between them. A remark
// may run over several lines too, but it doesn't hold a whole row's separators and numbers.
fn refuse_swallowed_rows(reader: csv.Reader, separator: csv.Separator) {
  for cell in reader.row {
    if not cell.has('\n') { continue }
    pieces = cell.split(separator).list()
    numbers = pieces.sum(piece => piece.lines().count(is_number))
    if pieces.size >= reader.row.size and numbers >= min_numbers_in_row {
      fail BadInput {
        line: reader.line,
        message: "a quote here takes in the next row: is it a ditto mark?",
      }
    }
  }
}

fn is_number(text: Str) -> Bool { text.trim().to_float() is not none }

// In any script.
pub fn is_letter_or_digit(c: Char) -> Bool { unicode.is_letter(c) or unicode.is_digit(c) }

pub fn Row.text(self, column: Str) -> Text {
  @cells.get(column) else panic("only the columns that were asked for are read")
}

// It's empty if the cell is blank, or the file has no such column.
pub fn Row.optional_text(self, column: Str) -> Text {
  if @cells.get(column) is some(text) { unicode.trim(text) } else { "" }
}

pub fn Row.bad_cell(self, column: Str, expected: Str) -> BadInput {
  BadInput { line: @line, message: "{column} must be {expected}, not \"{@text(column)}\"" }
}

pub fn Row.number(self, column: Str, low: Int, high: Int) -> F64 {
  if @text(column).to_float() is some(number) and F64(low) <= number <= F64(high) { return number }
  fail @bad_cell(column, "a number from {low.with_commas()} to {high.with_commas()}")
}
