// Reads the rows of a CSV file that a person typed, and says which line is at fault.
import csv
import unicode

const separators: List<csv.Separator> = [',', ';', '\t', '|']
const min_numbers_in_row = 3  // A route's row has three, and a sheet's has four.

// `line` is none if the fault is in the file as a whole.
pub data BadInput { line: Int?, message: Text }

// `text` is without the ASCII spaces around it.
data Cell { column: Text, text: Text }

// It has so few cells that searching a list is quicker than building a Map.
pub type Row { pub readonly line: Int, cells: List<Cell> }

// `name` is what the column is found by, and what a message calls it.
pub type Heading { pub readonly typed: Text, pub readonly name: Text }

fn Heading.new(cell: Str) -> Heading {
  Heading { typed: cell.trim(), name: cell.trim().lower_ascii() }
}

// A file whose headings have been read. They're on `line`.
pub type CsvFile {
  pub readonly headings: List<Heading>,
  pub readonly line: Size,
  reader: csv.Reader,
  separator: csv.Separator,
}

// For a file whose columns are all known beforehand.
pub fn read_rows(text: Str, columns: [Str], optional: [Str] = []) -> List<Row> {
  CsvFile.open(text, columns).rows(columns, optional)
}

// The separator is the one that sets the `known` columns' headings apart. If none does, a guess
// serves to say what's wrong.
pub fn CsvFile.open(text: Str, known: [Str]) -> CsvFile {
  for separator in separators {
    file = CsvFile(text, separator) catch _ { continue }
    if known.all(column => file.headings.any(heading => heading.name == column)) { return file }
  }

  CsvFile(text, csv.guess_separator(text))
}

fn CsvFile.new(text: Str, separator: csv.Separator) -> CsvFile {
  var reader = csv.reader(text, separator)
  if not next_filled_row(edit reader) {
    return CsvFile { headings: [], line: 1, reader, separator }
  }

  CsvFile { headings: reader.row.map(cell => Heading(cell)), line: reader.line, reader, separator }
}

// Reads the `columns`, and those of the `optional` ones that it has, wherever they are. Other
// columns and empty rows are skipped.
pub fn CsvFile.rows(take self, columns: [Str], optional: [Str] = []) -> List<Row> {
  refuse_swallowed_rows(@reader, @separator)
  places = @places_of(columns, optional)

  var reader = take @reader, rows = List<Row>()
  while next_filled_row(edit reader) {
    if reader.row.size != @headings.size { fail bad_csv(reader.line, :wrong_cell_count) }
    refuse_swallowed_rows(reader, @separator)
    cells = places.map(((column, place)) => Cell { column, text: reader.row[place].trim() })
    rows.push(Row { line: reader.line, cells })
  }

  rows
}

fn CsvFile.places_of(self, columns: [Str], optional: [Str]) -> List<(Text, Int)> {
  var places = List<(Text, Int)>()
  for column in columns {
    place = @place_where(name => name == column) else fail BadInput {
      line: none,
      message: "no {column} column: the first row must name {columns.join(", ")}",
    }

    places.push((column, place))
  }

  // An optional column's heading is matched loosely, since nothing would say that it was missed.
  for column in optional {
    wanted = spelling(column)
    place = @place_where(name => spelling(name) == wanted) else continue
    places.push((column, place))
  }

  places
}

// Refuses a file in which more than one heading matches.
fn CsvFile.place_where(self, is_match: fn(Str) -> Bool) -> Int? {
  if @headings.count(heading => is_match(heading.name)) > 1 {
    fail bad_csv(@line, :duplicate_column)
  }

  @headings.find_where(heading => is_match(heading.name))
}

fn spelling(name: Str) -> List<Char> { name.chars.filter(is_letter_or_digit) }

fn next_filled_row(edit reader: csv.Reader) -> Bool {
  loop {
    has_row = reader.next() catch e { fail bad_csv(e.line, e.kind) }
    if not has_row or reader.row.any(cell => not cell.is_blank()) { return has_row }
  }
}

fn bad_csv(line: Int, kind: csv.ErrorKind) -> BadInput {
  BadInput { line, message: "{kind.message()}" }
}

// Two stray quotes, such as ditto marks, make one valid cell of all the rows between them. A remark
// may run over several lines too, but it doesn't hold a whole row's separators and numbers.
fn refuse_swallowed_rows(reader: csv.Reader, separator: csv.Separator) {
  for cell in reader.row {
    if not cell.has('\n') { continue }
    pieces = cell.split(separator).list()
    numbers = pieces.sum(piece => piece.lines().count(is_number))
    if pieces.size >= reader.row.size and numbers >= min_numbers_in_row {
      fail BadInput {
        line: reader.line,
        message: "a quote here takes in the next row: is it a ditto mark?",
      }
    }
  }
}

fn is_number(text: Str) -> Bool { text.trim().to_float() is not none }

// In any script.
pub fn is_letter_or_digit(c: Char) -> Bool { unicode.is_letter(c) or unicode.is_digit(c) }

fn Row.find(self, column: Str) -> Str? {
  (try @cells.first_where(cell => cell.column == column)).text
}

pub fn Row.text(self, column: Str) -> Text {
  @find(column) else panic("only the columns that were asked for are read")
}

// It's empty if the file has no such column.
pub fn Row.optional_text(self, column: Str) -> Text { @find(column) else "" }

pub fn Row.bad_cell(self, column: Str, expected: Str) -> BadInput {
  BadInput { line: @line, message: "{column} must be {expected}, not \"{@text(column)}\"" }
}

pub fn Row.number(self, column: Str, low: Int, high: Int) -> F64 {
  if @text(column).to_float() is some(number) and F64(low) <= number <= F64(high) { return number }
  fail @bad_cell(column, "a number from {low.with_commas()} to {high.with_commas()}")
}
