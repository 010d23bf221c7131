// What a person might type in a column that isn't read.
table Remark | text: Str            | is_csv: Bool {
  nothing    | ""                   | true
  plain      | "grazing"            | true
  number     | "21"                 | true
  list       | "\"1, 2, 3, 4\""     | true
  two_lines  | "\"bulls, 2\n3, 1\"" | true
  long_list  | "\"bull, cow, calf,\nand 2 more, by the dam\"" | true
  ditto      | "\""                 | false
  opening    | "\"big bull"         | false
  closing    | "horns of 50\""      | false
}

type Remarks = List<Remark> where it.size <= 6

// A route has the fewest columns.
const columns: List<Str> = ["odometer_km", "latitude", "longitude"]

test "a file that's accepted gives every row that was typed" (remarks: Remarks) {
  (place, separator, line_end) = (each(0..=3), each(",", ";"), each("\n", "\r\n"))
  var text = row_text(columns, "notes", place, separator) + line_end
  for at, remark in remarks {
    text += row_text(["{at}", "-19.2", " 16"], remark.text, place, separator) + line_end
  }

  rows = read_rows(text, columns) catch _ {
    expect remarks.any(remark => not remark.is_csv)
    return
  }

  expect rows.map(row => row.text("odometer_km")) == List.filled_by(remarks.size, at => "{at}")
}

fn row_text(cells: [Str], other: Str, place: Int, separator: Str) -> Text {
  (cells[..place] + [other] + cells[place..]).join(separator)
}

test "a quote in the headings doesn't swallow a row" {
  expect read_rows("odometer_km,latitude,longitude,\"\n1,0,0,\"\n", columns) fails BadInput {
    line: some(1),
    message: "a quote here takes in the next row: is it a ditto mark?",
  }
}

type Shape = Int where 0 <= it <= 5

test "other columns and empty rows change nothing" (
  headings: Remarks,
  others: Remarks,
  blank: Shape,
) {
  (place, separator) = (each(0..=3), each(",", ";", "\t", "|"))
  names = headings.filter(remark => remark.is_csv).map(remark => remark.text) + ["notes"]
  remarks = others.filter(remark => remark.is_csv).map(remark => remark.text) + [""]
  var text = row_text(columns, names.join(separator), place, separator) + "\n"
  for at, remark in remarks {
    other = List.filled(names.size, remark).join(separator)
    text += row_text(["{at}", "-19.2", "16"], other, place, separator) + "\n"
    text += List.filled(blank, " "[..]).join(separator) + "\n"
  }

  expect read_rows(text, columns).map(row => columns.map(column => row.text(column)).join(" "))
    == List.filled_by(remarks.size, at => "{at} -19.2 16")
}

test "a column that's read can't be named twice, and a row can't be short or long" {
  expect read_rows("odometer_km,latitude,longitude,Latitude\n1,0,0,0", columns) fails BadInput {
    line: some(1),
    message: "two columns have the same name",
  }

  row = each("1,0,0", "1,0,0,a,b")
  expect read_rows("odometer_km,latitude,longitude,notes\n\n{row}", columns) fails BadInput {
    line: some(3),
    message: "a row has a different number of cells than the header",
  }
}
