// A survey's drives.csv, which names the two rangers and each drive's three files.
import unicode
import ./names { Names }
import ./rows { BadInput, CsvFile, Heading, Row }

// The paths are as they're typed, and relative to the survey's folder.
pub data ListedDrive { line: Int, route: Text, first: Text, second: Text }

// The rangers are in the order of their columns.
pub data DriveList { names: Names, drives: List<ListedDrive> }

// Finds the mistakes that show in the text. Links, and a sheet that's listed twice, need the disk.
pub fn DriveList.read(text: Str) -> DriveList {
  file = CsvFile.open(text, ["route"])
  (first, second) = rangers_of(file)
  drives = file.rows(["route", first.name, second.name]).map(row => ListedDrive {
    line: row.line,
    route: read_path(row, "route"),
    first: read_path(row, first.name),
    second: read_path(row, second.name),
  })

  if drives.is_empty() {
    fail BadInput { line: none, message: "no drives are listed" }
  }

  DriveList { names: Names(first.typed, second.typed), drives }
}

fn rangers_of(file: CsvFile) -> (Heading, Heading) {
  line = file.line
  rangers = file.headings.filter(heading => heading.name != "route")
  if file.headings.size != 3 or rangers.size != 2 or not rangers.all(is_name) {
    fail BadInput { line, message: "the headings must be route and the two rangers' names" }
  }

  if unicode.name_key(rangers[0].typed) == unicode.name_key(rangers[1].typed) {
    fail BadInput { line, message: "two columns have the same name" }
  }

  (rangers[0], rangers[1])
}

// A heading of several lines may have swallowed a drive, between two stray quotes.
fn is_name(heading: Heading) -> Bool {
  not unicode.trim(heading.typed).is_empty() and not heading.typed.has('\n')
}

fn read_path(row: Row, column: Str) -> Text {
  path = row.text(column)
  if path.is_empty() {
    fail BadInput { line: row.line, message: "{column} is blank" }
  }

  if climbs_out(path) { fail leaves_folder(row.line, path) }
  path
}

fn climbs_out(path: Str) -> Bool {
  var depth = 0
  for name in path.split('/') {
    if name == ".." { depth -= 1 } else if name != "" and name != "." { depth += 1 }
    if depth < 0 { return true }
  }

  path.starts_with("/")
}

pub fn leaves_folder(line: Int, path: Str) -> BadInput {
  BadInput { line, message: "{path} leaves the survey's folder" }
}
