const wrong_headings = "the headings must be route and the two rangers' names"

fn refusal(text: Str) -> (Int?, Text) {
  _ = DriveList.read(text) catch e { return (e.line, e.message) }
  (none, "accepted")
}

test "the columns may be in any order, and the rangers keep theirs" {
  text = each(
    "route,Ben,Ann\nr.csv,b.csv,a.csv\n",
    "Ben, ROUTE ,Ann\r\nb.csv, r.csv ,a.csv\r\n",
    "\u{feff}Ben;Ann;Route\nb.csv;a.csv;r.csv",
  )
  expect DriveList.read(text) == DriveList {
    names: Names("Ben", "Ann"),
    drives: [ListedDrive { line: 2, route: "r.csv", first: "b.csv", second: "a.csv" }],
  }
}

test "empty rows aren't drives" {
  expect DriveList.read("\nroute,ann,ben\nr,a,b\n,,\n\nr,c,d\n").drives.map(drive => drive.line)
    == [3, 6]
}

test "there must be a route column and two rangers' columns, and no other" {
  headings = each(
    "route,ann",
    "route,ann,ben,cy",
    "route,ann,ben,",
    "route,ann,ben,route",
    "road,ann,ben",
    "route,ann,Route",
    "route,ann, ",
    "route,ann,\"ben\nr,c,d\"",
  )
  expect refusal("\n{headings}\nr,a,b\n") == (2, wrong_headings)
  expect refusal("") == (1, wrong_headings)
}

test "the rangers' names must differ" {
  names = each("ann,ann", "ann, Ann", "zoë,ZOË")
  expect refusal("route,{names}\nr,a,b\n") == (1, "two columns have the same name")
}

test "a name can't put a control character in the report" {
  names = DriveList.read("route,a\u{1b},b\u{1b}\nr,a,b").names
  expect (names.first, names.second) == ("a\u{fffd}", "b\u{fffd}")
}

test "a survey needs a drive" {
  expect refusal("route,ann,ben\n,,\n") == (none, "no drives are listed")
}

test "a drive needs its three files" {
  (row, message) = each(
    (",c,d", "route is blank"),
    ("r, ,d", "ann is blank"),
    ("r,c,", "ben is blank"),
    ("r,c", "a row has a different number of cells than the header"),
    ("r,c,d,e", "a row has a different number of cells than the header"),
  )
  expect refusal("{each("route,ann,ben", "Route,Ann,BEN")}\nr,a,b\n{row}\n") == (3, "{message}")
}

test "a path can't leave the folder, even to come back" {
  path = each("..", "../a", "/a", "mon/../../a", ".//../a", "../counts/a")
  row = each("{path},a,b", "r,{path},b", "r,a,{path}")
  expect refusal("route,ann,ben\n{row}\n") == (2, "{path} leaves the survey's folder")
}

test "a path may go up within the folder" {
  path = each("tue/../mon/a", "./a", "..a/b..")
  expect DriveList.read("route,ann,ben\nr,{path},b\n").drives[0].first == path
}
