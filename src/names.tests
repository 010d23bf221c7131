test "a file's name can't put a control character in the report" {
  names = Names.of_files("a\u{1b}.csv", "b\u{1b}.csv")
  expect not names.first.contains("\u{1b}") and not names.second.contains("\u{1b}")
}

test "rangers are named after their files" {
  expect Names.of_files("day1/ann.csv", "ben") == Names { first: "ann", second: "ben" }
  expect Names.of_files("a/day1.csv", "b/day1.csv")
    == Names { first: "a/day1.csv", second: "b/day1.csv" }
}
