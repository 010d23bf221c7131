// Generated drives and surveys, which are compared with the plain model.
import server/scenarios { read_file, run_command, write_file }
import ../main { count, with_sample_drive }
import ../model { Entry, Group, Reach }
import ../samples { marked_header, route_csv }

type SmallOverlap = Int where 1 <= it <= 6
type FewSeeds = List<u64> where 1 <= it.size <= 3

fn drawn_sheets(seed: u64, reach: Reach, has_marks: Bool) -> (List<Entry>, List<Entry>) {
  if has_marks { model.marked_sheets(seed, reach.max_lag) } else { model.random_sheets(seed) }
}

fn write_entries(name: Str, entries: [Entry]) {
  write_file(name, marked_header + entries.map(entry => entry.row()).join(""))
}

// The cells of each row in a saved list of herds, none of which has a comma of its own.
fn saved_rows(name: Str) -> List<List<Text>> {
  list = read_file(name) else panic("the list is saved")
  list.replace("\"", "").lines()[1..].map(row => row.split(',').map(cell => "{cell}"))
}

// The entries that a row of that list puts together.
fn group_of(cells: [Text], first: [Entry], second: [Entry]) -> Group {
  Group { ann: entries_at(cells[9], first), ben: entries_at(cells[10], second) }
}

fn entries_at(cell: Str, sheet: [Entry]) -> List<Entry> {
  cell.words().filter_map(word => word.to_int()).map(line => sheet[line - 2])
}

fn plain_lines(output: Str) -> List<Text> {
  output.lines().map(line => line.words().list().join(" ")).filter(line => line != "")
}

fn crowds_in(output: Str) -> List<Text> {
  output.lines()
    .filter_map(line => line.cut(':').0.strip_prefix("Check the herds from km ").map(at => "{at}"))
}

test "the report, the list and the map agree with a plain model" (
  seed: u64,
  min_overlap: SmallOverlap,
  reach: Reach,
) with scenarios {
  (first, second) = drawn_sheets(seed, reach, has_marks: each(false, true))
  with_sample_drive(() => {
    write_entries("ann.csv", first)
    write_entries("ben.csv", second)
    options = "--min-overlap {min_overlap} --tolerance {reach.tolerance} --max-lag {reach.max_lag}"
    output = count("{options} --herds herds.csv --map map.svg").stdout
    svg = read_file("map.svg") else panic("the map is saved")

    var groups = List<Group>()
    for cells in saved_rows("herds.csv") {
      group = group_of(cells, first, second)
      groups.push(group)
      expect cells[0] == "{groups.size}"
      expect cells[1..4] + cells[6..9] == group.cells()
      expect svg.contains(group.map_title(groups.size))
    }

    expect groups.flat_map(group => group.ann).sorted_by(entry => entry.line) == first
    expect groups.flat_map(group => group.ben).sorted_by(entry => entry.line) == second
    expect model.follows_marks(groups, first, second)
    expect plain_lines(output)[1..]
      == model.report_lines(groups, crowds_in(output), min_overlap, reach)

    swapped = run_command("route.csv ben.csv ann.csv {options}").stdout
    expect swapped.cut_text("ESTIMATED").1 == output.cut_text("ESTIMATED").1
  })
}

test "a survey agrees with a plain model of its drives, in any order of rows and columns" (
  seeds: FewSeeds,
  min_overlap: SmallOverlap,
  reach: Reach,
) with scenarios {
  options = "--min-overlap {min_overlap} --tolerance {reach.tolerance} --max-lag {reach.max_lag}"
  has_marks = each(false, true)
  with_sample_drive(() => {
    // The model is told the herds and the crowds of each drive, counted by itself.
    var drives = List<List<Group>>(), driven = 0, crowds = List<Text>()
    for at, seed in seeds {
      (first, second) = drawn_sheets(seed, reach, has_marks)
      write_entries("{at}/ann.csv", first)
      write_entries("{at}/ben.csv", second)
      write_file("{at}/route.csv", route_csv(["0,0,0", "10,0.089932,0", "1{at}.5,0.1,0"]))
      driven += 105 + 10 * at

      own = run_command("{at}/route.csv {at}/ann.csv {at}/ben.csv {options} --herds own.csv").stdout
      crowds += crowds_in(own).map(km => "{km} in drive {at + 1}")
      drives.push(saved_rows("own.csv").map(cells => group_of(cells, first, second)))
    }

    rows = List.filled_by(seeds.size, at => "{at}/route.csv,{at}/ann.csv,{at}/ben.csv")
    write_file("drives.csv", "route,ann,ben\n{rows.join("\n")}")
    output = run_command("--survey . {options}").stdout
    expect plain_lines(output)[1..]
      == model.survey_lines(drives, driven, crowds, min_overlap, reach)

    reordered = rows.reversed().map(row => row.split(',').list().reversed().join(","))
    write_file("drives.csv", "ben,ann,route\n{reordered.join("\n")}")
    other = run_command("--survey . {options}").stdout
    expect other.cut_text("ben noted").0 == output.cut_text("ann noted").0
    expect other.cut_text("ESTIMATED").1 == output.cut_text("ESTIMATED").1
  })
}

test "a drive is refused just if one ranger's rows with a mark are too far apart" (
  seed: u64,
  reach: Reach,
) with scenarios {
  // At the limit, a little past it, and anywhere on the drive.
  (first, second) = model.marked_sheets(seed, reach.max_lag + each(0, 100, 20_000))
  wrong = model.lines_of_reused_marks(first, reach.max_lag).map(line => "ann.csv:{line}")
    + model.lines_of_reused_marks(second, reach.max_lag).map(line => "ben.csv:{line}")
  with_sample_drive(() => {
    write_entries("ann.csv", first)
    write_entries("ben.csv", second)
    for sheets in ["ann.csv ben.csv", "ben.csv ann.csv"] {
      result = run_command("route.csv {sheets} --max-lag {reach.max_lag}")
      expect result.exit_code == if wrong.is_empty() { 0 } else { 1 }
      if wrong.size > 0 {
        expect wrong.any(place => result.stderr.starts_with("gamecount: {place}: same_herd"))
        expect result.stdout == ""
      }
    }
  })
}
