// These tests run the real main on a simulated machine.
import server/scenarios {
  CommandResult, check_all_or_nothing, read_file, read_file_bytes, run_command, start_command,
  write_file,
}
import ./model { Entry, Group, Reach }
import ./samples { marked_csv, marked_header, route_csv, route_text, sheet_csv, sheet_header }

// A split, a herd seen around the bend, a doubtful species, and a herd that each saw alone.
const ann = sheet_csv([
  "1.0,impala,12,80,90", "3.0,kudu/nyala,4,150,270", "5.0,warthog,2,40,90", "9.7,zebra,9,400,90",
])

const ben = sheet_csv([
  "1.0,Impala,7,70,80", "1.0,Impala,6,90,110", "3.0,Kudu,3,160,265", "7.0,unknown,3,50,270",
  "10.4,Zebra,8,300,180",
])

const north_5_km = route_csv(["0,-24.000,31.5", "5,-23.955,31.5"])
const south_10_km = route_csv(["0,-24.00,31.5", "10,-24.09,31.5"])
const north_50_km = route_csv(["0,-24.000,31.5", "50,-23.550,31.5"])

// Runs the scene on a machine that has these texts in route.csv, ann.csv and ben.csv.
fn with_drive(route: Str, first: Str, second: Str, scene: fn()) {
  scenarios.run(
    main,
    autostart: false,
    files: [("route.csv", route), ("ann.csv", first), ("ben.csv", second)],
    scene,
  )
}

fn with_sample_drive(scene: fn()) { with_drive(route_text, ann, ben, scene) }

fn count(options: Str = "") -> CommandResult { run_command("route.csv ann.csv ben.csv {options}") }

fn refusal(exit_code: u8, message: Str) -> CommandResult {
  CommandResult { exit_code, stderr: "gamecount: {message}\n" }
}

test "prints the combined count" with scenarios {
  expected = """
    Game count from km 0 to 20, with bearings from true north

    SEEN
    species     herds  by both  animals
    impala          1        1       13
    kudu            1        1        4
    warthog         1        0        2
    zebra           1        1        9
    unknown         1        0        3
    total seen      5        3       31

    ann noted 27 animals in 4 sightings.
    ben noted 27 animals in 5 sightings.
    One of them split 1 herd in two.

    DETECTION (a ranger's rate is their share of the herds that the other saw)
    from road  both  only ann  only ben  ann's rate  ben's rate
    0-100 m       1         1         1   50% (1/2)   50% (1/2)
    100-200 m     1         0         0  100% (1/1)  100% (1/1)
    200-400 m     1         0         0  100% (1/1)  100% (1/1)
    400+ m        0         0         0           -           -

    ESTIMATED (missed by both rangers, and not included in the seen totals)
    No estimate: too little overlap. No band has 7 herds seen by both.

    """
  with_sample_drive(() => { expect count() == CommandResult { stdout: expected } })
}

test "the options reach the pairing" with scenarios {
  with_sample_drive(() => {
    expect count("--max-lag 500").stdout.contains("zebra           2        0       17")
    expect count("--bearings-from vehicle").stdout.contains("zebra           2        0       17")
    expect count("--tolerance 0").stdout.contains("impala          2        1       18")
  })
}

test "by default, places may be 100 m apart and readings a kilometre" with scenarios {
  (row, herds) = each(
    ("1,gnu,5,114,90", 2),  // 100 m, and a quarter of the mean distance.
    ("1,gnu,5,115,90", 3),
    ("2,gnu,5,1000,180", 2),
    ("2.001,gnu,5,1001,180", 3),
  )
  with_drive(route_text, sheet_csv(["1,gnu,5,0,0", "9,kudu,1,0,0"]), sheet_csv([row]), () => {
    expect count().stdout.contains("total seen      {herds} ")
  })
}

test "bearings from the vehicle apply to both sheets, and the report says so" with scenarios {
  sheet = sheet_csv(["15,gnu,5,300,90"])
  with_drive(route_text, sheet, sheet, () => {
    output = count("--bearings-from vehicle").stdout
    expect output.starts_with(
      "Game count from km 0 to 20, with bearings from the vehicle's heading\n"
    )
    expect output.contains("200-400 m     1         0         0")
  })
}

test "the bands can be chosen" with scenarios {
  with_sample_drive(() => {
    expect count("--bands 45").stdout
      .contains("45+ m         3         0         1   75% (3/4)  100% (3/3)\n")
    expect count("--bands 200,100").stderr.contains("must be rising whole metres")
  })
}

test "an estimate is printed apart, and leaves the seen count alone" with scenarios {
  expected = """
    from road    herds  std. error  animals
    0-100 m        0.5         0.9        1
    100-200 m      0.0         0.0        0
    200-400 m      0.0         0.0        0
    these bands    0.5         0.9        1
    No estimate for 400+ m: too little overlap. A band needs 1 herd seen by both.

    """
  with_sample_drive(() => {
    output = count("--min-overlap 1").stdout
    expect output.ends_with(expected)
    expect output.cut_text("ESTIMATED").0 == count().stdout.cut_text("ESTIMATED").0
    expect count("--min-overlap 1 --bands 100").stdout
      .ends_with("total missed    0.5         0.9        1\n")
    expect count("--min-overlap 0").exit_code == 2
  })
}

test "the list of herds points back to the sheets' lines" with scenarios {
  // The writer for spreadsheets quotes each row that has a cell beginning with a minus.
  expected = """
    herd,odometer_km,species,animals,latitude,longitude,from_road_m,first_count,second_count,first_lines,second_lines
    1,1,impala,13,0.00894,0.00070,78,12,13,2,2 and 3
    "2","3","kudu","4","0.02692","-0.00139","154","4","3","3","4"
    3,5,warthog,2,0.04497,0.00036,40,2,0,4,
    "4","7","unknown","3","0.06295","-0.00045","50","0","3","","5"
    5,9.7,zebra,9,0.08723,0.00360,300,9,8,5,6

    """
  with_sample_drive(() => {
    expect count("--herds herds.csv") == count()
    expect read_file("herds.csv") == expected
  })
}

test "the list keeps the signs of a position south of the equator" with scenarios {
  route = route_csv(["0,-19.2,15.9", "20,-19.38,15.9"])
  with_drive(route, sheet_csv(["10,kudu,4,0,0"]), ben, () => {
    expect count("--herds herds.csv").exit_code == 0
    expect read_file("herds.csv")?.contains(`"-19.29000","15.90000"`) == true
  })
}

// The cells of each row in a saved list of herds, none of which has a comma of its own.
fn saved_rows(name: Str) -> List<List<Text>> {
  list = read_file(name) else panic("the list is saved")
  list.replace("\"", "").lines()[1..].map(row => row.split(',').map(cell => "{cell}"))
}

// The entries that a row of that list puts together.
fn group_of(cells: [Text], first: [Entry], second: [Entry]) -> Group {
  Group { ann: entries_at(cells[9], first), ben: entries_at(cells[10], second) }
}

fn entries_at(cell: Str, sheet: [Entry]) -> List<Entry> {
  cell.words().filter_map(word => word.to_int()).map(line => sheet[line - 2])
}

fn write_entries(name: Str, entries: [Entry]) {
  write_file(name, marked_header + entries.map(entry => entry.row()).join(""))
}

fn plain_lines(output: Str) -> List<Text> {
  output.lines().map(line => line.words().list().join(" ")).filter(line => line != "")
}

fn crowds_in(output: Str) -> List<Text> {
  output.lines()
    .filter_map(line => line.cut(':').0.strip_prefix("Check the herds from km ").map(at => "{at}"))
}

fn drawn_sheets(seed: u64, reach: Reach, has_marks: Bool) -> (List<Entry>, List<Entry>) {
  if has_marks { model.marked_sheets(seed, reach.max_lag) } else { model.random_sheets(seed) }
}

type SmallOverlap = Int where 1 <= it <= 6

test "the report, the list and the map agree with a plain model" (
  seed: u64,
  min_overlap: SmallOverlap,
  reach: Reach,
) with scenarios {
  (first, second) = drawn_sheets(seed, reach, has_marks: each(false, true))
  with_sample_drive(() => {
    write_entries("ann.csv", first)
    write_entries("ben.csv", second)
    options = "--min-overlap {min_overlap} --tolerance {reach.tolerance} --max-lag {reach.max_lag}"
    output = count("{options} --herds herds.csv --map map.svg").stdout
    svg = read_file("map.svg") else panic("the map is saved")

    var groups = List<Group>()
    for cells in saved_rows("herds.csv") {
      group = group_of(cells, first, second)
      groups.push(group)
      expect cells[0] == "{groups.size}"
      expect cells[1..4] + cells[6..9] == group.cells()
      expect svg.contains(group.map_title(groups.size))
    }

    expect groups.flat_map(group => group.ann).sorted_by(entry => entry.line) == first
    expect groups.flat_map(group => group.ben).sorted_by(entry => entry.line) == second
    expect model.follows_marks(groups, first, second)
    expect plain_lines(output)[1..]
      == model.report_lines(groups, crowds_in(output), min_overlap, reach)

    swapped = run_command("route.csv ben.csv ann.csv {options}").stdout
    expect swapped.cut_text("ESTIMATED").1 == output.cut_text("ESTIMATED").1
  })
}

test "a band that's one herd short is left out of the rows and of the total" with scenarios {
  // Both see 7 herds near the road and 6 further off, and in each band each sees 2 more alone.
  // The 6 are each 100 m from one of the 7, so the warning counts herds in both bands.
  shared = List.filled_by(13, at => "{at % 7 + 1},gnu,5,{50 + at / 7 * 100},270\n").join("")
  expected = """
    from road    herds  std. error  animals
    0-100 m        0.5         0.8        2
    these bands    0.5         0.8        2
    No estimate for 100-200 m, 200-400 m, 400+ m: too little overlap. A band needs 7 herds seen by both.
    The estimate may be low: 92% (12/13) of the herds seen by both could be paired another way.

    """
  with_sample_drive(() => {
    for (name, species) in [("ann.csv", "kudu"), ("ben.csv", "eland")] {
      alone = "1,{species},4,50,90\n1,{species},4,150,90\n".repeat(2)
      write_file(name, "{sheet_header}{shared}{alone}")
    }

    expect count().stdout.contains("100-200 m     6         2         2")
    expect count().stdout.ends_with(expected)
  })
}

test "an estimate ends with a warning if close herds could pair another way" with scenarios {
  first = [
    "1,zebra,10,50,90", "1.1,zebra,20,50,90", "4,kudu,4,60,270", "7,impala,30,250,90",
    "9,giraffe,2,40,90",
  ]
  second = ["1,zebra,9,60,90", "1.1,zebra,21,60,90", "4,kudu,4,50,270", "8,kudu,3,70,90"]
  expected = """
    from road    herds  std. error  animals
    0-100 m        0.3         0.6        1
    these bands    0.3         0.6        1
    No estimate for 100-200 m, 200-400 m, 400+ m: too little overlap. A band needs 2 herds seen by both.
    The estimate may be low: 67% (2/3) of the herds seen by both could be paired another way.

    """
  sheets = each("ann.csv ben.csv", "ben.csv ann.csv")
  with_drive(south_10_km, sheet_csv(first), sheet_csv(second), () => {
    result = run_command("route.csv {sheets} --min-overlap 2")
    expect result.exit_code == 0 and result.stdout.contains("total seen      6        3       70\n")
    expect result.stdout.ends_with(expected)
    expect run_command("route.csv {sheets}").stdout
      .ends_with("No estimate: too little overlap. No band has 7 herds seen by both.\n")
  })
}

test "the warning needs more than a quarter of the herds seen by both" with scenarios {
  // The zebra are doubtful, and the kudu too if their neighbour could be kudu. The split isn't.
  (neighbour, warning) = each(
    ("nyala", ""),
    (
      "unknown",
      "The estimate may be low: 50% (2/4) of the herds seen by both could be paired another way.\n",
    ),
  )
  beside_kudu = "5,{neighbour},4,80,270"
  first = [
    "1,zebra,10,50,90",
    "1.1,zebra,20,50,90",
    "3,impala,20,60,90",
    "5,kudu,4,60,270",
    beside_kudu[..],
    "7,impala,30,70,90",
  ]
  second = [
    "1,zebra,10,60,90", "3,impala,9,60,80", "3,impala,11,60,100", "5,kudu,4,50,270",
    "7,impala,30,80,90", "7,impala,5,90,90",
  ]
  with_drive(south_10_km, sheet_csv(first), sheet_csv(second), () => {
    output = count("--min-overlap 4").stdout
    expect output.contains("total seen      7        4       93\n")
    expect output.contains("these bands    0.4         0.7        4\n")
    expect output.ends_with("A band needs 4 herds seen by both.\n{warning}")
  })
}

test "the map is saved, but not over the list of herds" with scenarios {
  with_sample_drive(() => {
    expect count("--herds herds.csv --map map.svg") == count()
    expect read_file("map.svg")?.count("<circle") == 5
    expect count("--herds out --map out") == refusal(2, "out is already used by this count")
  })
}

test "an input is never overwritten" with scenarios {
  option = each("--herds", "--map")
  name = each("route.csv", "ann.csv", "./ben.csv")
  with_sample_drive(() => {
    before = read_file(name.trim_prefix("./"))
    expect count("{option} {name}") == refusal(2, "{name} is already used by this count")
    expect read_file(name.trim_prefix("./")) == before
  })
}

test "an output is saved whole or not at all" with scenarios {
  with_sample_drive(() => {
    expect count("--herds nowhere/herds.csv").exit_code == 3
    check_all_or_nothing("route.csv ann.csv ben.csv --herds herds.csv")
  })
}

test "a crowd that's too dense to search is pointed out" with scenarios {
  crowd = sheet_header + "2,gnu,5,50,90\n".repeat(14)
  with_drive(route_text, crowd, crowd, () => {
    expect count().stdout.contains("total seen     14       14       70\n")
    expect count().stdout.contains("Check the herds from km 2: they're too crowded")
  })
}

test "each crowd is pointed out at its own reading, whichever ranger is first" with scenarios {
  sheets = each("ann.csv ben.csv", "ben.csv ann.csv")
  crowds = sheet_header + "2,gnu,5,50,90\n".repeat(14) + "7,gnu,5,50,90\n".repeat(14)
  with_drive(route_text, "{crowds}1,kudu,1,50,90", crowds, () => {
    output = run_command("route.csv {sheets}").stdout
    expect output.lines().filter(line => line.starts_with("Check")).map(line => line.cut(':').0)
      == ["Check the herds from km 2", "Check the herds from km 7"]
  })
}

test "a file's name can't put a control character in the report" {
  names = names_of("a\u{1b}.csv", "b\u{1b}.csv")
  expect not names.first.contains("\u{1b}") and not names.second.contains("\u{1b}")
}

test "rangers are named after their files" {
  expect names_of("day1/ann.csv", "ben") == Names { first: "ann", second: "ben" }
  expect names_of("a/day1.csv", "b/day1.csv") == Names { first: "a/day1.csv", second: "b/day1.csv" }
}

test "mistakes are reported, and nothing is counted" with scenarios {
  with_sample_drive(() => {
    expect run_command("route.csv ann.csv x") == refusal(2, "x: no such file or folder")
    expect run_command("route.csv ann.csv ./ann.csv")
      == refusal(2, "the two sheets are the same file")
    expect count("--tolerance -1").exit_code == 2
    write_file("ben.csv", sheet_csv(["1,kudu,4,50,90", "2,kudu,4,50,400"]))
    expect count() == refusal(1, `ben.csv:3: bearing must be a number from -180 to 360, not "400"`)
  })
}

test "a route that has lost a minus sign is refused, and nothing is saved" with scenarios {
  route = route_csv(["0,-24.000,31.5", "1,-24.009,31.5", "2,24.018,31.5", "3,-24.027,31.5"])
  (first, second) = (["1.0,zebra,12,150,120"], ["1.1,zebra,12,130,80"])
  with_drive(route, sheet_csv(first), sheet_csv(second), () => {
    expect count("--herds herds.csv --map map.svg")
      == refusal(1, "route.csv:4: this position is too far from line 3's for the distance driven")
    expect read_file("herds.csv") is none and read_file("map.svg") is none

    write_file("route.csv", route.replace(",24", ",-24"))
    expect count().stdout.contains("total seen      1        1       12\n")
  })
}

test "a skipped waypoint isn't checked, and no leg starts from it" with scenarios {
  start = ["0,-24.000,31.5", "1,-24.009,31.5"]
  route = route_csv(start + ["1,24.009,31.5", "2,-24.0291,31.5"])
  (first, second) = (["0.5,zebra,12,150,90"], ["0.5,zebra,11,160,90"])
  with_drive(route, sheet_csv(first), sheet_csv(second), () => {
    expect count().stdout.contains("total seen      1        1       12\n")

    write_file("route.csv", route_csv(start + ["1,-24.015,31.5", "2,-24.0294,31.5"]))
    expect count()
      == refusal(1, "route.csv:5: this position is too far from line 3's for the distance driven")
  })
}

// Replaces one of the file's bytes, or else cuts the file short there.
fn damage(name: Str, at: u16, byte: u8?) {
  var bytes = read_file_bytes(name) else panic("the file was written")
  index = Int(at) % bytes.size
  if byte is some(new_byte) { bytes[index] = new_byte } else { bytes.truncate(index) }
  write_file(name, bytes)
}

fn expect_count_or_refusal(result: CommandResult) {
  expect result.exit_code is 0 | 1 | 2
  expect result.stdout.is_empty() == (result.exit_code != 0)
}

test "a damaged file is counted or refused" (is_route: Bool, at: u16, byte: u8?) with scenarios {
  with_sample_drive(() => {
    damage(if is_route { "route.csv" } else { "ann.csv" }, at, byte)
    expect_count_or_refusal(count())
  })
}

test "a reader that goes away ends the tool with 141" with scenarios {
  with_sample_drive(() => {
    process = start_command("route.csv ann.csv ben.csv")
    process.close_output()
    expect process.wait_for_exit(1m) == 141
  })
}

test "a count needs its three files, and a survey takes none of them and no map" with scenarios {
  (arguments, message) = each(
    ("", "too few arguments for ROUTE FIRST SECOND: expected 3"),
    ("route.csv ann.csv", "too few arguments for ROUTE FIRST SECOND: expected 3"),
    ("route.csv ann.csv ben.csv x", "too many arguments for ROUTE FIRST SECOND: expected 3"),
    ("--survey . route.csv", "--survey replaces ROUTE FIRST SECOND"),
    ("--survey . route.csv ann.csv ben.csv", "--survey replaces ROUTE FIRST SECOND"),
    ("--survey . --map map.svg", "--survey can't be used with --map"),
  )
  with_sample_drive(() => {
    expect run_command(arguments) == refusal(2, "{message} (see --help)")
  })
}

const two_drives = """
  route,ann,ben
  north.csv,mon/ann.csv,mon/ben.csv
  river.csv,tue/ann.csv,tue/ben.csv
  """

fn write_day(day: Str, first: Str, second: Str) {
  write_file("counts/{day}/ann.csv", first)
  write_file("counts/{day}/ben.csv", second)
}

// Runs the scene with a survey of two drives in the folder counts.
fn with_survey(scene: fn()) {
  with_sample_drive(() => {
    write_file("counts/drives.csv", two_drives)
    write_file("counts/north.csv", north_5_km)
    write_file("counts/river.csv", route_csv(["120,-24.2,31.6", "125.5,-24.2495,31.6"]))
    write_day(
      "mon",
      sheet_csv([
        "0.5,impala,12,50,90", "1.0,impala,8,60,270", "1.5,impala,6,40,90", "2.0,impala,20,70,90",
        "2.5,zebra,7,150,90", "3.0,impala,5,30,270", "4.5,impala,9,50,270",
      ]),
      sheet_csv([
        "0.5,impala,10,50,90", "1.0,impala,8,60,270", "2.0,impala,9,70,90", "2.0,impala,10,70,90",
        "2.5,zebra,7,150,90", "3.0,impala,5,30,270", "3.5,impala,4,80,90",
      ]),
    )
    write_day(
      "tue",
      sheet_csv([
        "120.5,impala,15,60,90", "121.5,impala,7,40,270", "123.5,impala,10,80,270",
        "124.0,impala,9,150,90", "125.0,kudu,3,50,90",
      ]),
      sheet_csv([
        "120.5,impala,14,60,90", "121.5,impala,7,40,270", "122.5,impala,11,70,90",
        "123.5,impala,12,80,270", "124.0,impala,9,150,90",
      ]),
    )
    scene()
  })
}

fn run_survey(options: Str = "") -> CommandResult { run_command("--survey counts {options}") }

const survey_report = """
  Game count of 2 drives, 10.5 km in all, with bearings from true north

  SEEN
  species     herds  by both  animals
  impala         12        8      118
  kudu            1        0        3
  zebra           1        1        7
  total seen     14        9      128

  ann noted 111 animals in 12 sightings.
  ben noted 106 animals in 12 sightings.
  One of them split 1 herd in two.

  DETECTION (a ranger's rate is their share of the herds that the other saw)
  from road  both  only ann  only ben  ann's rate  ben's rate
  0-100 m       7         3         2   78% (7/9)  70% (7/10)
  100-200 m     2         0         0  100% (2/2)  100% (2/2)
  200-400 m     0         0         0           -           -
  400+ m        0         0         0           -           -

  ESTIMATED (missed by both rangers, and not included in the seen totals)
  from road    herds  std. error  animals
  0-100 m        0.8         1.1        5
  these bands    0.8         1.1        5
  No estimate for 100-200 m, 200-400 m, 400+ m: too little overlap. A band needs 7 herds seen by both.

  DENSITY (animals in each species' strip, on both sides of the road)
  species  strip  seen  missed  seen/km2  missed/km2
  impala   100 m   109       4     51.90        1.90
  No density for kudu, zebra: too little overlap.

  """

test "a survey counts its drives together" with scenarios {
  with_survey(() => {
    expect run_survey() == CommandResult { stdout: survey_report }
  })
}

test "a survey's rangers are named and ordered by their columns" with scenarios {
  rows = "tue/ben.csv,river.csv,tue/ann.csv\nmon/ben.csv,north.csv,mon/ann.csv\n"
  rangers = """
    Ben noted 106 animals in 12 sightings.
    Ann noted 111 animals in 12 sightings.
    One of them split 1 herd in two.

    DETECTION (a ranger's rate is their share of the herds that the other saw)
    from road  both  only Ben  only Ann  Ben's rate  Ann's rate
    0-100 m       7         2         3  70% (7/10)   78% (7/9)

    """
  before = survey_report.cut_text("ann noted").0
  after = survey_report.cut_text("70% (7/10)\n").1 else panic("the report has that rate")
  with_survey(() => {
    write_file("counts/drives.csv", "Ben,route,Ann\n{rows}")
    expect run_survey() == CommandResult { stdout: "{before}{rangers}{after}" }
  })
}

const same_route_twice = two_drives.replace("river.csv", "north.csv")

test "a herd that's seen on two drives counts in both, and is no overlap" with scenarios {
  expected = """
    Game count of 2 drives, 10 km in all, with bearings from true north

    SEEN
    species     herds  by both  animals
    zebra           2        0       24
    total seen      2        0       24

    ann noted 12 animals in 1 sighting.
    ben noted 12 animals in 1 sighting.

    DETECTION (a ranger's rate is their share of the herds that the other saw)
    from road  both  only ann  only ben  ann's rate  ben's rate
    0-100 m       0         1         1    0% (0/1)    0% (0/1)
    100-200 m     0         0         0           -           -
    200-400 m     0         0         0           -           -
    400+ m        0         0         0           -           -

    ESTIMATED (missed by both rangers, and not included in the seen totals)
    No estimate: too little overlap. No band has 1 herd seen by both.

    DENSITY (animals in each species' strip, on both sides of the road)
    No density for zebra: too little overlap.

    """
  with_survey(() => {
    write_file("counts/drives.csv", same_route_twice)
    write_day("mon", sheet_csv(["1.0,zebra,12,50,90"]), sheet_csv([]))
    write_day("tue", sheet_csv([]), sheet_csv(["1.0,zebra,12,50,90"]))
    expect run_survey("--min-overlap 1") == CommandResult { stdout: expected }
  })
}

test "each species has its own strip, and uncertain herds are left out" with scenarios {
  expected = """
    Game count of 3 drives, 16 km in all, with bearings from true north

    SEEN
    species     herds  by both  animals
    eland           1        0       10
    giraffe         1        1        2
    kudu            5        2       20
    kudu/nyala      1        1        5
    zebra           9        4       47
    unknown         1        0        9
    total seen     18        8       93

    ann noted 69 animals in 14 sightings.
    ben noted 65 animals in 12 sightings.

    DETECTION (a ranger's rate is their share of the herds that the other saw)
    from road  both  only ann  only ben  ann's rate  ben's rate
    0-100 m       3         3         2   60% (3/5)   50% (3/6)
    100-200 m     2         2         1   67% (2/3)   50% (2/4)
    200-400 m     2         1         0  100% (2/2)   67% (2/3)
    400+ m        1         0         1   50% (1/2)  100% (1/1)

    ESTIMATED (missed by both rangers, and not included in the seen totals)
    from road     herds  std. error  animals
    0-100 m         1.5         1.8        7
    100-200 m       0.7         1.1        4
    200-400 m       0.0         0.0        0
    400+ m          0.0         0.0        0
    total missed    2.2         2.1       11

    DENSITY (animals in each species' strip, on both sides of the road)
    species  strip  seen  missed  seen/km2  missed/km2
    kudu     100 m    11       2      3.44        0.63
    zebra    400 m    38       4      2.97        0.31
    No density for eland, giraffe: too little overlap.
    Left out: 14 animals of uncertain species.

    """
  with_survey(() => {
    write_file("counts/drives.csv", "{same_route_twice}\nplain.csv,wed/ann.csv,wed/ben.csv")
    write_file("counts/plain.csv", route_csv(["40,-24.3,31.7", "46,-24.354,31.7"]))
    write_day("wed", sheet_csv([]), sheet_csv([]))
    write_day(
      "mon",
      sheet_csv([
        "0.5,zebra,6,50,90", "1.0,zebra,8,150,270", "1.5,zebra,5,300,90", "2.0,zebra,9,600,270",
        "2.5,kudu,4,60,90", "3.0,kudu,3,300,270", "3.5,kudu,2,50,90", "4.0,giraffe,2,150,90",
        "4.5,kudu/nyala,5,40,270",
      ]),
      sheet_csv([
        "0.5,zebra,6,50,90", "1.0,zebra,7,150,270", "1.5,zebra,5,300,90", "2.0,zebra,9,600,270",
        "2.5,unknown,4,60,90", "3.0,kudu,3,300,270", "4.0,giraffe,2,150,90",
        "4.5,kudu/nyala,5,40,270",
      ]),
    )
    write_day(
      "tue",
      sheet_csv([
        "0.5,zebra,4,150,270", "1.5,zebra,3,320,270", "2.5,kudu,6,150,90", "3.5,eland,10,30,90",
        "4.0,zebra,2,50,270",
      ]),
      sheet_csv([
        "1.0,zebra,7,160,90", "2.0,kudu,5,70,270", "3.0,unknown,9,500,90", "4.5,zebra,3,60,90",
      ]),
    )
    expect run_survey("--min-overlap 1") == CommandResult { stdout: expected }
  })
}

test "the warning adds up the drives' counts, and comes after the densities" with scenarios {
  expected = """
    Game count of 2 drives, 10 km in all, with bearings from true north

    SEEN
    species     herds  by both  animals
    impala          6        4       58
    total seen      6        4       58

    ann noted 50 animals in 5 sightings.
    ben noted 54 animals in 5 sightings.

    DETECTION (a ranger's rate is their share of the herds that the other saw)
    from road  both  only ann  only ben  ann's rate  ben's rate
    0-160 m       4         1         1   80% (4/5)   80% (4/5)
    160+ m        0         0         0           -           -

    ESTIMATED (missed by both rangers, and not included in the seen totals)
    from road    herds  std. error  animals
    0-160 m        0.2         0.5        1
    these bands    0.2         0.5        1
    No estimate for 160+ m: too little overlap. A band needs 4 herds seen by both.

    DENSITY (animals in each species' strip, on both sides of the road)
    species  strip  seen  missed  seen/km2  missed/km2
    impala   160 m    58       1     18.13        0.31
    The estimate may be low: 50% (2/4) of the herds seen by both could be paired another way.

    """
  with_survey(() => {
    write_file("counts/drives.csv", same_route_twice)
    write_day(
      "mon",
      sheet_csv(["1.0,impala,10,50,90", "1.1,impala,20,50,90"]),
      sheet_csv(["1.0,impala,10,50,90", "1.1,impala,20,50,90"]),
    )
    write_day(
      "tue",
      sheet_csv(["1.0,impala,10,50,90", "2.0,impala,6,120,270", "3.0,impala,4,60,90"]),
      sheet_csv(["1.0,impala,10,50,90", "2.0,impala,6,120,270", "4.0,impala,8,90,270"]),
    )
    expect run_survey("--min-overlap 4 --bands 160") == CommandResult { stdout: expected }
  })
}

test "a survey that saw no certain species has no table of densities" with scenarios {
  (row, after_title) =
    each(("", ""), ("121,unknown,1,50,90", "Left out: 1 animal of uncertain species.\n"))
  with_survey(() => {
    write_day("mon", sheet_csv([]), sheet_csv([]))
    write_day("tue", sheet_csv([row]), sheet_csv([row]))
    expect run_survey("--min-overlap 1").stdout
      .ends_with("on both sides of the road)\n{after_title}")
  })
}

test "the narrowest strip and the widest both have a density" with scenarios {
  (edge, row) = each(
    (1, "gnu 1 m 1000000000 0 500000000000000.00 0.00"),
    (Int.max_value(), "gnu 9223372036854775807 m 1000000000 0 0.00 0.00"),
  )
  with_survey(() => {
    write_file("counts/drives.csv", "route,ann,ben\nnorth.csv,mon/ann.csv,mon/ben.csv")
    write_file("counts/north.csv", route_csv(["0,0,0", "0.001,0.00001,0"]))
    write_day("mon", sheet_csv(["0,gnu,1000000000,0,0"]), sheet_csv(["0,gnu,1000000000,0,0"]))
    output = run_survey("--min-overlap 1 --bands {edge}").stdout
    expect output.lines().last()?.words().list().join(" ") == row
  })
}

test "the options reach each drive of a survey" with scenarios {
  with_survey(() => {
    write_file("counts/drives.csv", "route,ann,ben\nriver.csv,tue/ann.csv,tue/ben.csv")
    write_day("tue", sheet_csv(["121,gnu,5,100,0"]), sheet_csv(["121.1,gnu,5,0,0"]))
    output = run_survey("--bearings-from vehicle --tolerance 0").stdout
    expect output.starts_with(
      "Game count of 1 drive, 5.5 km in all, with bearings from the vehicle's heading\n"
    )
    expect output.contains("total seen      1 ")
    expect run_survey("--tolerance 0").stdout.contains("total seen      2 ")
    expect run_survey("--tolerance 200").stdout.contains("total seen      1 ")
    expect run_survey("--tolerance 200 --max-lag 99").stdout.contains("total seen      2 ")
  })
}

test "a crowd in a survey is pointed out with its drive" with scenarios {
  crowd = sheet_header + "123,gnu,5,50,90\n".repeat(14)
  with_survey(() => {
    write_day("tue", crowd, crowd)
    expect run_survey().stdout.lines().filter(line => line.starts_with("Check"))
      == ["Check the herds from km 123 in drive 2: they're too crowded to try every pairing."]
  })
}

test "a sheet can't be listed twice" with scenarios {
  (path, line) =
    each(("mon/ben.csv", 2), ("tue/../mon/ben.csv", 2), ("./mon//ann.csv", 2), ("tue/ann.csv", 3))
  with_survey(() => {
    write_file("counts/drives.csv", two_drives.replace("tue/ben.csv", path))
    expect run_survey()
      == refusal(1, "counts/drives.csv:3: counts/{path} is already listed on line {line}")
  })
}

test "a survey's other files are refused as in a count of three" with scenarios {
  (path, exit_code, message) = each(
    ("../route.csv", 1, "drives.csv:3: ../route.csv leaves the survey's folder"),
    ("lake.csv", 2, "lake.csv: no such file or folder"),
    ("wed/../river.csv", 2, "wed/../river.csv: no such file or folder"),
    ("mon", 2, "mon: it's a folder"),
    ("jump.csv", 1, "jump.csv:3: this position is too far from line 2's for the distance driven"),
    ("north.csv", 1, `tue/ann.csv:2: odometer_km must be on the route, from 0 to 5, not "120.5"`),
  )
  with_survey(() => {
    write_file("counts/jump.csv", route_csv(["0,-24.000,31.5", "5,23.955,31.5"]))
    write_file("counts/drives.csv", two_drives.replace("river.csv", path))
    expect run_survey("--herds herds.csv") == refusal(u8(exit_code), "counts/{message}")
    expect read_file("herds.csv") is none
  })
}

test "a missing list or sheet, or a locked subfolder, is a file that can't be read" with scenarios {
  with_survey(() => {
    expect run_command("--survey counts/mon/")
      == refusal(2, "counts/mon/drives.csv: no such file or folder")
    write_file("counts/drives.csv", two_drives.replace("ben.csv", "cy.csv"))
    expect run_survey() == refusal(2, "counts/mon/cy.csv: no such file or folder")

    file_details.chmod("counts/mon", 0)
    expect run_survey() == refusal(2, "counts/mon/ann.csv: access is denied")
  })
}

test "a damaged list of drives is counted or refused" (at: u16, byte: u8?) with scenarios {
  with_survey(() => {
    damage("counts/drives.csv", at, byte)
    expect_count_or_refusal(run_survey())
  })
}

test "a survey's list of herds is each drive's own, after the drive's number" with scenarios {
  with_survey(() => {
    expect run_survey("--herds counts/herds.csv") == run_survey()

    var expected = List<Text>()
    for (number, route, day) in [(1, "north", "mon"), (2, "river", "tue")] {
      files = "counts/{route}.csv counts/{day}/ann.csv counts/{day}/ben.csv"
      expect run_command("{files} --herds own.csv").exit_code == 0
      own = read_file("own.csv") else panic("the list is saved")
      lines = own.lines()
      if number == 1 { expected.push("drive,{lines[0]}") }
      for line in lines[1..] { expected.push("\"{number}\",{line}") }
    }

    expect expected.size == 15
    expect read_file("counts/herds.csv") == "{expected.join("\n")}\n"
  })
}

test "no file of a survey is overwritten" with scenarios {
  name = each("drives.csv", "north.csv", "river.csv", "mon/ann.csv", "tue/ben.csv")
  output = each("counts/{name}", "counts/tue/../{name}")
  with_survey(() => {
    before = read_file("counts/{name}")
    expect run_survey("--herds {output}") == refusal(2, "{output} is already used by this count")
    expect read_file("counts/{name}") == before
  })
}

type FewSeeds = List<u64> where 1 <= it.size <= 3

test "a survey agrees with a plain model of its drives, in any order of rows and columns" (
  seeds: FewSeeds,
  min_overlap: SmallOverlap,
  reach: Reach,
) with scenarios {
  options = "--min-overlap {min_overlap} --tolerance {reach.tolerance} --max-lag {reach.max_lag}"
  has_marks = each(false, true)
  with_sample_drive(() => {
    // The model is told the herds and the crowds of each drive, counted by itself.
    var drives = List<List<Group>>(), driven = 0, crowds = List<Text>()
    for at, seed in seeds {
      (first, second) = drawn_sheets(seed, reach, has_marks)
      write_entries("{at}/ann.csv", first)
      write_entries("{at}/ben.csv", second)
      write_file("{at}/route.csv", route_csv(["0,0,0", "10,0.089932,0", "1{at}.5,0.1,0"]))
      driven += 105 + 10 * at

      own = run_command("{at}/route.csv {at}/ann.csv {at}/ben.csv {options} --herds own.csv").stdout
      crowds += crowds_in(own).map(km => "{km} in drive {at + 1}")
      drives.push(saved_rows("own.csv").map(cells => group_of(cells, first, second)))
    }

    rows = List.filled_by(seeds.size, at => "{at}/route.csv,{at}/ann.csv,{at}/ben.csv")
    write_file("drives.csv", "route,ann,ben\n{rows.join("\n")}")
    output = run_command("--survey . {options}").stdout
    expect plain_lines(output)[1..]
      == model.survey_lines(drives, driven, crowds, min_overlap, reach)

    reordered = rows.reversed().map(row => row.split(',').list().reversed().join(","))
    write_file("drives.csv", "ben,ann,route\n{reordered.join("\n")}")
    other = run_command("--survey . {options}").stdout
    expect other.cut_text("ben noted").0 == output.cut_text("ann noted").0
    expect other.cut_text("ESTIMATED").1 == output.cut_text("ESTIMATED").1
  })
}

test "a mark that's on one sheet is refused, and nothing is saved" with scenarios {
  sheets = each("ann.csv ben.csv", "ben.csv ann.csv")
  first = ["1.0,impala,12,50,90,A", "2.0,zebra,6,50,90,B"]
  second = ["1.0,impala,12,50,90,A", "2.0,zebra,6,50,90,"]
  with_drive(north_5_km, marked_csv(first), marked_csv(second), () => {
    expect run_command("route.csv {sheets} --herds herds.csv --map map.svg")
      == refusal(1, `ann.csv:3: same_herd "B" isn't on the other ranger's sheet`)
    expect read_file("herds.csv") is none and read_file("map.svg") is none
  })
}

test "a mark on incompatible species is refused, and nothing is saved" with scenarios {
  (first, second) = (["1,impala,12,50,90,", "2,kudu,6,50,90,A"], ["2,zebra,6,50,90,A"])
  with_drive(north_5_km, marked_csv(first), marked_csv(second), () => {
    expect count("--herds herds.csv --map map.svg")
      == refusal(1, `ann.csv:3: same_herd "A" is on species that can't be one herd: kudu, zebra`)
    expect read_file("herds.csv") is none and read_file("map.svg") is none
  })
}

test "a mark on another drive's sheet doesn't make up for a missing one" with scenarios {
  with_survey(() => {
    write_file("counts/drives.csv", same_route_twice)
    write_day("mon", marked_csv(["1.0,impala,4,60,90,A"]), marked_csv(["1.0,impala,13,60,90,A"]))
    write_day("tue", sheet_csv(["1.0,impala,30,60,90"]), marked_csv(["1.0,impala,5,60,90,A"]))
    expect run_survey("--min-overlap 2 --herds herds.csv")
      == refusal(1, `counts/tue/ben.csv:2: same_herd "A" isn't on the other ranger's sheet`)
    expect read_file("herds.csv") is none
  })
}

test "a marked herd may be in any number of parts, and isn't called a split" with scenarios {
  first = ["1.0,impala,30,80,90,A", "3.0,zebra,6,150,270,"]
  second = [
    "1.0,impala,10,80,90,A", "1.0,impala,10,70,90,A", "1.0,impala,10,90,90,A",
    "3.0,zebra,6,150,270,",
  ]
  expected = """
    Game count from km 0 to 5, with bearings from true north

    SEEN
    species     herds  by both  animals
    impala          1        1       30
    zebra           1        1        6
    total seen      2        2       36

    ann noted 36 animals in 2 sightings.
    ben noted 36 animals in 4 sightings.
    They matched 1 herd by hand.

    DETECTION (a ranger's rate is their share of the herds that the other saw)
    from road  both  only ann  only ben  ann's rate  ben's rate
    0-100 m       1         0         0  100% (1/1)  100% (1/1)
    100-200 m     1         0         0  100% (1/1)  100% (1/1)
    200-400 m     0         0         0           -           -
    400+ m        0         0         0           -           -

    ESTIMATED (missed by both rangers, and not included in the seen totals)
    No estimate: too little overlap. No band has 7 herds seen by both.

    """
  with_drive(north_5_km, marked_csv(first), marked_csv(second), () => {
    expect count() == CommandResult { stdout: expected }
  })
}

test "a mark beats the limits on counts, places and lag" with scenarios {
  first = marked_csv(["0.5,kudu,4,60,90,a", "2.0,giraffe,3,50,90,A"])
  second = """
    same_herd,odometer_km,species,size,distance_m,bearing
     A ,3.5,giraffe,2,450,270
    a,0.5,kudu,13,60,90
    """
  expected = """
    Game count from km 0 to 5, with bearings from true north

    SEEN
    species     herds  by both  animals
    giraffe         1        1        3
    kudu            1        1       13
    total seen      2        2       16

    ann noted 7 animals in 2 sightings.
    ben noted 15 animals in 2 sightings.
    They matched 2 herds by hand.

    DETECTION (a ranger's rate is their share of the herds that the other saw)
    from road  both  only ann  only ben  ann's rate  ben's rate
    0-100 m       1         0         0  100% (1/1)  100% (1/1)
    100-200 m     0         0         0           -           -
    200-400 m     1         0         0  100% (1/1)  100% (1/1)
    400+ m        0         0         0           -           -

    ESTIMATED (missed by both rangers, and not included in the seen totals)
    No estimate: too little overlap. No band has 7 herds seen by both.

    """
  with_drive(north_5_km, first, second, () => {
    expect count() == CommandResult { stdout: expected }
  })
}

test "an unmarked sighting never joins a marked herd, but pairs as usual" with scenarios {
  first = [
    "1.0,impala,12,50,90,x", "2.0,zebra,5,150,90,7", "2.0,zebra,9,160,90,7", "4.0,impala,20,70,90,",
  ]
  second = [
    "1.0,impala,12,50,90,", "1.3,impala,11,250,90,x", "2.0,zebra,8,150,90,7",
    "2.0,zebra,8,170,90,7", "4.0,impala,9,70,90,", "4.0,impala,10,70,90,",
  ]
  expected = """
    Game count from km 0 to 5, with bearings from true north

    SEEN
    species     herds  by both  animals
    impala          3        2       44
    zebra           1        1       16
    total seen      4        3       60

    ben noted 58 animals in 6 sightings.
    ann noted 46 animals in 4 sightings.
    One of them split 1 herd in two.
    They matched 2 herds by hand.

    DETECTION (a ranger's rate is their share of the herds that the other saw)
    from road  both  only ben  only ann  ben's rate  ann's rate
    0-100 m       1         1         0  100% (1/1)   50% (1/2)
    100-200 m     2         0         0  100% (2/2)  100% (2/2)
    200-400 m     0         0         0           -           -
    400+ m        0         0         0           -           -

    ESTIMATED (missed by both rangers, and not included in the seen totals)
    No estimate: too little overlap. No band has 7 herds seen by both.

    """
  with_drive(north_5_km, marked_csv(first), marked_csv(second), () => {
    expect run_command("route.csv ben.csv ann.csv") == CommandResult { stdout: expected }
  })
}

test "each drive of a survey has its own marks" with scenarios {
  expected = """
    Game count of 3 drives, 15 km in all, with bearings from true north

    SEEN
    species     herds  by both  animals
    impala          4        2       61
    total seen      4        2       61

    ann noted 42 animals in 3 sightings.
    ben noted 28 animals in 3 sightings.
    They matched 2 herds by hand.

    DETECTION (a ranger's rate is their share of the herds that the other saw)
    from road  both  only ann  only ben  ann's rate  ben's rate
    0-100 m       2         1         1   67% (2/3)   67% (2/3)
    100-200 m     0         0         0           -           -
    200-400 m     0         0         0           -           -
    400+ m        0         0         0           -           -

    ESTIMATED (missed by both rangers, and not included in the seen totals)
    from road    herds  std. error  animals
    0-100 m        0.3         0.7        3
    these bands    0.3         0.7        3
    No estimate for 100-200 m, 200-400 m, 400+ m: too little overlap. A band needs 2 herds seen by both.

    DENSITY (animals in each species' strip, on both sides of the road)
    species  strip  seen  missed  seen/km2  missed/km2
    impala   100 m    61       3     20.33        1.00

    """
  with_survey(() => {
    write_file("counts/drives.csv", "{same_route_twice}\nnorth.csv,wed/ann.csv,wed/ben.csv")
    write_day("mon", marked_csv(["1.0,impala,4,60,90,A"]), marked_csv(["1.0,impala,13,60,90,A"]))
    write_day("tue", marked_csv(["1.0,impala,30,60,90,A"]), marked_csv(["1.0,impala,5,60,90,A"]))
    write_day("wed", sheet_csv(["2.0,impala,8,50,90"]), sheet_csv(["4.0,impala,10,50,270"]))
    expect run_survey("--min-overlap 2") == CommandResult { stdout: expected }
  })
}

test "a marked herd takes its place along the route in the list and on the map" with scenarios {
  expected = """
    herd,odometer_km,species,animals,latitude,longitude,from_road_m,first_count,second_count,first_lines,second_lines
    1,1,gnu,2,0.00899,0.00045,50,2,0,3,
    2,2,kudu,9,0.03148,0.00135,150,4,9,2,2 and 3 and 4
    3,3,gnu,7,0.02698,0.00045,50,0,7,,5

    """
  first = ["5,unknown,4,300,90,A", "1,gnu,2,50,90,"]
  second = ["4,kudu,3,100,90,A", "2,kudu,3,100,90,A", "3,kudu,3,100,90,A", "3,gnu,7,50,90,"]
  with_drive(route_text, marked_csv(first), marked_csv(second), () => {
    expect count("--max-lag 2000 --herds herds.csv --map map.svg").exit_code == 0
    expect read_file("herds.csv") == expected
    expect read_file("map.svg")?.contains("<title>Herd 2 at km 2: 9 kudu</title>") == true
  })
}

test "a marked herd is never doubtful, and makes no other herd doubtful" with scenarios {
  unmarked = """
    Game count from km 0 to 5, with bearings from true north

    SEEN
    species     herds  by both  animals
    impala          2        2       30
    kudu            2        0        8
    zebra           2        2       18
    total seen      6        4       56

    ann noted 51 animals in 5 sightings.
    ben noted 53 animals in 5 sightings.

    DETECTION (a ranger's rate is their share of the herds that the other saw)
    from road  both  only ann  only ben  ann's rate  ben's rate
    0-100 m       4         1         1   80% (4/5)   80% (4/5)
    100-200 m     0         0         0           -           -
    200-400 m     0         0         0           -           -
    400+ m        0         0         0           -           -

    ESTIMATED (missed by both rangers, and not included in the seen totals)
    from road    herds  std. error  animals
    0-100 m        0.2         0.5        1
    these bands    0.2         0.5        1
    No estimate for 100-200 m, 200-400 m, 400+ m: too little overlap. A band needs 1 herd seen by both.
    The estimate may be low: 100% (4/4) of the herds seen by both could be paired another way.

    """
  marked = unmarked
    .replace("5 sightings.\n\n", "5 sightings.\nThey matched 1 herd by hand.\n\n")
    .replace("100% (4/4)", "50% (2/4)")
  (mark, expected) = each(("", unmarked), ("1", marked))
  closest = "1.0,impala,10,40,90,{mark}"
  shared = [closest[..], "1.0,impala,20,80,90,", "3.0,zebra,6,40,270,", "3.0,zebra,12,80,270,"]
  first = marked_csv(shared + ["4.0,kudu,3,50,90,"])
  second = marked_csv(shared + ["4.5,kudu,5,50,270,"])
  with_drive(north_5_km, first, second, () => {
    expect count("--min-overlap 1") == CommandResult { stdout: expected }
  })
}

// The drive is refused whichever ranger is first, alone or in a survey, and nothing is saved.
fn expect_refusal(message: Str) {
  for sheets in ["ann.csv ben.csv", "ben.csv ann.csv"] {
    expect run_command("route.csv {sheets} --herds herds.csv --map map.svg") == refusal(1, message)
    write_file("drives.csv", "route,one,other\nroute.csv,{sheets.replace(" ", ",")}")
    expect run_command("--survey . --herds herds.csv") == refusal(1, "./{message}")
  }

  expect read_file("herds.csv") is none and read_file("map.svg") is none
}

test "a remark with a slash doesn't merge a kudu with an eland" with scenarios {
  (ours, theirs) =
    each(("kudu w/ calf", "eland w/ calf"), ("impala m/f", "kudu m/f"), ("n/a", "N/A"))
  first = sheet_csv(["0.5,zebra,6,50,90", "1.0,{ours},2,50,90"])
  second = sheet_csv(["0.5,zebra,6,50,90", "1.0,{theirs},2,50,90"])
  rule = "species must be names in full, with no single letter beside a slash"
  with_drive(north_50_km, first, second, () => {
    expect count() == refusal(1, "ann.csv:3: {rule}, not \"{ours}\"")
    write_file("ben.csv", sheet_header)
    expect_refusal("ann.csv:3: {rule}, not \"{ours}\"")
  })
}

test "a route with a mistyped last reading is refused, and gives no density" with scenarios {
  route = route_csv(["0,-24.000,31.5", "24.9,-23.776,31.5", "250,-23.775,31.5"])
  (first, second) = (["1.0,wildebeest,40,50,90"], ["1.0,wildebeest,38,60,90"])
  with_drive(route, sheet_csv(first), sheet_csv(second), () => {
    expect_refusal("route.csv:4: this reading is too far from line 3's for the distance on the map")

    write_file("route.csv", route.replace("250", "25.0"))
    expect run_command("--survey . --min-overlap 1").stdout.ends_with(" 8.00        0.00\n")
  })
}

test "a winding leg past a lost fix is counted, and so are choices and any script" with scenarios {
  route = route_csv(["0,-24.000,31.5", "4,-23.964,31.5", "6,-23.964,31.5", "8,-23.955,31.5"])
  first = [
    "0.5,tsessebe/red hartebeest,7,50,90",
    "2.0,black rhino/white rhino,2,150,270",
    "3.5,kudu / nyala,4,60,90",
    "7.0,зебра,9,250,90",
  ]
  second = [
    "0.5,red hartebeest,6,60,90",
    "2.0,black rhino,2,160,270",
    "3.5,nyala/eland,5,70,90",
    "7.0,зебра,8,240,90",
  ]
  expected = """
    Game count from km 0 to 8, with bearings from true north

    SEEN
    species         herds  by both  animals
    black rhino         1        1        2
    nyala               1        1        5
    red hartebeest      1        1        7
    зебра               1        1        9
    total seen          4        4       23

    ann noted 22 animals in 4 sightings.
    ben noted 21 animals in 4 sightings.

    DETECTION (a ranger's rate is their share of the herds that the other saw)
    from road  both  only ann  only ben  ann's rate  ben's rate
    0-100 m       2         0         0  100% (2/2)  100% (2/2)
    100-200 m     1         0         0  100% (1/1)  100% (1/1)
    200-400 m     1         0         0  100% (1/1)  100% (1/1)
    400+ m        0         0         0           -           -

    ESTIMATED (missed by both rangers, and not included in the seen totals)
    No estimate: too little overlap. No band has 7 herds seen by both.

    """
  with_drive(route, sheet_csv(first), sheet_csv(second), () => {
    expect count() == CommandResult { stdout: expected }
  })
}

fn used_again(mark: Str, from_km: Str, to_km: Str) -> Text {
  "same_herd \"{mark}\" is at km {from_km} and km {to_km}, further apart than --max-lag (1,000 m)"
}

test "a mark that both rangers used again doesn't join herds 39 km apart" with scenarios {
  sheet = marked_csv(["1,impala,30,50,90,A", "40,impala,12,50,90,A"])
  with_drive(north_50_km, sheet, sheet, () => {
    expect count() == refusal(1, "ann.csv:2: {used_again("A", "1", "40")}")
    expect run_command("route.csv ben.csv ann.csv")
      == refusal(1, "ben.csv:2: {used_again("A", "1", "40")}")
  })
}

test "a word that's typed for no mark doesn't join three herds" with scenarios {
  (first, second) = (["40,impala,5,50,90,no", "1,impala,30,50,90,no"], ["20,impala,28,50,90,no"])
  with_drive(north_50_km, marked_csv(first), marked_csv(second), () => {
    expect_refusal("ann.csv:2: {used_again("no", "1", "40")}")
  })
}

test "one ranger's rows with a mark may be --max-lag apart, and not a metre more" with scenarios {
  first = ["1.0,impala,30,50,90,A"]
  second = ["1.0,impala,18,50,90,A", "2.001,impala,12,50,90,A"]
  with_drive(north_50_km, marked_csv(first), marked_csv(second), () => {
    expect_refusal("ben.csv:2: {used_again("A", "1", "2.001")}")
    expect count("--max-lag 1001").stdout.contains("total seen      1        1       30\n")
    expect run_command("--survey . --max-lag 1001").stdout
      .contains("total seen      1        1       30\n")
  })
}

test "one ranger's rows with a mark may be any distance from the other's" with scenarios {
  first = ["1.0,wildebeest,300,150,90,A", "8.0,giraffe,3,50,90,7"]
  second = ["1.0,wildebeest,180,150,90,A", "3.0,wildebeest,140,150,90,A", "14.0,giraffe,2,70,90,7"]
  expected = """
    Game count from km 0 to 50, with bearings from true north

    SEEN
    species     herds  by both  animals
    giraffe         1        1        3
    wildebeest      1        1      320
    total seen      2        2      323

    ann noted 303 animals in 2 sightings.
    ben noted 322 animals in 3 sightings.
    They matched 2 herds by hand.

    DETECTION (a ranger's rate is their share of the herds that the other saw)
    from road  both  only ann  only ben  ann's rate  ben's rate
    0-100 m       1         0         0  100% (1/1)  100% (1/1)
    100-200 m     1         0         0  100% (1/1)  100% (1/1)
    200-400 m     0         0         0           -           -
    400+ m        0         0         0           -           -

    ESTIMATED (missed by both rangers, and not included in the seen totals)
    No estimate: too little overlap. No band has 7 herds seen by both.

    """
  with_drive(north_50_km, marked_csv(first), marked_csv(second), () => {
    expect count("--max-lag 2000") == CommandResult { stdout: expected }
  })
}

test "a drive is refused just if one ranger's rows with a mark are too far apart" (
  seed: u64,
  reach: Reach,
) with scenarios {
  // At the limit, a little past it, and anywhere on the drive.
  (first, second) = model.marked_sheets(seed, reach.max_lag + each(0, 100, 20_000))
  wrong = model.lines_of_reused_marks(first, reach.max_lag).map(line => "ann.csv:{line}")
    + model.lines_of_reused_marks(second, reach.max_lag).map(line => "ben.csv:{line}")
  with_sample_drive(() => {
    write_entries("ann.csv", first)
    write_entries("ben.csv", second)
    for sheets in ["ann.csv ben.csv", "ben.csv ann.csv"] {
      result = run_command("route.csv {sheets} --max-lag {reach.max_lag}")
      expect result.exit_code == if wrong.is_empty() { 0 } else { 1 }
      if wrong.size > 0 {
        expect wrong.any(place => result.stderr.starts_with("gamecount: {place}: same_herd"))
        expect result.stdout == ""
      }
    }
  })
}

test "a ditto mark or a question mark doesn't make a species of its own" with scenarios {
  no_letter = "written out, with a letter or digit in each name"
  no_question = "written with no question mark, as a choice such as kudu/nyala or as unknown"
  (cell, text, rule) = each(
    (`""""`, `"`, no_letter),
    ("impala/-", "impala/-", no_letter),
    ("?", "?", no_question),
    ("impala?", "impala?", no_question),
  )
  first = sheet_csv(["1.0,impala,3,50,90", "2.0,{cell},5,50,90"])
  second = sheet_csv(["1.0,impala,3,50,90", "2.0,impala,5,50,90"])
  with_drive(north_50_km, first, second, () => {
    expect_refusal("ann.csv:3: species must be {rule}, not \"{text}\"")
  })
}

test "ditto marks under different marks don't make a herd of their own" with scenarios {
  ditto = `""""`
  first =
    marked_csv(["1.0,impala,10,50,90,A", "1.0,impala,10,60,90,{ditto}", "5.0,impala,18,50,90,B"])
  second =
    marked_csv(["1.0,impala,20,50,90,A", "5.0,impala,8,50,90,B", "5.0,impala,10,50,90,{ditto}"])
  message = `same_herd must be blank, or a mark with a letter or digit, not """`
  with_drive(north_50_km, first, second, () => {
    expect count() == refusal(1, "ann.csv:3: {message}")

    write_file("ann.csv", first.replace(ditto, "A"))
    expect_refusal("ben.csv:4: {message}")

    write_file("ben.csv", second.replace(ditto, "B"))
    expect count().stdout.contains("total seen      2        2       38\n")
  })
}

test "the marks aren't lost if their heading is typed another way" with scenarios {
  first =
    marked_csv(["1.0,impala,30,50,90,A", "3.0,zebra,6,150,270,"]).replace("same_herd", "same herd")
  second = marked_csv(["1.0,impala,3,50,90,A", "3.0,zebra,5,150,270,"])
    .replace("same_herd", "Same-Herd\u{a0}")
  expected = """
    Game count from km 0 to 50, with bearings from true north

    SEEN
    species     herds  by both  animals
    impala          1        1       30
    zebra           1        1        6
    total seen      2        2       36

    ann noted 36 animals in 2 sightings.
    ben noted 8 animals in 2 sightings.
    They matched 1 herd by hand.

    DETECTION (a ranger's rate is their share of the herds that the other saw)
    from road  both  only ann  only ben  ann's rate  ben's rate
    0-100 m       1         0         0  100% (1/1)  100% (1/1)
    100-200 m     1         0         0  100% (1/1)  100% (1/1)
    200-400 m     0         0         0           -           -
    400+ m        0         0         0           -           -

    ESTIMATED (missed by both rangers, and not included in the seen totals)
    No estimate: too little overlap. No band has 7 herds seen by both.

    """
  with_drive(north_50_km, first, second, () => {
    expect count() == CommandResult { stdout: expected }

    write_file("ben.csv", "Same Herd,{marked_header}")
    expect_refusal("ben.csv:1: two columns have the same name")
  })
}
