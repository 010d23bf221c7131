// These tests run the real main on a simulated machine. This file has the helpers and the tests of
// the command line, and command/ has a file for each other topic.
import server/scenarios { CommandResult, read_file, run_command, start_command, write_file }
import ./samples { marked_csv, route_csv, route_text, sheet_csv }

// A split, a herd seen around the bend, a doubtful species, and a herd that each saw alone.
const ann = sheet_csv([
  "1.0,impala,12,80,90", "3.0,kudu/nyala,4,150,270", "5.0,warthog,2,40,90", "9.7,zebra,9,400,90",
])

pub const ben = sheet_csv([
  "1.0,Impala,7,70,80", "1.0,Impala,6,90,110", "3.0,Kudu,3,160,265", "7.0,unknown,3,50,270",
  "10.4,Zebra,8,300,180",
])

pub const north_5_km = route_csv(["0,-24.000,31.5", "5,-23.955,31.5"])
pub const south_10_km = route_csv(["0,-24.00,31.5", "10,-24.09,31.5"])
pub const north_50_km = route_csv(["0,-24.000,31.5", "50,-23.550,31.5"])

// Runs the scene on a machine that has these texts in route.csv, ann.csv and ben.csv.
pub fn with_drive(route: Str, first: Str, second: Str, scene: fn()) {
  scenarios.run(
    main,
    autostart: false,
    files: [("route.csv", route), ("ann.csv", first), ("ben.csv", second)],
    scene,
  )
}

pub fn with_sample_drive(scene: fn()) { with_drive(route_text, ann, ben, scene) }

pub fn count(options: Str = "") -> CommandResult {
  run_command("route.csv ann.csv ben.csv {options}")
}

pub const two_drives = """
  route,ann,ben
  north.csv,mon/ann.csv,mon/ben.csv
  river.csv,tue/ann.csv,tue/ben.csv
  """

pub const same_route_twice = two_drives.replace("river.csv", "north.csv")

pub fn write_day(day: Str, first: Str, second: Str) {
  write_file("counts/{day}/ann.csv", first)
  write_file("counts/{day}/ben.csv", second)
}

// Runs the scene with a survey of two drives in the folder counts.
pub fn with_survey(scene: fn()) {
  with_sample_drive(() => {
    write_file("counts/drives.csv", two_drives)
    write_file("counts/north.csv", north_5_km)
    write_file("counts/river.csv", route_csv(["120,-24.2,31.6", "125.5,-24.2495,31.6"]))
    write_day(
      "mon",
      sheet_csv([
        "0.5,impala,12,50,90", "1.0,impala,8,60,270", "1.5,impala,6,40,90", "2.0,impala,20,70,90",
        "2.5,zebra,7,150,90", "3.0,impala,5,30,270", "4.5,impala,9,50,270",
      ]),
      sheet_csv([
        "0.5,impala,10,50,90", "1.0,impala,8,60,270", "2.0,impala,9,70,90", "2.0,impala,10,70,90",
        "2.5,zebra,7,150,90", "3.0,impala,5,30,270", "3.5,impala,4,80,90",
      ]),
    )
    write_day(
      "tue",
      sheet_csv([
        "120.5,impala,15,60,90", "121.5,impala,7,40,270", "123.5,impala,10,80,270",
        "124.0,impala,9,150,90", "125.0,kudu,3,50,90",
      ]),
      sheet_csv([
        "120.5,impala,14,60,90", "121.5,impala,7,40,270", "122.5,impala,11,70,90",
        "123.5,impala,12,80,270", "124.0,impala,9,150,90",
      ]),
    )
    scene()
  })
}

pub fn run_survey(options: Str = "") -> CommandResult { run_command("--survey counts {options}") }

pub fn refusal(exit_code: u8, message: Str) -> CommandResult {
  CommandResult { exit_code, stderr: "gamecount: {message}\n" }
}

// The drive is refused whichever ranger is first, alone or in a survey, and nothing is saved.
pub fn expect_refusal(message: Str) {
  for sheets in ["ann.csv ben.csv", "ben.csv ann.csv"] {
    expect run_command("route.csv {sheets} --herds herds.csv --map map.svg") == refusal(1, message)
    write_file("drives.csv", "route,one,other\nroute.csv,{sheets.replace(" ", ",")}")
    expect run_command("--survey . --herds herds.csv") == refusal(1, "./{message}")
  }

  expect read_file("herds.csv") is none and read_file("map.svg") is none
}

test "a count needs its three files, and a survey takes none of them and no map" with scenarios {
  (arguments, message) = each(
    ("", "too few arguments for ROUTE FIRST SECOND: expected 3"),
    ("route.csv ann.csv", "too few arguments for ROUTE FIRST SECOND: expected 3"),
    ("route.csv ann.csv ben.csv x", "too many arguments for ROUTE FIRST SECOND: expected 3"),
    ("--survey . route.csv", "--survey replaces ROUTE FIRST SECOND"),
    ("--survey . route.csv ann.csv ben.csv", "--survey replaces ROUTE FIRST SECOND"),
    ("--survey . --map map.svg", "--survey can't be used with --map"),
  )
  with_sample_drive(() => {
    expect run_command(arguments) == refusal(2, "{message} (see --help)")
  })
}

test "mistakes are reported, and nothing is counted" with scenarios {
  with_sample_drive(() => {
    expect run_command("route.csv ann.csv x") == refusal(2, "x: no such file or folder")
    expect run_command("route.csv ann.csv ./ann.csv")
      == refusal(2, "the two sheets are the same file")
    expect count("--tolerance -1").exit_code == 2
    write_file("ben.csv", sheet_csv(["1,kudu,4,50,90", "2,kudu,4,50,400"]))
    expect count() == refusal(1, `ben.csv:3: bearing must be a number from -180 to 360, not "400"`)
  })
}

test "one file can't be both sheets, but a wrong mark in it is named first" with scenarios {
  command = "route.csv ann.csv ./ann.csv"
  with_drive(north_5_km, sheet_csv(["1.0,impala,4,60,90"]), ben, () => {
    expect run_command(command) == refusal(2, "the two sheets are the same file")

    write_file("ann.csv", marked_csv(["1.0,impala,4,60,90,A", "1.0,kudu,4,60,90,A"]))
    expect run_command(command)
      == refusal(1, `ann.csv:2: same_herd "A" is on species that can't be one herd: impala, kudu`)
  })
}

test "a reader that goes away ends the tool with 141" with scenarios {
  with_sample_drive(() => {
    process = start_command("route.csv ann.csv ben.csv")
    process.close_output()
    expect process.wait_for_exit(1m) == 141
  })
}
