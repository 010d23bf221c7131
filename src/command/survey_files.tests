// Finding and reading the files that drives.csv lists.
import file_details
import server/scenarios { read_file, run_command, write_file }
import ../main { refusal, run_survey, same_route_twice, two_drives, with_survey, write_day }
import ../samples { marked_csv, route_csv, sheet_csv }

test "a sheet can't be listed twice" with scenarios {
  (path, line) =
    each(("mon/ben.csv", 2), ("tue/../mon/ben.csv", 2), ("./mon//ann.csv", 2), ("tue/ann.csv", 3))
  with_survey(() => {
    write_file("counts/drives.csv", two_drives.replace("tue/ben.csv", path))
    expect run_survey()
      == refusal(1, "counts/drives.csv:3: counts/{path} is already listed on line {line}")
  })
}

test "a survey's other files are refused as in a count of three" with scenarios {
  (path, exit_code, message) = each(
    ("../route.csv", 1, "drives.csv:3: ../route.csv leaves the survey's folder"),
    ("lake.csv", 2, "lake.csv: no such file or folder"),
    ("wed/../river.csv", 2, "wed/../river.csv: no such file or folder"),
    ("mon", 2, "mon: it's a folder"),
    ("jump.csv", 1, "jump.csv:3: this position is too far from line 2's for the distance driven"),
    ("north.csv", 1, `tue/ann.csv:2: odometer_km must be on the route, from 0 to 5, not "120.5"`),
  )
  with_survey(() => {
    write_file("counts/jump.csv", route_csv(["0,-24.000,31.5", "5,23.955,31.5"]))
    write_file("counts/drives.csv", two_drives.replace("river.csv", path))
    expect run_survey("--herds herds.csv") == refusal(u8(exit_code), "counts/{message}")
    expect read_file("herds.csv") is none
  })
}

test "a missing list or sheet, or a locked subfolder, is a file that can't be read" with scenarios {
  with_survey(() => {
    expect run_command("--survey counts/mon/")
      == refusal(2, "counts/mon/drives.csv: no such file or folder")
    write_file("counts/drives.csv", two_drives.replace("ben.csv", "cy.csv"))
    expect run_survey() == refusal(2, "counts/mon/cy.csv: no such file or folder")

    file_details.chmod("counts/mon", 0)
    expect run_survey() == refusal(2, "counts/mon/ann.csv: access is denied")
  })
}

test "a drive's wrong mark is named before a bad row of the next drive" with scenarios {
  first = ["1.0,impala,4,60,90,A", "3.0,zebra,12,150,90,"]
  with_survey(() => {
    write_file("counts/drives.csv", same_route_twice)
    write_day("mon", marked_csv(first), marked_csv(["1.0,impala,13,60,90,"]))
    write_day("tue", sheet_csv(["2.0,wildebeest,0,50,90"]), sheet_csv(["2.0,wildebeest,5,50,90"]))
    expect run_survey()
      == refusal(1, `counts/mon/ann.csv:2: same_herd "A" isn't on the other ranger's sheet`)
  })
}

test "a mistake in drives.csv is named before a bad row of an earlier drive" with scenarios {
  with_survey(() => {
    write_file("counts/drives.csv", same_route_twice.replace("tue/ben.csv", "../ben.csv"))
    write_day("mon", sheet_csv(["1.0,impala,0,60,90"]), marked_csv(["1.0,impala,13,60,90,A"]))
    expect run_survey() == refusal(1, "counts/drives.csv:3: ../ben.csv leaves the survey's folder")
  })
}
