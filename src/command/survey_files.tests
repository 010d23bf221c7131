// Finding and reading the files that drives.csv lists.
import file_details
import server/scenarios { read_file, run_command, write_file }
import ../main { refusal, run_survey, two_drives, with_survey }
import ../samples { route_csv }

test "a sheet can't be listed twice" with scenarios {
  (path, line) =
    each(("mon/ben.csv", 2), ("tue/../mon/ben.csv", 2), ("./mon//ann.csv", 2), ("tue/ann.csv", 3))
  with_survey(() => {
    write_file("counts/drives.csv", two_drives.replace("tue/ben.csv", path))
    expect run_survey()
      == refusal(1, "counts/drives.csv:3: counts/{path} is already listed on line {line}")
  })
}

test "a survey's other files are refused as in a count of three" with scenarios {
  (path, exit_code, message) = each(
    ("../route.csv", 1, "drives.csv:3: ../route.csv leaves the survey's folder"),
    ("lake.csv", 2, "lake.csv: no such file or folder"),
    ("wed/../river.csv", 2, "wed/../river.csv: no such file or folder"),
    ("mon", 2, "mon: it's a folder"),
    ("jump.csv", 1, "jump.csv:3: this position is too far from line 2's for the distance driven"),
    ("north.csv", 1, `tue/ann.csv:2: odometer_km must be on the route, from 0 to 5, not "120.5"`),
  )
  with_survey(() => {
    write_file("counts/jump.csv", route_csv(["0,-24.000,31.5", "5,23.955,31.5"]))
    write_file("counts/drives.csv", two_drives.replace("river.csv", path))
    expect run_survey("--herds herds.csv") == refusal(u8(exit_code), "counts/{message}")
    expect read_file("herds.csv") is none
  })
}

test "a missing list or sheet, or a locked subfolder, is a file that can't be read" with scenarios {
  with_survey(() => {
    expect run_command("--survey counts/mon/")
      == refusal(2, "counts/mon/drives.csv: no such file or folder")
    write_file("counts/drives.csv", two_drives.replace("ben.csv", "cy.csv"))
    expect run_survey() == refusal(2, "counts/mon/cy.csv: no such file or folder")

    file_details.chmod("counts/mon", 0)
    expect run_survey() == refusal(2, "counts/mon/ann.csv: access is denied")
  })
}
