// The list of herds and the map, and what they may be saved over.
import server/scenarios { check_all_or_nothing, read_file, run_command }
import ../main { ben, count, refusal, run_survey, with_drive, with_sample_drive, with_survey }
import ../samples { route_csv, sheet_csv }

test "the list of herds points back to the sheets' lines" with scenarios {
  // The writer for spreadsheets quotes each row that has a cell beginning with a minus.
  expected = """
    herd,odometer_km,species,animals,latitude,longitude,from_road_m,first_count,second_count,first_lines,second_lines
    1,1,impala,13,0.00894,0.00070,78,12,13,2,2 and 3
    "2","3","kudu","4","0.02692","-0.00139","154","4","3","3","4"
    3,5,warthog,2,0.04497,0.00036,40,2,0,4,
    "4","7","unknown","3","0.06295","-0.00045","50","0","3","","5"
    5,9.7,zebra,9,0.08723,0.00360,300,9,8,5,6

    """
  with_sample_drive(() => {
    expect count("--herds herds.csv") == count()
    expect read_file("herds.csv") == expected
  })
}

test "the list keeps the signs of a position south of the equator" with scenarios {
  route = route_csv(["0,-19.2,15.9", "20,-19.38,15.9"])
  with_drive(route, sheet_csv(["10,kudu,4,0,0"]), ben, () => {
    expect count("--herds herds.csv").exit_code == 0
    expect read_file("herds.csv")?.contains(`"-19.29000","15.90000"`) == true
  })
}

test "a survey's list of herds is each drive's own, after the drive's number" with scenarios {
  with_survey(() => {
    expect run_survey("--herds counts/herds.csv") == run_survey()

    var expected = List<Text>()
    for (number, route, day) in [(1, "north", "mon"), (2, "river", "tue")] {
      files = "counts/{route}.csv counts/{day}/ann.csv counts/{day}/ben.csv"
      expect run_command("{files} --herds own.csv").exit_code == 0
      own = read_file("own.csv") else panic("the list is saved")
      lines = own.lines()
      if number == 1 { expected.push("drive,{lines[0]}") }
      for line in lines[1..] { expected.push("\"{number}\",{line}") }
    }

    expect expected.size == 15
    expect read_file("counts/herds.csv") == "{expected.join("\n")}\n"
  })
}

test "the map is saved, but not over the list of herds" with scenarios {
  with_sample_drive(() => {
    expect count("--herds herds.csv --map map.svg") == count()
    expect read_file("map.svg")?.count("<circle") == 5
    expect count("--herds out --map out") == refusal(2, "out is already used by this count")
  })
}

test "an input is never overwritten" with scenarios {
  option = each("--herds", "--map")
  name = each("route.csv", "ann.csv", "./ben.csv")
  with_sample_drive(() => {
    before = read_file(name.trim_prefix("./"))
    expect count("{option} {name}") == refusal(2, "{name} is already used by this count")
    expect read_file(name.trim_prefix("./")) == before
  })
}

test "no file of a survey is overwritten" with scenarios {
  name = each("drives.csv", "north.csv", "river.csv", "mon/ann.csv", "tue/ben.csv")
  output = each("counts/{name}", "counts/tue/../{name}")
  with_survey(() => {
    before = read_file("counts/{name}")
    expect run_survey("--herds {output}") == refusal(2, "{output} is already used by this count")
    expect read_file("counts/{name}") == before
  })
}

test "an output is saved whole or not at all" with scenarios {
  with_sample_drive(() => {
    expect count("--herds nowhere/herds.csv").exit_code == 3
    check_all_or_nothing("route.csv ann.csv ben.csv --herds herds.csv")
  })
}
