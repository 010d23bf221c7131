// The report of one drive, and the options that change it.
import server/scenarios { CommandResult, run_command, write_file }
import ../main { count, north_5_km, south_10_km, with_drive, with_sample_drive }
import ../samples { route_csv, route_text, sheet_csv, sheet_header }

test "prints the combined count" with scenarios {
  expected = """
    Game count from km 0 to 20, with bearings from true north

    SEEN
    species     herds  by both  animals
    impala          1        1       13
    kudu            1        1        4
    warthog         1        0        2
    zebra           1        1        9
    unknown         1        0        3
    total seen      5        3       31

    ann noted 27 animals in 4 sightings.
    ben noted 27 animals in 5 sightings.
    One of them split 1 herd in two.

    DETECTION (a ranger's rate is their share of the herds that the other saw)
    from road  both  only ann  only ben  ann's rate  ben's rate
    0-100 m       1         1         1   50% (1/2)   50% (1/2)
    100-200 m     1         0         0  100% (1/1)  100% (1/1)
    200-400 m     1         0         0  100% (1/1)  100% (1/1)
    400+ m        0         0         0           -           -

    ESTIMATED (missed by both rangers, and not included in the seen totals)
    No estimate: too little overlap. No band has 7 herds seen by both.

    """
  with_sample_drive(() => { expect count() == CommandResult { stdout: expected } })
}

test "the options reach the pairing" with scenarios {
  with_sample_drive(() => {
    expect count("--max-lag 500").stdout.contains("zebra           2        0       17")
    expect count("--bearings-from vehicle").stdout.contains("zebra           2        0       17")
    expect count("--tolerance 0").stdout.contains("impala          2        1       18")
  })
}

test "by default, places may be 100 m apart and readings a kilometre" with scenarios {
  (row, herds) = each(
    ("1,gnu,5,114,90", 2),  // 100 m, and a quarter of the mean distance.
    ("1,gnu,5,115,90", 3),
    ("2,gnu,5,1000,180", 2),
    ("2.001,gnu,5,1001,180", 3),
  )
  with_drive(route_text, sheet_csv(["1,gnu,5,0,0", "9,kudu,1,0,0"]), sheet_csv([row]), () => {
    expect count().stdout.contains("total seen      {herds} ")
  })
}

test "bearings from the vehicle apply to both sheets, and the report says so" with scenarios {
  sheet = sheet_csv(["15,gnu,5,300,90"])
  with_drive(route_text, sheet, sheet, () => {
    output = count("--bearings-from vehicle").stdout
    expect output.starts_with(
      "Game count from km 0 to 20, with bearings from the vehicle's heading\n"
    )
    expect output.contains("200-400 m     1         0         0")
  })
}

test "a bearing that's read at a waypoint is from the leg ahead" with scenarios {
  // Both see the kudu dead ahead, but the road turns east at ben's reading.
  route = route_csv(["0,-24.000,31.5", "5,-23.955,31.5", "10,-23.955,31.5492"])
  first = ["4.7,zebra,9,400,90", "4.9,kudu,6,300,0", "7.0,impala,14,150,-90"]
  second = ["5.4,zebra,8,300,90", "5.0,kudu,6,200,0", "7.0,impala,12,160,270"]
  expected = """
    Game count from km 0 to 10, with bearings from the vehicle's heading

    SEEN
    species     herds  by both  animals
    impala          1        1       14
    kudu            2        0       12
    zebra           1        1        9
    total seen      4        2       35

    ann noted 29 animals in 3 sightings.
    ben noted 26 animals in 3 sightings.

    DETECTION (a ranger's rate is their share of the herds that the other saw)
    from road  both  only ann  only ben  ann's rate  ben's rate
    0-100 m       0         0         1    0% (0/1)           -
    100-200 m     1         0         0  100% (1/1)  100% (1/1)
    200-400 m     1         1         0  100% (1/1)   50% (1/2)
    400+ m        0         0         0           -           -

    ESTIMATED (missed by both rangers, and not included in the seen totals)
    No estimate: too little overlap. No band has 7 herds seen by both.

    """
  with_drive(route, sheet_csv(first), sheet_csv(second), () => {
    expect count("--bearings-from vehicle") == CommandResult { stdout: expected }
  })
}

test "a split in three is overcounted, as is a herd whose partner an unknown took" with scenarios {
  first = ["1.0,impala,30,80,90", "2.5,kudu,4,100,90", "4.0,giraffe,3,50,90"]
  second = [
    "1.0,impala,10,80,90", "1.0,impala,11,70,90", "1.0,impala,9,150,90", "2.5,kudu,4,120,90",
    "2.5,unknown,4,90,90", "4.0,giraffe,3,250,90",
  ]
  expected = """
    Game count from km 0 to 5, with bearings from true north

    SEEN
    species     herds  by both  animals
    giraffe         1        1        3
    impala          2        1       39
    kudu            2        1        8
    total seen      5        3       50

    ann noted 37 animals in 3 sightings.
    ben noted 41 animals in 6 sightings.
    One of them split 1 herd in two.

    DETECTION (a ranger's rate is their share of the herds that the other saw)
    from road  both  only ann  only ben  ann's rate  ben's rate
    0-100 m       2         0         0  100% (2/2)  100% (2/2)
    100-200 m     1         0         2   33% (1/3)  100% (1/1)
    200-400 m     0         0         0           -           -
    400+ m        0         0         0           -           -

    ESTIMATED (missed by both rangers, and not included in the seen totals)
    No estimate: too little overlap. No band has 7 herds seen by both.

    """
  with_drive(north_5_km, sheet_csv(first), sheet_csv(second), () => {
    expect count("--tolerance 200") == CommandResult { stdout: expected }
  })
}

test "a spreadsheet's export is read, and sheets of one name go by their folders" with scenarios {
  exported = [
    "\u{feff}Bearing;Notes;Species;Size;Odometer_km;Distance_m",
    `270;"grazing; calm";Grant’s  Gazelle;12;3.0;150`,
    ";;;;;",
    "90;;WARTHOG;2;1.0;40",
  ]
  expected = """
    Game count from km 0 to 5, with bearings from true north

    SEEN
    species          herds  by both  animals
    grant's gazelle      1        1       12
    warthog              1        0        2
    total seen           2        1       14

    ann/day1.csv noted 14 animals in 2 sightings.
    ben/day1.csv noted 11 animals in 1 sighting.

    DETECTION (a ranger's rate is their share of the herds that the other saw)
    from road  both  only ann/day1.csv  only ben/day1.csv  ann/day1.csv's rate  ben/day1.csv's rate
    0-100 m       0                  1                  0                    -             0% (0/1)
    100-200 m     1                  0                  0           100% (1/1)           100% (1/1)
    200-400 m     0                  0                  0                    -                    -
    400+ m        0                  0                  0                    -                    -

    ESTIMATED (missed by both rangers, and not included in the seen totals)
    No estimate: too little overlap. No band has 7 herds seen by both.

    """
  with_sample_drive(() => {
    // The last waypoint repeats a position, so the drive ends at the one before.
    write_file("route.csv", route_csv(["0,-24.000,31.5", "5,-23.955,31.5", "10,-23.955,31.5"]))
    write_file("ann/day1.csv", exported.join("\r\n") + "\r\n")
    write_file("ben/day1.csv", sheet_csv(["3.0,grant's gazelle,11,160,265"]))
    expect run_command("route.csv ann/day1.csv ben/day1.csv") == CommandResult { stdout: expected }
  })
}

test "the bands can be chosen" with scenarios {
  with_sample_drive(() => {
    expect count("--bands 45").stdout
      .contains("45+ m         3         0         1   75% (3/4)  100% (3/3)\n")
    expect count("--bands 200,100").stderr.contains("must be rising whole metres")
  })
}

test "an estimate is printed apart, and leaves the seen count alone" with scenarios {
  expected = """
    from road    herds  std. error  animals
    0-100 m        0.5         0.9        1
    100-200 m      0.0         0.0        0
    200-400 m      0.0         0.0        0
    these bands    0.5         0.9        1
    No estimate for 400+ m: too little overlap. A band needs 1 herd seen by both.

    """
  with_sample_drive(() => {
    output = count("--min-overlap 1").stdout
    expect output.ends_with(expected)
    expect output.cut_text("ESTIMATED").0 == count().stdout.cut_text("ESTIMATED").0
    expect count("--min-overlap 1 --bands 100").stdout
      .ends_with("total missed    0.5         0.9        1\n")
    expect count("--min-overlap 0").exit_code == 2
  })
}

test "a band that's one herd short is left out of the rows and of the total" with scenarios {
  // Both see 7 herds near the road and 6 further off, and in each band each sees 2 more alone.
  // The 6 are each 100 m from one of the 7, so the warning counts herds in both bands.
  shared = List.filled_by(13, at => "{at % 7 + 1},gnu,5,{50 + at / 7 * 100},270\n").join("")
  expected = """
    from road    herds  std. error  animals
    0-100 m        0.5         0.8        2
    these bands    0.5         0.8        2
    No estimate for 100-200 m, 200-400 m, 400+ m: too little overlap. A band needs 7 herds seen by both.
    The estimate may be low: 92% (12/13) of the herds seen by both could be paired another way.

    """
  with_sample_drive(() => {
    for (name, species) in [("ann.csv", "kudu"), ("ben.csv", "eland")] {
      alone = "1,{species},4,50,90\n1,{species},4,150,90\n".repeat(2)
      write_file(name, "{sheet_header}{shared}{alone}")
    }

    expect count().stdout.contains("100-200 m     6         2         2")
    expect count().stdout.ends_with(expected)
  })
}

test "an estimate ends with a warning if close herds could pair another way" with scenarios {
  first = [
    "1,zebra,10,50,90", "1.1,zebra,20,50,90", "4,kudu,4,60,270", "7,impala,30,250,90",
    "9,giraffe,2,40,90",
  ]
  second = ["1,zebra,9,60,90", "1.1,zebra,21,60,90", "4,kudu,4,50,270", "8,kudu,3,70,90"]
  expected = """
    from road    herds  std. error  animals
    0-100 m        0.3         0.6        1
    these bands    0.3         0.6        1
    No estimate for 100-200 m, 200-400 m, 400+ m: too little overlap. A band needs 2 herds seen by both.
    The estimate may be low: 67% (2/3) of the herds seen by both could be paired another way.

    """
  sheets = each("ann.csv ben.csv", "ben.csv ann.csv")
  with_drive(south_10_km, sheet_csv(first), sheet_csv(second), () => {
    result = run_command("route.csv {sheets} --min-overlap 2")
    expect result.exit_code == 0 and result.stdout.contains("total seen      6        3       70\n")
    expect result.stdout.ends_with(expected)
    expect run_command("route.csv {sheets}").stdout
      .ends_with("No estimate: too little overlap. No band has 7 herds seen by both.\n")
  })
}

test "the warning needs more than a quarter of the herds seen by both" with scenarios {
  // The zebra are doubtful, and the kudu too if their neighbour could be kudu. The split isn't.
  (neighbour, warning) = each(
    ("nyala", ""),
    (
      "unknown",
      "The estimate may be low: 50% (2/4) of the herds seen by both could be paired another way.\n",
    ),
  )
  beside_kudu = "5,{neighbour},4,80,270"
  first = [
    "1,zebra,10,50,90",
    "1.1,zebra,20,50,90",
    "3,impala,20,60,90",
    "5,kudu,4,60,270",
    beside_kudu[..],
    "7,impala,30,70,90",
  ]
  second = [
    "1,zebra,10,60,90", "3,impala,9,60,80", "3,impala,11,60,100", "5,kudu,4,50,270",
    "7,impala,30,80,90", "7,impala,5,90,90",
  ]
  with_drive(south_10_km, sheet_csv(first), sheet_csv(second), () => {
    output = count("--min-overlap 4").stdout
    expect output.contains("total seen      7        4       93\n")
    expect output.contains("these bands    0.4         0.7        4\n")
    expect output.ends_with("A band needs 4 herds seen by both.\n{warning}")
  })
}

test "a crowd that's too dense to search is pointed out" with scenarios {
  crowd = sheet_header + "2,gnu,5,50,90\n".repeat(14)
  with_drive(route_text, crowd, crowd, () => {
    expect count().stdout.contains("total seen     14       14       70\n")
    expect count().stdout.contains("Check the herds from km 2: they're too crowded")
  })
}

test "a crowd is still counted and estimated, and all its herds are doubtful" with scenarios {
  crowd = sheet_header + "2.0,wildebeest,5,50,90\n".repeat(14)
  expected = """
    Game count from km 0 to 5, with bearings from true north

    SEEN
    species     herds  by both  animals
    wildebeest     14       14       70
    total seen     14       14       70

    ann noted 70 animals in 14 sightings.
    ben noted 70 animals in 14 sightings.
    Check the herds from km 2: they're too crowded to try every pairing.

    DETECTION (a ranger's rate is their share of the herds that the other saw)
    from road  both  only ann  only ben    ann's rate    ben's rate
    0-100 m      14         0         0  100% (14/14)  100% (14/14)
    100-200 m     0         0         0             -             -
    200-400 m     0         0         0             -             -
    400+ m        0         0         0             -             -

    ESTIMATED (missed by both rangers, and not included in the seen totals)
    from road    herds  std. error  animals
    0-100 m        0.0         0.0        0
    these bands    0.0         0.0        0
    No estimate for 100-200 m, 200-400 m, 400+ m: too little overlap. A band needs 7 herds seen by both.
    The estimate may be low: 100% (14/14) of the herds seen by both could be paired another way.

    """
  with_drive(north_5_km, crowd, crowd, () => {
    expect count() == CommandResult { stdout: expected }
  })
}

test "each crowd is pointed out at its own reading, whichever ranger is first" with scenarios {
  sheets = each("ann.csv ben.csv", "ben.csv ann.csv")
  crowds = sheet_header + "2,gnu,5,50,90\n".repeat(14) + "7,gnu,5,50,90\n".repeat(14)
  with_drive(route_text, "{crowds}1,kudu,1,50,90", crowds, () => {
    output = run_command("route.csv {sheets}").stdout
    expect output.lines().filter(line => line.starts_with("Check")).map(line => line.cut(':').0)
      == ["Check the herds from km 2", "Check the herds from km 7"]
  })
}
