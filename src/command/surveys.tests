// The report of a survey, with its densities.
import server/scenarios { CommandResult, write_file }
import ../main { run_survey, same_route_twice, with_survey, write_day }
import ../samples { marked_csv, route_csv, sheet_csv, sheet_header }

const survey_report = """
  Game count of 2 drives, 10.5 km in all, with bearings from true north

  SEEN
  species     herds  by both  animals
  impala         12        8      118
  kudu            1        0        3
  zebra           1        1        7
  total seen     14        9      128

  ann noted 111 animals in 12 sightings.
  ben noted 106 animals in 12 sightings.
  One of them split 1 herd in two.

  DETECTION (a ranger's rate is their share of the herds that the other saw)
  from road  both  only ann  only ben  ann's rate  ben's rate
  0-100 m       7         3         2   78% (7/9)  70% (7/10)
  100-200 m     2         0         0  100% (2/2)  100% (2/2)
  200-400 m     0         0         0           -           -
  400+ m        0         0         0           -           -

  ESTIMATED (missed by both rangers, and not included in the seen totals)
  from road    herds  std. error  animals
  0-100 m        0.8         1.1        5
  these bands    0.8         1.1        5
  No estimate for 100-200 m, 200-400 m, 400+ m: too little overlap. A band needs 7 herds seen by both.

  DENSITY (animals in each species' strip, on both sides of the road)
  species  strip  seen  missed  seen/km2  missed/km2
  impala   100 m   109       4     51.90        1.90
  No density for kudu, zebra: too little overlap.

  """

test "a survey counts its drives together" with scenarios {
  with_survey(() => {
    expect run_survey() == CommandResult { stdout: survey_report }
  })
}

test "a survey's rangers are named and ordered by their columns" with scenarios {
  rows = "tue/ben.csv,river.csv,tue/ann.csv\nmon/ben.csv,north.csv,mon/ann.csv\n"
  rangers = """
    Ben noted 106 animals in 12 sightings.
    Ann noted 111 animals in 12 sightings.
    One of them split 1 herd in two.

    DETECTION (a ranger's rate is their share of the herds that the other saw)
    from road  both  only Ben  only Ann  Ben's rate  Ann's rate
    0-100 m       7         2         3  70% (7/10)   78% (7/9)

    """
  before = survey_report.cut_text("ann noted").0
  after = survey_report.cut_text("70% (7/10)\n").1 else panic("the report has that rate")
  with_survey(() => {
    write_file("counts/drives.csv", "Ben,route,Ann\n{rows}")
    expect run_survey() == CommandResult { stdout: "{before}{rangers}{after}" }
  })
}

test "a herd that's seen on two drives counts in both, and is no overlap" with scenarios {
  expected = """
    Game count of 2 drives, 10 km in all, with bearings from true north

    SEEN
    species     herds  by both  animals
    zebra           2        0       24
    total seen      2        0       24

    ann noted 12 animals in 1 sighting.
    ben noted 12 animals in 1 sighting.

    DETECTION (a ranger's rate is their share of the herds that the other saw)
    from road  both  only ann  only ben  ann's rate  ben's rate
    0-100 m       0         1         1    0% (0/1)    0% (0/1)
    100-200 m     0         0         0           -           -
    200-400 m     0         0         0           -           -
    400+ m        0         0         0           -           -

    ESTIMATED (missed by both rangers, and not included in the seen totals)
    No estimate: too little overlap. No band has 1 herd seen by both.

    DENSITY (animals in each species' strip, on both sides of the road)
    No density for zebra: too little overlap.

    """
  with_survey(() => {
    write_file("counts/drives.csv", same_route_twice)
    write_day("mon", sheet_csv(["1.0,zebra,12,50,90"]), sheet_csv([]))
    write_day("tue", sheet_csv([]), sheet_csv(["1.0,zebra,12,50,90"]))
    expect run_survey("--min-overlap 1") == CommandResult { stdout: expected }
  })
}

test "each species has its own strip, and uncertain herds are left out" with scenarios {
  expected = """
    Game count of 3 drives, 16 km in all, with bearings from true north

    SEEN
    species     herds  by both  animals
    eland           1        0       10
    giraffe         1        1        2
    kudu            5        2       20
    kudu/nyala      1        1        5
    zebra           9        4       47
    unknown         1        0        9
    total seen     18        8       93

    ann noted 69 animals in 14 sightings.
    ben noted 65 animals in 12 sightings.

    DETECTION (a ranger's rate is their share of the herds that the other saw)
    from road  both  only ann  only ben  ann's rate  ben's rate
    0-100 m       3         3         2   60% (3/5)   50% (3/6)
    100-200 m     2         2         1   67% (2/3)   50% (2/4)
    200-400 m     2         1         0  100% (2/2)   67% (2/3)
    400+ m        1         0         1   50% (1/2)  100% (1/1)

    ESTIMATED (missed by both rangers, and not included in the seen totals)
    from road     herds  std. error  animals
    0-100 m         1.5         1.8        7
    100-200 m       0.7         1.1        4
    200-400 m       0.0         0.0        0
    400+ m          0.0         0.0        0
    total missed    2.2         2.1       11

    DENSITY (animals in each species' strip, on both sides of the road)
    species  strip  seen  missed  seen/km2  missed/km2
    kudu     100 m    11       2      3.44        0.63
    zebra    400 m    38       4      2.97        0.31
    No density for eland, giraffe: too little overlap.
    Left out: 14 animals of uncertain species.

    """
  with_survey(() => {
    write_file("counts/drives.csv", "{same_route_twice}\nplain.csv,wed/ann.csv,wed/ben.csv")
    write_file("counts/plain.csv", route_csv(["40,-24.3,31.7", "46,-24.354,31.7"]))
    write_day("wed", sheet_csv([]), sheet_csv([]))
    write_day(
      "mon",
      sheet_csv([
        "0.5,zebra,6,50,90", "1.0,zebra,8,150,270", "1.5,zebra,5,300,90", "2.0,zebra,9,600,270",
        "2.5,kudu,4,60,90", "3.0,kudu,3,300,270", "3.5,kudu,2,50,90", "4.0,giraffe,2,150,90",
        "4.5,kudu/nyala,5,40,270",
      ]),
      sheet_csv([
        "0.5,zebra,6,50,90", "1.0,zebra,7,150,270", "1.5,zebra,5,300,90", "2.0,zebra,9,600,270",
        "2.5,unknown,4,60,90", "3.0,kudu,3,300,270", "4.0,giraffe,2,150,90",
        "4.5,kudu/nyala,5,40,270",
      ]),
    )
    write_day(
      "tue",
      sheet_csv([
        "0.5,zebra,4,150,270", "1.5,zebra,3,320,270", "2.5,kudu,6,150,90", "3.5,eland,10,30,90",
        "4.0,zebra,2,50,270",
      ]),
      sheet_csv([
        "1.0,zebra,7,160,90", "2.0,kudu,5,70,270", "3.0,unknown,9,500,90", "4.5,zebra,3,60,90",
      ]),
    )
    expect run_survey("--min-overlap 1") == CommandResult { stdout: expected }
  })
}

test "the warning adds up the drives' counts, and comes after the densities" with scenarios {
  expected = """
    Game count of 2 drives, 10 km in all, with bearings from true north

    SEEN
    species     herds  by both  animals
    impala          6        4       58
    total seen      6        4       58

    ann noted 50 animals in 5 sightings.
    ben noted 54 animals in 5 sightings.

    DETECTION (a ranger's rate is their share of the herds that the other saw)
    from road  both  only ann  only ben  ann's rate  ben's rate
    0-160 m       4         1         1   80% (4/5)   80% (4/5)
    160+ m        0         0         0           -           -

    ESTIMATED (missed by both rangers, and not included in the seen totals)
    from road    herds  std. error  animals
    0-160 m        0.2         0.5        1
    these bands    0.2         0.5        1
    No estimate for 160+ m: too little overlap. A band needs 4 herds seen by both.

    DENSITY (animals in each species' strip, on both sides of the road)
    species  strip  seen  missed  seen/km2  missed/km2
    impala   160 m    58       1     18.13        0.31
    The estimate may be low: 50% (2/4) of the herds seen by both could be paired another way.

    """
  with_survey(() => {
    write_file("counts/drives.csv", same_route_twice)
    write_day(
      "mon",
      sheet_csv(["1.0,impala,10,50,90", "1.1,impala,20,50,90"]),
      sheet_csv(["1.0,impala,10,50,90", "1.1,impala,20,50,90"]),
    )
    write_day(
      "tue",
      sheet_csv(["1.0,impala,10,50,90", "2.0,impala,6,120,270", "3.0,impala,4,60,90"]),
      sheet_csv(["1.0,impala,10,50,90", "2.0,impala,6,120,270", "4.0,impala,8,90,270"]),
    )
    expect run_survey("--min-overlap 4 --bands 160") == CommandResult { stdout: expected }
  })
}

test "a survey that saw no certain species has no table of densities" with scenarios {
  (row, after_title) =
    each(("", ""), ("121,unknown,1,50,90", "Left out: 1 animal of uncertain species.\n"))
  with_survey(() => {
    write_day("mon", sheet_csv([]), sheet_csv([]))
    write_day("tue", sheet_csv([row]), sheet_csv([row]))
    expect run_survey("--min-overlap 1").stdout
      .ends_with("on both sides of the road)\n{after_title}")
  })
}

test "the narrowest strip and the widest both have a density" with scenarios {
  (edge, row) = each(
    (1, "gnu 1 m 1000000000 0 500000000000000.00 0.00"),
    (Int.max_value(), "gnu 9223372036854775807 m 1000000000 0 0.00 0.00"),
  )
  with_survey(() => {
    write_file("counts/drives.csv", "route,ann,ben\nnorth.csv,mon/ann.csv,mon/ben.csv")
    write_file("counts/north.csv", route_csv(["0,0,0", "0.001,0.00001,0"]))
    write_day("mon", sheet_csv(["0,gnu,1000000000,0,0"]), sheet_csv(["0,gnu,1000000000,0,0"]))
    output = run_survey("--min-overlap 1 --bands {edge}").stdout
    expect output.lines().last()?.words().list().join(" ") == row
  })
}

test "the options reach each drive of a survey" with scenarios {
  with_survey(() => {
    write_file("counts/drives.csv", "route,ann,ben\nriver.csv,tue/ann.csv,tue/ben.csv")
    write_day("tue", sheet_csv(["121,gnu,5,100,0"]), sheet_csv(["121.1,gnu,5,0,0"]))
    output = run_survey("--bearings-from vehicle --tolerance 0").stdout
    expect output.starts_with(
      "Game count of 1 drive, 5.5 km in all, with bearings from the vehicle's heading\n"
    )
    expect output.contains("total seen      1 ")
    expect run_survey("--tolerance 0").stdout.contains("total seen      2 ")
    expect run_survey("--tolerance 200").stdout.contains("total seen      1 ")
    expect run_survey("--tolerance 200 --max-lag 99").stdout.contains("total seen      2 ")
  })
}

test "a crowd in a survey is pointed out with its drive" with scenarios {
  crowd = sheet_header + "123,gnu,5,50,90\n".repeat(14)
  with_survey(() => {
    write_day("tue", crowd, crowd)
    expect run_survey().stdout.lines().filter(line => line.starts_with("Check"))
      == ["Check the herds from km 123 in drive 2: they're too crowded to try every pairing."]
  })
}

test "a survey reports its splits, marks, crowds and warning in that order" with scenarios {
  first = ["1.0,impala,4,60,90,A", "3.0,zebra,12,150,90,"]
  second = ["1.0,impala,13,60,90,A", "3.0,zebra,7,150,90,", "3.0,zebra,5,160,90,"]
  crowd = sheet_header + "2.0,wildebeest,5,50,90\n".repeat(14)
  expected = """
    Game count of 2 drives, 10 km in all, with bearings from true north

    SEEN
    species     herds  by both  animals
    impala          1        1       13
    wildebeest     14       14       70
    zebra           1        1       12
    total seen     16       16       95

    ann noted 86 animals in 16 sightings.
    ben noted 95 animals in 17 sightings.
    One of them split 1 herd in two.
    They matched 1 herd by hand.
    Check the herds from km 2 in drive 2: they're too crowded to try every pairing.

    DETECTION (a ranger's rate is their share of the herds that the other saw)
    from road  both  only ann  only ben    ann's rate    ben's rate
    0-100 m      15         0         0  100% (15/15)  100% (15/15)
    100-200 m     1         0         0    100% (1/1)    100% (1/1)
    200-400 m     0         0         0             -             -
    400+ m        0         0         0             -             -

    ESTIMATED (missed by both rangers, and not included in the seen totals)
    from road    herds  std. error  animals
    0-100 m        0.0         0.0        0
    these bands    0.0         0.0        0
    No estimate for 100-200 m, 200-400 m, 400+ m: too little overlap. A band needs 7 herds seen by both.

    DENSITY (animals in each species' strip, on both sides of the road)
    species     strip  seen  missed  seen/km2  missed/km2
    wildebeest  100 m    70       0     35.00        0.00
    No density for impala, zebra: too little overlap.
    The estimate may be low: 88% (14/16) of the herds seen by both could be paired another way.

    """
  with_survey(() => {
    write_file("counts/drives.csv", same_route_twice)
    write_day("mon", marked_csv(first), marked_csv(second))
    write_day("tue", crowd, crowd)
    expect run_survey() == CommandResult { stdout: expected }
  })
}
