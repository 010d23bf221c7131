// Herds that the rangers matched by hand, and the marks that are refused.
import server/scenarios { CommandResult, read_file, run_command, write_file }
import ../main {
  count, expect_refusal, north_5_km, north_50_km, refusal, run_survey, same_route_twice, with_drive,
  with_survey, write_day,
}
import ../samples { marked_csv, marked_header, route_text, sheet_csv }

fn used_again(mark: Str, from_km: Str, to_km: Str) -> Text {
  "same_herd \"{mark}\" is at km {from_km} and km {to_km}, further apart than --max-lag (1,000 m)"
}

test "a marked herd may be in any number of parts, and isn't called a split" with scenarios {
  first = ["1.0,impala,30,80,90,A", "3.0,zebra,6,150,270,"]
  second = [
    "1.0,impala,10,80,90,A", "1.0,impala,10,70,90,A", "1.0,impala,10,90,90,A",
    "3.0,zebra,6,150,270,",
  ]
  expected = """
    Game count from km 0 to 5, with bearings from true north

    SEEN
    species     herds  by both  animals
    impala          1        1       30
    zebra           1        1        6
    total seen      2        2       36

    ann noted 36 animals in 2 sightings.
    ben noted 36 animals in 4 sightings.
    They matched 1 herd by hand.

    DETECTION (a ranger's rate is their share of the herds that the other saw)
    from road  both  only ann  only ben  ann's rate  ben's rate
    0-100 m       1         0         0  100% (1/1)  100% (1/1)
    100-200 m     1         0         0  100% (1/1)  100% (1/1)
    200-400 m     0         0         0           -           -
    400+ m        0         0         0           -           -

    ESTIMATED (missed by both rangers, and not included in the seen totals)
    No estimate: too little overlap. No band has 7 herds seen by both.

    """
  with_drive(north_5_km, marked_csv(first), marked_csv(second), () => {
    expect count() == CommandResult { stdout: expected }
  })
}

test "a mark beats the limits on counts, places and lag" with scenarios {
  first = marked_csv(["0.5,kudu,4,60,90,a", "2.0,giraffe,3,50,90,A"])
  second = """
    same_herd,odometer_km,species,size,distance_m,bearing
     A ,3.5,giraffe,2,450,270
    a,0.5,kudu,13,60,90
    """
  expected = """
    Game count from km 0 to 5, with bearings from true north

    SEEN
    species     herds  by both  animals
    giraffe         1        1        3
    kudu            1        1       13
    total seen      2        2       16

    ann noted 7 animals in 2 sightings.
    ben noted 15 animals in 2 sightings.
    They matched 2 herds by hand.

    DETECTION (a ranger's rate is their share of the herds that the other saw)
    from road  both  only ann  only ben  ann's rate  ben's rate
    0-100 m       1         0         0  100% (1/1)  100% (1/1)
    100-200 m     0         0         0           -           -
    200-400 m     1         0         0  100% (1/1)  100% (1/1)
    400+ m        0         0         0           -           -

    ESTIMATED (missed by both rangers, and not included in the seen totals)
    No estimate: too little overlap. No band has 7 herds seen by both.

    """
  with_drive(north_5_km, first, second, () => {
    expect count() == CommandResult { stdout: expected }
  })
}

test "an unmarked sighting never joins a marked herd, but pairs as usual" with scenarios {
  first = [
    "1.0,impala,12,50,90,x", "2.0,zebra,5,150,90,7", "2.0,zebra,9,160,90,7", "4.0,impala,20,70,90,",
  ]
  second = [
    "1.0,impala,12,50,90,", "1.3,impala,11,250,90,x", "2.0,zebra,8,150,90,7",
    "2.0,zebra,8,170,90,7", "4.0,impala,9,70,90,", "4.0,impala,10,70,90,",
  ]
  expected = """
    Game count from km 0 to 5, with bearings from true north

    SEEN
    species     herds  by both  animals
    impala          3        2       44
    zebra           1        1       16
    total seen      4        3       60

    ben noted 58 animals in 6 sightings.
    ann noted 46 animals in 4 sightings.
    One of them split 1 herd in two.
    They matched 2 herds by hand.

    DETECTION (a ranger's rate is their share of the herds that the other saw)
    from road  both  only ben  only ann  ben's rate  ann's rate
    0-100 m       1         1         0  100% (1/1)   50% (1/2)
    100-200 m     2         0         0  100% (2/2)  100% (2/2)
    200-400 m     0         0         0           -           -
    400+ m        0         0         0           -           -

    ESTIMATED (missed by both rangers, and not included in the seen totals)
    No estimate: too little overlap. No band has 7 herds seen by both.

    """
  with_drive(north_5_km, marked_csv(first), marked_csv(second), () => {
    expect run_command("route.csv ben.csv ann.csv") == CommandResult { stdout: expected }
  })
}

test "one ranger's rows with a mark may be any distance from the other's" with scenarios {
  first = ["1.0,wildebeest,300,150,90,A", "8.0,giraffe,3,50,90,7"]
  second = ["1.0,wildebeest,180,150,90,A", "3.0,wildebeest,140,150,90,A", "14.0,giraffe,2,70,90,7"]
  expected = """
    Game count from km 0 to 50, with bearings from true north

    SEEN
    species     herds  by both  animals
    giraffe         1        1        3
    wildebeest      1        1      320
    total seen      2        2      323

    ann noted 303 animals in 2 sightings.
    ben noted 322 animals in 3 sightings.
    They matched 2 herds by hand.

    DETECTION (a ranger's rate is their share of the herds that the other saw)
    from road  both  only ann  only ben  ann's rate  ben's rate
    0-100 m       1         0         0  100% (1/1)  100% (1/1)
    100-200 m     1         0         0  100% (1/1)  100% (1/1)
    200-400 m     0         0         0           -           -
    400+ m        0         0         0           -           -

    ESTIMATED (missed by both rangers, and not included in the seen totals)
    No estimate: too little overlap. No band has 7 herds seen by both.

    """
  with_drive(north_50_km, marked_csv(first), marked_csv(second), () => {
    expect count("--max-lag 2000") == CommandResult { stdout: expected }
  })
}

test "a marked herd is never doubtful, and makes no other herd doubtful" with scenarios {
  unmarked = """
    Game count from km 0 to 5, with bearings from true north

    SEEN
    species     herds  by both  animals
    impala          2        2       30
    kudu            2        0        8
    zebra           2        2       18
    total seen      6        4       56

    ann noted 51 animals in 5 sightings.
    ben noted 53 animals in 5 sightings.

    DETECTION (a ranger's rate is their share of the herds that the other saw)
    from road  both  only ann  only ben  ann's rate  ben's rate
    0-100 m       4         1         1   80% (4/5)   80% (4/5)
    100-200 m     0         0         0           -           -
    200-400 m     0         0         0           -           -
    400+ m        0         0         0           -           -

    ESTIMATED (missed by both rangers, and not included in the seen totals)
    from road    herds  std. error  animals
    0-100 m        0.2         0.5        1
    these bands    0.2         0.5        1
    No estimate for 100-200 m, 200-400 m, 400+ m: too little overlap. A band needs 1 herd seen by both.
    The estimate may be low: 100% (4/4) of the herds seen by both could be paired another way.

    """
  marked = unmarked
    .replace("5 sightings.\n\n", "5 sightings.\nThey matched 1 herd by hand.\n\n")
    .replace("100% (4/4)", "50% (2/4)")
  (mark, expected) = each(("", unmarked), ("1", marked))
  closest = "1.0,impala,10,40,90,{mark}"
  shared = [closest[..], "1.0,impala,20,80,90,", "3.0,zebra,6,40,270,", "3.0,zebra,12,80,270,"]
  first = marked_csv(shared + ["4.0,kudu,3,50,90,"])
  second = marked_csv(shared + ["4.5,kudu,5,50,270,"])
  with_drive(north_5_km, first, second, () => {
    expect count("--min-overlap 1") == CommandResult { stdout: expected }
  })
}

test "a marked herd takes its place along the route in the list and on the map" with scenarios {
  expected = """
    herd,odometer_km,species,animals,latitude,longitude,from_road_m,first_count,second_count,first_lines,second_lines
    1,1,gnu,2,0.00899,0.00045,50,2,0,3,
    2,2,kudu,9,0.03148,0.00135,150,4,9,2,2 and 3 and 4
    3,3,gnu,7,0.02698,0.00045,50,0,7,,5

    """
  first = ["5,unknown,4,300,90,A", "1,gnu,2,50,90,"]
  second = ["4,kudu,3,100,90,A", "2,kudu,3,100,90,A", "3,kudu,3,100,90,A", "3,gnu,7,50,90,"]
  with_drive(route_text, marked_csv(first), marked_csv(second), () => {
    expect count("--max-lag 2000 --herds herds.csv --map map.svg").exit_code == 0
    expect read_file("herds.csv") == expected
    expect read_file("map.svg")?.contains("<title>Herd 2 at km 2: 9 kudu</title>") == true
  })
}

test "each drive of a survey has its own marks" with scenarios {
  expected = """
    Game count of 3 drives, 15 km in all, with bearings from true north

    SEEN
    species     herds  by both  animals
    impala          4        2       61
    total seen      4        2       61

    ann noted 42 animals in 3 sightings.
    ben noted 28 animals in 3 sightings.
    They matched 2 herds by hand.

    DETECTION (a ranger's rate is their share of the herds that the other saw)
    from road  both  only ann  only ben  ann's rate  ben's rate
    0-100 m       2         1         1   67% (2/3)   67% (2/3)
    100-200 m     0         0         0           -           -
    200-400 m     0         0         0           -           -
    400+ m        0         0         0           -           -

    ESTIMATED (missed by both rangers, and not included in the seen totals)
    from road    herds  std. error  animals
    0-100 m        0.3         0.7        3
    these bands    0.3         0.7        3
    No estimate for 100-200 m, 200-400 m, 400+ m: too little overlap. A band needs 2 herds seen by both.

    DENSITY (animals in each species' strip, on both sides of the road)
    species  strip  seen  missed  seen/km2  missed/km2
    impala   100 m    61       3     20.33        1.00

    """
  with_survey(() => {
    write_file("counts/drives.csv", "{same_route_twice}\nnorth.csv,wed/ann.csv,wed/ben.csv")
    write_day("mon", marked_csv(["1.0,impala,4,60,90,A"]), marked_csv(["1.0,impala,13,60,90,A"]))
    write_day("tue", marked_csv(["1.0,impala,30,60,90,A"]), marked_csv(["1.0,impala,5,60,90,A"]))
    write_day("wed", sheet_csv(["2.0,impala,8,50,90"]), sheet_csv(["4.0,impala,10,50,270"]))
    expect run_survey("--min-overlap 2") == CommandResult { stdout: expected }
  })
}

test "the marks aren't lost if their heading is typed another way" with scenarios {
  first =
    marked_csv(["1.0,impala,30,50,90,A", "3.0,zebra,6,150,270,"]).replace("same_herd", "same herd")
  second = marked_csv(["1.0,impala,3,50,90,A", "3.0,zebra,5,150,270,"])
    .replace("same_herd", "Same-Herd\u{a0}")
  expected = """
    Game count from km 0 to 50, with bearings from true north

    SEEN
    species     herds  by both  animals
    impala          1        1       30
    zebra           1        1        6
    total seen      2        2       36

    ann noted 36 animals in 2 sightings.
    ben noted 8 animals in 2 sightings.
    They matched 1 herd by hand.

    DETECTION (a ranger's rate is their share of the herds that the other saw)
    from road  both  only ann  only ben  ann's rate  ben's rate
    0-100 m       1         0         0  100% (1/1)  100% (1/1)
    100-200 m     1         0         0  100% (1/1)  100% (1/1)
    200-400 m     0         0         0           -           -
    400+ m        0         0         0           -           -

    ESTIMATED (missed by both rangers, and not included in the seen totals)
    No estimate: too little overlap. No band has 7 herds seen by both.

    """
  with_drive(north_50_km, first, second, () => {
    expect count() == CommandResult { stdout: expected }

    write_file("ben.csv", "Same Herd,{marked_header}")
    expect_refusal("ben.csv:1: two columns have the same name")
  })
}

test "a mark that's on one sheet is refused, and nothing is saved" with scenarios {
  sheets = each("ann.csv ben.csv", "ben.csv ann.csv")
  first = ["1.0,impala,12,50,90,A", "2.0,zebra,6,50,90,B"]
  second = ["1.0,impala,12,50,90,A", "2.0,zebra,6,50,90,"]
  with_drive(north_5_km, marked_csv(first), marked_csv(second), () => {
    expect run_command("route.csv {sheets} --herds herds.csv --map map.svg")
      == refusal(1, `ann.csv:3: same_herd "B" isn't on the other ranger's sheet`)
    expect read_file("herds.csv") is none and read_file("map.svg") is none
  })
}

test "a mark on another drive's sheet doesn't make up for a missing one" with scenarios {
  with_survey(() => {
    write_file("counts/drives.csv", same_route_twice)
    write_day("mon", marked_csv(["1.0,impala,4,60,90,A"]), marked_csv(["1.0,impala,13,60,90,A"]))
    write_day("tue", sheet_csv(["1.0,impala,30,60,90"]), marked_csv(["1.0,impala,5,60,90,A"]))
    expect run_survey("--min-overlap 2 --herds herds.csv")
      == refusal(1, `counts/tue/ben.csv:2: same_herd "A" isn't on the other ranger's sheet`)
    expect read_file("herds.csv") is none
  })
}

test "a mark on incompatible species is refused, and nothing is saved" with scenarios {
  (first, second) = (["1,impala,12,50,90,", "2,kudu,6,50,90,A"], ["2,zebra,6,50,90,A"])
  with_drive(north_5_km, marked_csv(first), marked_csv(second), () => {
    expect count("--herds herds.csv --map map.svg")
      == refusal(1, `ann.csv:3: same_herd "A" is on species that can't be one herd: kudu, zebra`)
    expect read_file("herds.csv") is none and read_file("map.svg") is none
  })
}

test "a mark that both rangers used again doesn't join herds 39 km apart" with scenarios {
  sheet = marked_csv(["1,impala,30,50,90,A", "40,impala,12,50,90,A"])
  with_drive(north_50_km, sheet, sheet, () => {
    expect count() == refusal(1, "ann.csv:2: {used_again("A", "1", "40")}")
    expect run_command("route.csv ben.csv ann.csv")
      == refusal(1, "ben.csv:2: {used_again("A", "1", "40")}")
  })
}

test "a word that's typed for no mark doesn't join three herds" with scenarios {
  (first, second) = (["40,impala,5,50,90,no", "1,impala,30,50,90,no"], ["20,impala,28,50,90,no"])
  with_drive(north_50_km, marked_csv(first), marked_csv(second), () => {
    expect_refusal("ann.csv:2: {used_again("no", "1", "40")}")
  })
}

test "one ranger's rows with a mark may be --max-lag apart, and not a metre more" with scenarios {
  first = ["1.0,impala,30,50,90,A"]
  second = ["1.0,impala,18,50,90,A", "2.001,impala,12,50,90,A"]
  with_drive(north_50_km, marked_csv(first), marked_csv(second), () => {
    expect_refusal("ben.csv:2: {used_again("A", "1", "2.001")}")
    expect count("--max-lag 1001").stdout.contains("total seen      1        1       30\n")
    expect run_command("--survey . --max-lag 1001").stdout
      .contains("total seen      1        1       30\n")
  })
}

test "ditto marks under different marks don't make a herd of their own" with scenarios {
  ditto = `""""`
  first =
    marked_csv(["1.0,impala,10,50,90,A", "1.0,impala,10,60,90,{ditto}", "5.0,impala,18,50,90,B"])
  second =
    marked_csv(["1.0,impala,20,50,90,A", "5.0,impala,8,50,90,B", "5.0,impala,10,50,90,{ditto}"])
  message = `same_herd must be blank, or a mark with a letter or digit, not """`
  with_drive(north_50_km, first, second, () => {
    expect count() == refusal(1, "ann.csv:3: {message}")

    write_file("ann.csv", first.replace(ditto, "A"))
    expect_refusal("ben.csv:4: {message}")

    write_file("ben.csv", second.replace(ditto, "B"))
    expect count().stdout.contains("total seen      2        2       38\n")
  })
}
