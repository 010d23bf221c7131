// Which routes are counted, and which are refused.
import server/scenarios { CommandResult, read_file, run_command, write_file }
import ../main { count, expect_refusal, refusal, with_drive }
import ../samples { route_csv, sheet_csv }

test "a route that has lost a minus sign is refused, and nothing is saved" with scenarios {
  route = route_csv(["0,-24.000,31.5", "1,-24.009,31.5", "2,24.018,31.5", "3,-24.027,31.5"])
  (first, second) = (["1.0,zebra,12,150,120"], ["1.1,zebra,12,130,80"])
  with_drive(route, sheet_csv(first), sheet_csv(second), () => {
    expect count("--herds herds.csv --map map.svg")
      == refusal(1, "route.csv:4: this position is too far from line 3's for the distance driven")
    expect read_file("herds.csv") is none and read_file("map.svg") is none

    write_file("route.csv", route.replace(",24", ",-24"))
    expect count().stdout.contains("total seen      1        1       12\n")
  })
}

test "a skipped waypoint isn't checked, and no leg starts from it" with scenarios {
  start = ["0,-24.000,31.5", "1,-24.009,31.5"]
  route = route_csv(start + ["1,24.009,31.5", "2,-24.0291,31.5"])
  (first, second) = (["0.5,zebra,12,150,90"], ["0.5,zebra,11,160,90"])
  with_drive(route, sheet_csv(first), sheet_csv(second), () => {
    expect count().stdout.contains("total seen      1        1       12\n")

    write_file("route.csv", route_csv(start + ["1,-24.015,31.5", "2,-24.0294,31.5"]))
    expect count()
      == refusal(1, "route.csv:5: this position is too far from line 3's for the distance driven")
  })
}

test "a route with a mistyped last reading is refused, and gives no density" with scenarios {
  route = route_csv(["0,-24.000,31.5", "24.9,-23.776,31.5", "250,-23.775,31.5"])
  (first, second) = (["1.0,wildebeest,40,50,90"], ["1.0,wildebeest,38,60,90"])
  with_drive(route, sheet_csv(first), sheet_csv(second), () => {
    expect_refusal("route.csv:4: this reading is too far from line 3's for the distance on the map")

    write_file("route.csv", route.replace("250", "25.0"))
    expect run_command("--survey . --min-overlap 1").stdout.ends_with(" 8.00        0.00\n")
  })
}

test "a winding leg past a lost fix is counted, and so are choices and any script" with scenarios {
  route = route_csv(["0,-24.000,31.5", "4,-23.964,31.5", "6,-23.964,31.5", "8,-23.955,31.5"])
  first = [
    "0.5,tsessebe/red hartebeest,7,50,90",
    "2.0,black rhino/white rhino,2,150,270",
    "3.5,kudu / nyala,4,60,90",
    "7.0,зебра,9,250,90",
  ]
  second = [
    "0.5,red hartebeest,6,60,90",
    "2.0,black rhino,2,160,270",
    "3.5,nyala/eland,5,70,90",
    "7.0,зебра,8,240,90",
  ]
  expected = """
    Game count from km 0 to 8, with bearings from true north

    SEEN
    species         herds  by both  animals
    black rhino         1        1        2
    nyala               1        1        5
    red hartebeest      1        1        7
    зебра               1        1        9
    total seen          4        4       23

    ann noted 22 animals in 4 sightings.
    ben noted 21 animals in 4 sightings.

    DETECTION (a ranger's rate is their share of the herds that the other saw)
    from road  both  only ann  only ben  ann's rate  ben's rate
    0-100 m       2         0         0  100% (2/2)  100% (2/2)
    100-200 m     1         0         0  100% (1/1)  100% (1/1)
    200-400 m     1         0         0  100% (1/1)  100% (1/1)
    400+ m        0         0         0           -           -

    ESTIMATED (missed by both rangers, and not included in the seen totals)
    No estimate: too little overlap. No band has 7 herds seen by both.

    """
  with_drive(route, sheet_csv(first), sheet_csv(second), () => {
    expect count() == CommandResult { stdout: expected }
  })
}
