const header = "odometer_km,latitude,longitude\n"

// North for a kilometre, and then east for another.
fn corner() -> Route { Route.read("{header}10,0,0\n11,0.009,0\n12,0.009,0.009\n") }

test "a reading is placed between its waypoints" {
  expect corner().position_at(10_000) == Position(0.0, 0.0)
  expect corner().position_at(10_500) == Position(0.0045, 0.0)
  expect corner().position_at(11_250) == Position(0.009, 0.00225)
  expect corner().position_at(12_000) == Position(0.009, 0.009)
}

test "the heading turns at a waypoint" {
  expect [10_000, 10_999, 11_000, 12_000].map(at => corner().heading_at(at).round())
    == [0.0, 0.0, 90.0, 90.0]
}

test "the distance from the road looks around a bend, but only within reach" {
  inside_the_bend = Position(0.0081, 0.0045)
  expect corner().distance_from_road(inside_the_bend, 10_900, 1000).round() == 100.0
  expect corner().distance_from_road(inside_the_bend, 10_900, 50).round() == 500.0
}

test "a repeated reading or position is skipped" {
  route = Route.read("{header}0,0,0\n0,0.00001,0\n0.5,0,0\n1,0.009,0\n")
  expect route.waypoints.map(waypoint => waypoint.odometer) == [0, 1000]
}

test "a spreadsheet's export is read" {
  text = "\u{feff}Name; Longitude;Latitude;Odometer_km\r\ngate;0;0;10\r\n;;;\r\ndam;0; 0.009;11\r\n"
  expect Route.read(text).waypoints == corner().waypoints[..2]
}

test "a bad route is refused, with its line" {
  expect Route.read("{header}2,0,0\n1.5,1,0\n") fails BadInput {
    line: some(3),
    message: `odometer_km must be at least 2, not "1.5"`,
  }

  expect Route.read("{header}0,91,0\n") fails BadInput {
    line: some(2),
    message: `latitude must be a number from -90 to 90, not "91"`,
  }

  // A skipped waypoint's reading still counts.
  expect Route.read("{header}0,0,0\n2,0,0\n1,1,0\n") fails BadInput { line: some(4), .. }
  expect Route.read("{header}0,0,nan\n") fails BadInput { line: some(2), .. }
  expect Route.read("{header}0,0,0\n1,0\n") fails BadInput { line: some(3), .. }
  expect Route.read("{header}0,0,0\n1,0,0\n") fails BadInput { line: none, .. }
  expect Route.read("") fails BadInput {
    line: none,
    message: "no odometer_km column: the first row must name odometer_km, latitude, longitude",
  }
}

test "other columns and empty rows can't get a route refused" {
  text = each(
    "odometer_km;notes;latitude;longitude\n10;\"gate, 2\n3, 1\";0;0\n11;\"dam, 2\n3, 1\";0.009;0\n",
    "odometer_km,latitude,longitude,notes,Notes\n10,0,0,gate,shut\n11,0.009,0,dam,dry\n",
    "{header}10,0,0\n \n,\n11,0.009,0\n",
  )
  expect Route.read(text).waypoints == corner().waypoints[..2]
}

fn too_far(line: Int, from_line: Int) -> BadInput {
  BadInput {
    line,
    message: "this position is too far from line {from_line}'s for the distance driven",
  }
}

fn overdriven(line: Int, from_line: Int) -> BadInput {
  BadInput {
    line,
    message: "this reading is too far from line {from_line}'s for the distance on the map",
  }
}

fn refusal_of(text: Str) -> BadInput? {
  _ = Route.read(text) catch e { return e }
  none
}

const metres_per_degree = 111_195.08

test "a leg may be 1.25 times the distance driven, plus 1,000 m, in any direction" {
  (km, limit) = each(("0.001", 1001.25), ("1", 2250.0), ("400", 501_000.0))
  excess = each(-1000.0, -0.1, 0.1)
  degrees = (limit + excess) / metres_per_degree
  (start, end) = each(
    ("0,0", "{degrees},0"),
    ("-24,31", "{-24.0 - degrees},31"),
    ("0,0", "0,{-degrees}"),
    ("0,180", "0,{degrees - 180.0}"),  // Over the date line.
  )
  expect refusal_of("{header}0,{start}\n{km},{end}\n")
    == if excess > 0.0 { too_far(3, 2) } else { none }
}

test "the distance driven may be three times a leg's length, plus 1,000 m, in any direction" {
  (metres, limit) = each((1.5, 1004), (1000.5, 4001), (400_000.5, 1_201_001))
  excess = each(-1000, 0, 1)
  degrees = metres / metres_per_degree
  (start, end) = each(
    ("0,0", "{degrees},0"),
    ("-24,31", "{-24.0 - degrees},31"),
    ("0,0", "0,{-degrees}"),
    ("0,180", "0,{degrees - 180.0}"),  // Over the date line.
  )
  expect refusal_of("{header}70,{start}\n{km_text(70_000 + limit + excess)},{end}\n")
    == if excess > 0 { overdriven(3, 2) } else { none }
}

// A row that's some kilometres on from the last, and some hundredths of a degree further north.
type Few = Int where 0 <= it <= 8
type Shift = Int where -4 <= it <= 4
data Move { km: Few, north: Shift, is_after_blank: Bool }
type Moves = List<Move> where it.size <= 8

test "a route is refused just if a leg is too long or too short, and the first is named" (
  moves: Moves,
) {
  var text = "{header}0,0,0\n1,0.01,0\n", km = 1, north = 1
  var kept: List<(Int, Int, Int)> = [(km, north, 3)], refusals = List<BadInput>()
  for move in moves {
    km += move.km
    north += move.north
    if move.is_after_blank { text += "\n" }
    text += "{km},{F64(north) / 100.0},0\n"

    line = text.lines().size
    (last_km, last_north, last_line) = kept[kept.size - 1]
    if km == last_km or north == last_north { continue }
    kept.push((km, north, line))
    if 1112 * (north - last_north).abs() > 1250 * (km - last_km) + 1000 {
      refusals.push(too_far(line, last_line))
    }

    if 1000 * (km - last_km) > 3 * 1112 * (north - last_north).abs() + 1000 {
      refusals.push(overdriven(line, last_line))
    }
  }

  expect refusal_of(text) == refusals.first()
}
