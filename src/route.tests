const header = "odometer_km,latitude,longitude\n"

// North for a kilometre, and then east for another.
fn corner() -> Route { Route.read("{header}10,0,0\n11,0.009,0\n12,0.009,0.009\n") }

test "a reading is placed between its waypoints" {
  expect corner().position_at(10_000) == Position(0.0, 0.0)
  expect corner().position_at(10_500) == Position(0.0045, 0.0)
  expect corner().position_at(11_250) == Position(0.009, 0.00225)
  expect corner().position_at(12_000) == Position(0.009, 0.009)
}

test "the heading turns at a waypoint" {
  expect [10_000, 10_999, 11_000, 12_000].map(at => corner().heading_at(at).round())
    == [0.0, 0.0, 90.0, 90.0]
}

test "the distance from the road looks around a bend, but only within reach" {
  inside_the_bend = Position(0.0081, 0.0045)
  expect corner().distance_from_road(inside_the_bend, 10_900, 1000).round() == 100.0
  expect corner().distance_from_road(inside_the_bend, 10_900, 50).round() == 500.0
}

test "a repeated reading or position is skipped" {
  route = Route.read("{header}0,0,0\n0,0.00001,0\n0.5,0,0\n1,0.009,0\n")
  expect route.waypoints.map(waypoint => waypoint.odometer) == [0, 1000]
}

test "a spreadsheet's export is read" {
  text = "\u{feff}Name; Longitude;Latitude;Odometer_km\r\ngate;0;0;10\r\n;;;\r\ndam;0; 0.009;11\r\n"
  expect Route.read(text).waypoints == corner().waypoints[..2]
}

test "a bad route is refused, with its line" {
  expect Route.read("{header}2,0,0\n1.5,1,0\n") fails BadInput {
    line: some(3),
    message: `odometer_km must be at least 2, not "1.5"`,
  }

  expect Route.read("{header}0,91,0\n") fails BadInput {
    line: some(2),
    message: `latitude must be a number from -90 to 90, not "91"`,
  }

  // A skipped waypoint's reading still counts.
  expect Route.read("{header}0,0,0\n2,0,0\n1,1,0\n") fails BadInput { line: some(4), .. }
  expect Route.read("{header}0,0,nan\n") fails BadInput { line: some(2), .. }
  expect Route.read("{header}0,0,0\n1,0\n") fails BadInput { line: some(3), .. }
  expect Route.read("{header}0,0,0\n1,0,0\n") fails BadInput { line: none, .. }
  expect Route.read("") fails BadInput {
    line: none,
    message: "no odometer_km column: the first row must name odometer_km, latitude, longitude",
  }
}

test "other columns and empty rows can't get a route refused" {
  text = each(
    "odometer_km;notes;latitude;longitude\n10;\"gate, 2\n3, 1\";0;0\n11;\"dam, 2\n3, 1\";0.009;0\n",
    "odometer_km,latitude,longitude,notes,Notes\n10,0,0,gate,shut\n11,0.009,0,dam,dry\n",
    "{header}10,0,0\n \n,\n11,0.009,0\n",
  )
  expect Route.read(text).waypoints == corner().waypoints[..2]
}
