fn is_near(found: F64, expected: F64, within: F64) -> Bool { (found - expected).abs() <= within }

test "agrees with the published course from Land's End to John o' Groats" {
  start = Position(50.066389, -5.714722)
  end = Position(58.643889, -3.07)
  expect is_near(start.distance_to(end), 968_900.0, 100.0)
  expect is_near(start.bearing_to(end), 9.1198, 0.001)
}

type Latitude = Int where -89 <= it <= 89
type Longitude = Int where -180 <= it <= 180

test "a move ends at its distance and bearing" (
  latitude: Latitude,
  longitude: Longitude,
  bearing: u16,
  distance: u16,
) {
  start = Position(F64(latitude), F64(longitude))
  offset = start.offset_to(start.moved(F64(bearing), F64(distance)))
  expect is_near(offset.east, F64(distance) * F64(bearing).to_radians().sin(), 0.02)
  expect is_near(offset.north, F64(distance) * F64(bearing).to_radians().cos(), 0.02)
}

test "the date line is no obstacle" {
  centre = centre_of([Position(0.0, 179.999), Position(0.0, -179.997)])
  expect centre == Position(0.0, -179.999)
}

test "the nearest point of a line is beside it or at an end" {
  start = Position(-24.0, 31.0)
  end = start.moved(0.0, 1000.0)
  beside = start.moved(0.0, 400.0).moved(90.0, 70.0)
  expect is_near(beside.distance_to_line(start, end), 70.0, 0.1)
  expect is_near(end.moved(0.0, 30.0).distance_to_line(start, end), 30.0, 0.1)
  expect is_near(end.distance_to_line(start, start), 1000.0, 0.1)
}
