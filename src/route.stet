// The driven route, which turns an odometer reading into a position and a heading.
import ./earth { Position }
import ./rows { BadInput, Row, read_rows }

const max_odometer_km = 10_000_000  // Seven digits, which is all that an odometer shows.

// A leg may be this much longer on the map than on the odometer, for GPS error, or on the odometer
// than on the map, for bends. The slack is added to both, for readings in whole kilometres.
const leg_stretch = 1.25
const leg_winding = 3.0
const leg_slack_metres = 1000.0

// A reading, in metres.
pub type Odometer = Int where 0 <= it <= max_odometer_km * 1000

pub data Waypoint { odometer: Odometer, position: Position }

// The road runs straight from each waypoint to the next, and neighbours differ in both their
// reading and their position, so every leg has a heading.
pub type Route { pub readonly waypoints: List<Waypoint> } where waypoints.size >= 2
  // No leg is longer on the map than the drive along it could explain.
  claim every at in 1..@waypoints.size { is_drivable(@waypoints[at - 1], @waypoints[at]) }
  // No leg is driven for further than its bends could explain.
  claim every at in 1..@waypoints.size { is_direct_enough(@waypoints[at - 1], @waypoints[at]) }

spec fn is_drivable(from: Waypoint, to: Waypoint) -> Bool {
  from.position.distance_to(to.position) <= 1.25 * F64(to.odometer - from.odometer) + 1000.0
}

spec fn is_direct_enough(from: Waypoint, to: Waypoint) -> Bool {
  F64(to.odometer - from.odometer) <= 3.0 * from.position.distance_to(to.position) + 1000.0
}

pub fn read_odometer(row: Row) -> Odometer {
  km = row.number("odometer_km", 0, max_odometer_km)
  (km * 1000.0).round().to_int() else panic("the reading's range was checked")
}

type Kilometres = Decimal(3)

pub fn km_text(metres: Int) -> Text { Kilometres.units(metres).text().without_trailing_zeros() }

// Each row is checked before the next is read, so that the first mistake is the one that's named.
pub fn Route.read(text: Str) -> Route {
  var waypoints = List<Waypoint>(), latest: Odometer = 0, last_line = 0
  for row in read_rows(text, ["odometer_km", "latitude", "longitude"]) {
    waypoint = read_waypoint(row, latest)
    latest = waypoint.odometer
    if waypoints.last() is some(last) {
      if waypoint.repeats(last) { continue }
      check_leg(last, waypoint, last_line, row.line)
    }

    waypoints.push(waypoint)
    last_line = row.line
  }

  if waypoints.size < 2 {
    fail BadInput {
      line: none,
      message: "a route needs two waypoints, at different places and readings",
    }
  }

  Route { waypoints }
}

// `latest` is the reading on the row before, even if that row was skipped.
fn read_waypoint(row: Row, latest: Odometer) -> Waypoint {
  odometer = read_odometer(row)
  position = Position(row.number("latitude", -90, 90), row.number("longitude", -180, 180))
  if odometer < latest {
    fail row.bad_cell("odometer_km", "at least {km_text(latest)}")
  }

  Waypoint { odometer, position }
}

// A GPS track repeats a reading at a stop, and a position when it loses its fix.
fn Waypoint.repeats(self, last: Waypoint) -> Bool {
  @odometer == last.odometer or @position == last.position
}

// Refuses a leg whose lengths on the map and on the odometer can't both be right.
fn check_leg(from: Waypoint, to: Waypoint, from_line: Int, line: Int) {
  claim succeeds == (is_drivable(from, to) and is_direct_enough(from, to))

  driven = F64(to.odometer - from.odometer)
  on_map = from.position.distance_to(to.position)
  is_position_near = on_map <= leg_stretch * driven + leg_slack_metres
  if not is_position_near {
    message = "this position is too far from line {from_line}'s for the distance driven"
    fail BadInput { line, message }
  }

  is_reading_near = driven <= leg_winding * on_map + leg_slack_metres
  if not is_reading_near {
    message = "this reading is too far from line {from_line}'s for the distance on the map"
    fail BadInput { line, message }
  }
}

pub fn Route.start(self) -> Odometer { @waypoints[0].odometer }

pub fn Route.end(self) -> Odometer { @waypoints[@waypoints.size - 1].odometer }

pub fn Route.covers(self, odometer: Int) -> Bool { @start() <= odometer <= @end() }

// The index of the waypoint that begins the leg being driven. At a waypoint, that's the leg ahead.
fn Route.leg_at(self, odometer: Int) -> Int {
  require @covers(odometer)

  min(@waypoints.partition_point(waypoint => waypoint.odometer <= odometer), @waypoints.size - 1)
    - 1
}

pub fn Route.position_at(self, odometer: Int) -> Position {
  leg = @leg_at(odometer)
  from = @waypoints[leg]
  to = @waypoints[leg + 1]
  from.position.toward(
    to.position,
    F64(odometer - from.odometer) / F64(to.odometer - from.odometer),
  )
}

pub fn Route.heading_at(self, odometer: Int) -> F64 {
  leg = @leg_at(odometer)
  @waypoints[leg].position.bearing_to(@waypoints[leg + 1].position)
}

// How near the road comes to `position` within `reach` metres' drive of `odometer`. The rest of the
// route is left out, since it may pass the same place hours later.
pub fn Route.distance_from_road(self, position: Position, odometer: Int, reach: Size) -> F64 {
  from = max(odometer - reach, @start())
  to = min(odometer + reach, @end())
  var corner = @position_at(from), nearest = F64.infinity()
  for waypoint in @waypoints[@leg_at(from) + 1..@leg_at(to) + 1] {
    nearest = min(nearest, position.distance_to_line(corner, waypoint.position))
    corner = waypoint.position
  }

  min(nearest, position.distance_to_line(corner, @position_at(to)))
}
