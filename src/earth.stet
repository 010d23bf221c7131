// Positions, distances and bearings on a spherical Earth. Distances are in metres, and bearings are
// in degrees clockwise from true north.

const radius = 6_371_008.8
const units_per_degree = 1e7

// Whole ten-millionths of a degree (about a centimetre), so that positions compare exactly.
pub type Position { north: Int, east: Int }
pub Position is Ordered, Equal

// Where one position is as seen from another, in metres on a flat map centred on that other.
pub data Offset { east: F64, north: F64 }

// The longitude may be past 180 in either direction.
pub fn Position.new(latitude: F64, longitude: F64) -> Position {
  turns = (longitude / 360.0).round()
  Position { north: to_units(latitude), east: to_units(longitude - 360.0 * turns) }
}

fn to_units(degrees: F64) -> Int {
  (degrees * units_per_degree).round().to_int() else panic("an angle is a finite number")
}

pub fn Position.latitude(self) -> F64 { F64(@north) / units_per_degree }

pub fn Position.longitude(self) -> F64 { F64(@east) / units_per_degree }

// The direction of `other` from the Earth's centre, along the east, north and up of this position.
fn Position.direction_of(self, other: Position) -> (F64, F64, F64) {
  from = @latitude().to_radians()
  to = other.latitude().to_radians()
  across = (other.longitude() - @longitude()).to_radians()
  east = to.cos() * across.sin()
  north = from.cos() * to.sin() - from.sin() * to.cos() * across.cos()
  up = from.sin() * to.sin() + from.cos() * to.cos() * across.cos()
  (east, north, up)
}

pub fn Position.distance_to(self, other: Position) -> F64 {
  (east, north, up) = @direction_of(other)
  radius * east.hypot(north).atan2(up)
}

pub fn Position.bearing_to(self, other: Position) -> F64 {
  (east, north, _) = @direction_of(other)
  east.atan2(north).to_degrees()
}

pub fn Position.offset_to(self, other: Position) -> Offset {
  distance = @distance_to(other)
  bearing = @bearing_to(other).to_radians()
  Offset { east: distance * bearing.sin(), north: distance * bearing.cos() }
}

pub fn Position.moved(self, bearing: F64, distance: F64) -> Position {
  from = @latitude().to_radians()
  arc = distance / radius
  east = arc.sin() * bearing.to_radians().sin()
  north = arc.sin() * bearing.to_radians().cos()
  polar = from.sin() * arc.cos() + from.cos() * north
  outward = from.cos() * arc.cos() - from.sin() * north
  latitude = polar.atan2(outward.hypot(east)).to_degrees()
  Position(latitude, @longitude() + east.atan2(outward).to_degrees())
}

// Returns the position that's `share` of the way to `other`.
pub fn Position.toward(self, other: Position, share: F64) -> Position {
  @moved(@bearing_to(other), @distance_to(other) * share)
}

// The distance to the nearest point of the straight line between two positions.
pub fn Position.distance_to_line(self, start: Position, end: Position) -> F64 {
  from = @offset_to(start)
  to = @offset_to(end)
  (east, north) = (to.east - from.east, to.north - from.north)
  length_squared = east * east + north * north
  if length_squared == 0.0 { return from.east.hypot(from.north) }
  share = (-(from.east * east + from.north * north) / length_squared).clamp(0.0, 1.0)
  (from.east + share * east).hypot(from.north + share * north)
}

pub fn centre_of(positions: [Position]) -> Position {
  require positions.size > 0

  var centre = positions[0]
  for at in 1..positions.size { centre = centre.toward(positions[at], 1.0 / F64(at + 1)) }
  centre
}
