// A ranger's sheet of sightings, placed on the map.
import unicode
import ./earth { Position }
import ./route { Odometer, Route, km_text, read_odometer }
import ./rows { Row, is_letter_or_digit, read_rows }
import ./species { Species }

const max_size = 1_000_000_000   // Beyond any herd, and it keeps the totals from overflowing.
const max_distance = 20_000_000  // Halfway around the Earth.

pub type HerdSize = Int where 1 <= it <= max_size
pub type Metres = Int where 0 <= it <= max_distance

// What a bearing of 0 points at.
pub type BearingOrigin = north | vehicle

// Sightings are ordered by these fields in turn, so along the route.
pub data Sighting {
  odometer: Odometer,
  species: Species,
  size: HerdSize,
  distance: Metres,  // From the vehicle, as the ranger noted it.
  position: Position,
  off_road: Metres,  // From the nearest point of the road.
  mark: Text,        // Shared by sightings that the rangers know were one herd, or else empty.
  line: Int,
}

pub Sighting is Ordered

pub fn Sighting.is_marked(self) -> Bool { @mark != "" }

pub fn read_sightings(text: Str, route: Route, origin: BearingOrigin) -> List<Sighting> {
  read_rows(text, ["odometer_km", "species", "size", "distance_m", "bearing"], optional: [
    "same_herd",
  ]).map(row => read_sighting(row, route, origin))
}

fn read_sighting(row: Row, route: Route, origin: BearingOrigin) -> Sighting {
  odometer = read_odometer(row)
  if not route.covers(odometer) {
    extent = "from {km_text(route.start())} to {km_text(route.end())}"
    fail row.bad_cell("odometer_km", "on the route, {extent}")
  }

  species = Species.read(row.text("species")) catch e { fail row.bad_cell("species", e.expected) }
  size = read_size(row.text("size"))
    else fail row.bad_cell("size", "a whole number from 1 to {max_size.with_commas()}")
  distance = to_metres(row.number("distance_m", 0, max_distance))
  zero_bearing = match origin {
    :north => 0.0
    :vehicle => route.heading_at(odometer)
  }

  bearing = zero_bearing + row.number("bearing", -180, 360)
  position = route.position_at(odometer).moved(bearing, F64(distance))

  // Twice the distance reaches past a bend, to where the road passes the herd.
  off_road = to_metres(route.distance_from_road(position, odometer, 2 * distance))
  mark = read_mark(row)
  Sighting { odometer, species, size, distance, position, off_road, mark, line: row.line }
}

// A ditto mark or a dash would join the rows that have it, whichever herds they're of.
fn read_mark(row: Row) -> Text {
  // Marks are compared exactly, so a no-break space would make another mark that looks the same.
  cell = row.optional_text("same_herd")
  mark = unicode.trim(cell)
  if mark != "" and not mark.chars.any(is_letter_or_digit) {
    fail row.bad_cell("same_herd", "blank, or a mark with a letter or digit")
  }

  mark
}

fn read_size(text: Str) -> HerdSize? { HerdSize.of(try text.to_int()) }

fn to_metres(distance: F64) -> Metres {
  distance.round().to_int(0, max_distance) else panic("it's no further than the noted distance")
}
