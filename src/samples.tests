// Routes and sheets that several modules' tests share.
import ./route { Route }
import ./sightings { Sighting, read_sightings }

// North for 10 km, and then east for another 10.
pub const route_text =
  "odometer_km,latitude,longitude\n0,0,0\n10,0.089932,0\n20,0.089932,0.089932\n"

const route_header = "odometer_km,latitude,longitude\n"
pub const sheet_header = "odometer_km,species,size,distance_m,bearing\n"
pub const marked_header = "odometer_km,species,size,distance_m,bearing,same_herd\n"

// A route's file, from rows such as "5,-23.955,31.5".
pub fn route_csv(rows: [Str]) -> Text { route_header + rows.join("\n") }

// A sheet's file, from rows such as "1.5,kudu,4,200,90".
pub fn sheet_csv(rows: [Str]) -> Text { sheet_header + rows.join("\n") }

// The same with marks, from rows such as "1.5,kudu,4,200,90,A".
pub fn marked_csv(rows: [Str]) -> Text { marked_header + rows.join("\n") }

pub fn sheet(rows: [Str]) -> List<Sighting> {
  read_sightings(sheet_csv(rows), Route.read(route_text), :north)
}

pub fn marked_sheet(rows: [Str]) -> List<Sighting> {
  read_sightings(marked_csv(rows), Route.read(route_text), :north)
}

// Few values, so that generated sightings often compete and tie.
pub table Kind | text: Str {
  kudu         | "kudu"
  nyala        | "nyala"
  either       | "kudu/nyala"
  unknown      | "unknown"
}

pub type Level = Int where 0 <= it <= 3
pub data Note { kind: Kind, place: Level, size: Level, distance: Level }
pub type Notes = List<Note> where it.size <= 12

pub fn sheet_of(notes: [Note]) -> List<Sighting> {
  rows =
    notes.map(note => "1.{note.place},{note.kind.text},{2 + 2 * note.size},{60 * note.distance},90")
  sheet(rows.map(row => row[..]))
}
