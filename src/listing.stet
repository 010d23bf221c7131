// The combined herds as CSV, so that a ranger can trace each one back to the sheets.
import csv
import ./herds { Herd, animals_in }
import ./pairing { Pairing }
import ./route { km_text }
import ./sightings { Sighting }

const columns: List<Text> = [
  "herd", "odometer_km", "species", "animals", "latitude", "longitude", "from_road_m",
  "first_count", "second_count", "first_lines", "second_lines",
]

pub fn herds_csv(herds: [Herd]) -> Text {
  var writer = csv.Writer.for_people(',', line_ending: :lf)
  writer.write_row(columns)
  for at, herd in herds { writer.write_row(cells(at + 1, herd)) }
  writer.take_text()
}

// Each drive's own list in turn, with the drive's number in front.
pub fn survey_csv(drives: [Pairing]) -> Text {
  var writer = csv.Writer.for_people(',', line_ending: :lf)
  writer.write_row(["drive"] + columns)
  for drive, pairing in drives {
    for at, herd in pairing.herds { writer.write_row(["{drive + 1}"] + cells(at + 1, herd)) }
  }

  writer.take_text()
}

fn cells(number: Int, herd: Herd) -> List<Text> {
  position = herd.position()
  [
    "{number}",
    km_text(herd.odometer()),
    herd.species.text(),
    "{herd.animals()}",
    position.latitude().to_fixed(5),
    position.longitude().to_fixed(5),
    "{herd.off_road()}",
    "{animals_in(herd.first)}",
    "{animals_in(herd.second)}",
    lines_text(herd.first),
    lines_text(herd.second),
  ]
}

fn lines_text(sightings: [Sighting]) -> Text {
  sightings.map(sighting => sighting.line).sorted().map(line => "{line}").join(" and ")
}
