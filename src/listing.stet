// The combined herds as CSV, so that a ranger can trace each one back to the sheets.
import csv
import ./count { Count }
import ./herds { Herd, animals_in }
import ./route { km_text }
import ./sightings { Sighting }

const columns: List<Text> = [
  "herd", "odometer_km", "species", "animals", "latitude", "longitude", "from_road_m",
  "first_count", "second_count", "first_lines", "second_lines",
]

// Each drive's own list in turn. In a survey, the drive's number is in front.
pub fn herds_csv(count: Count) -> Text {
  is_survey = count is :survey(_)
  var writer = csv.Writer.for_people(',', line_ending: :lf)
  writer.write_row(if is_survey { ["drive"] + columns } else { columns })
  for drive, pairing in count.pairings() {
    for at, herd in pairing.herds {
      var row = cells(at + 1, herd)
      if is_survey { row.insert(0, "{drive + 1}") }
      writer.write_row(row)
    }
  }

  writer.take_text()
}

fn cells(number: Int, herd: Herd) -> List<Text> {
  position = herd.position()
  [
    "{number}",
    km_text(herd.odometer()),
    herd.species.text(),
    "{herd.animals()}",
    position.latitude().to_fixed(5),
    position.longitude().to_fixed(5),
    "{herd.off_road()}",
    "{animals_in(herd.first)}",
    "{animals_in(herd.second)}",
    lines_text(herd.first),
    lines_text(herd.second),
  ]
}

fn lines_text(sightings: [Sighting]) -> Text {
  sightings.map(sighting => sighting.line).sorted().map(line => "{line}").join(" and ")
}
