// The count as text for a terminal.
import unicode
import ./count { Count }
import ./density { Strip, strips_by_species, uncertain_animals }
import ./detection { Band, Edges, Rate, overlap_in }
import ./doubt { Doubt, doubt_about }
import ./estimate { Estimate, MinOverlap, Missed }
import ./herds { Herd, animals_in }
import ./matches { Tolerances }
import ./names { Names }
import ./route { km_text }
import ./seen { Seen }
import ./sightings { BearingOrigin, Sighting }
import ./survey { Survey }

// The options that shape a report.
pub data Settings {
  origin: BearingOrigin,
  tolerances: Tolerances,
  edges: Edges,
  min_overlap: MinOverlap,
}

pub fn report_text(count: Count, names: Names, settings: Settings) -> Text {
  herds = count.herds()
  bands = settings.edges.bands()
  estimate = Estimate(herds, bands, settings.min_overlap)
  var sections: List<Text> = [
    "Game count {extent_text(count)}, {bearings_text(settings.origin)}\n",
    seen_section(herds, crowds(count), names),
    detection_section(herds, bands, names),
    estimate_section(estimate),
  ]
  if count is :survey(survey) {
    sections.push(density_section(survey, settings.edges, settings.min_overlap))
  }

  sections.join("\n") + warning(doubt_about(estimate, count.pairings(), settings.tolerances))
}

fn extent_text(count: Count) -> Text {
  match count {
    :drive(route, _) => "from km {km_text(route.start())} to {km_text(route.end())}"
    :survey(survey) => {
      drives = survey.pairings.size.with_noun("drive", "drives")
      "of {drives}, {km_text(survey.metres)} km in all"
    }
  }
}

table bearings_text(origin: BearingOrigin) -> Str {
  :north   => "with bearings from true north"
  :vehicle => "with bearings from the vehicle's heading"
}

// Where each crowd begins.
fn crowds(count: Count) -> List<Text> {
  var places = List<Text>()
  for at, pairing in count.pairings() {
    drive = if count is :survey(_) { " in drive {at + 1}" } else { "" }
    for odometer in pairing.crowded { places.push("km {km_text(odometer)}{drive}") }
  }

  places
}

fn seen_section(herds: [Herd], crowded: [Text], names: Names) -> Text {
  total = seen.total_of(herds)
  var rows: List<List<Text>> = [["species", "herds", "by both", "animals"]]
  for (species, subtotal) in seen.by_species(herds) {
    rows.push(seen_row(species.text(), subtotal))
  }

  rows.push(seen_row("total seen", total))

  var text = "SEEN\n{table_text(rows)}\n"
  text += ranger_line(names.first, herds.flat_map(herd => herd.first))
  text += ranger_line(names.second, herds.flat_map(herd => herd.second))
  if total.splits > 0 {
    text += "One of them split {total.splits.with_noun("herd", "herds")} in two.\n"
  }

  if total.by_hand > 0 {
    text += "They matched {total.by_hand.with_noun("herd", "herds")} by hand.\n"
  }

  for place in crowded {
    text += "Check the herds from {place}: they're too crowded to try every pairing.\n"
  }

  text
}

fn seen_row(label: Str, total: Seen) -> List<Text> {
  [label, "{total.herds}", "{total.by_both}", "{total.animals}"]
}

fn ranger_line(name: Str, sightings: [Sighting]) -> Text {
  animals = animals_in(sightings).with_noun("animal", "animals")
  "{name} noted {animals} in {sightings.size.with_noun("sighting", "sightings")}.\n"
}

fn detection_section(herds: [Herd], bands: [Band], names: Names) -> Text {
  Names { first, second } = names
  var rows: List<List<Text>> = [
    ["from road", "both", "only {first}", "only {second}", "{first}'s rate", "{second}'s rate"],
  ]
  for band in bands {
    overlap = overlap_in(band, herds)
    rows.push([
      band.text(),
      "{overlap.both}",
      "{overlap.only_first}",
      "{overlap.only_second}",
      overlap.first_rate().text(),
      overlap.second_rate().text(),
    ])
  }

  "DETECTION (a ranger's rate is their share of the herds that the other saw)\n{table_text(rows)}"
}

fn estimate_section(estimate: Estimate) -> Text {
  title = "ESTIMATED (missed by both rangers, and not included in the seen totals)"
  needed = "{estimate.min_overlap.with_noun("herd", "herds")} seen by both"
  total =
    estimate.total else return "{title}\nNo estimate: too little overlap. No band has {needed}.\n"

  var rows: List<List<Text>> = [["from road", "herds", "std. error", "animals"]]
  var thin = List<Text>()
  for row in estimate.by_band {
    if row.missed is some(missed) {
      rows.push(missed_row(row.band.text(), missed))
    } else {
      thin.push(row.band.text())
    }
  }

  rows.push(missed_row(if thin.is_empty() { "total missed" } else { "these bands" }, total))
  var text = "{title}\n{table_text(rows)}"
  if not thin.is_empty() {
    text += "No estimate for {thin.join(", ")}: too little overlap. A band needs {needed}.\n"
  }

  text
}

fn density_section(survey: Survey, edges: Edges, min_overlap: MinOverlap) -> Text {
  var rows: List<List<Text>> = [["species", "strip", "seen", "missed", "seen/km2", "missed/km2"]]
  var thin = List<Text>()
  for (species, found) in strips_by_species(survey.herds, edges, min_overlap) {
    if found is some(strip) {
      rows.push(density_row(species.text(), strip, survey.metres))
    } else {
      thin.push(species.text())
    }
  }

  var text = "DENSITY (animals in each species' strip, on both sides of the road)\n"
  if rows.size > 1 { text += table_text(rows) }
  if not thin.is_empty() {
    text += "No density for {thin.join(", ")}: too little overlap.\n"
  }

  left_out = uncertain_animals(survey.herds)
  if left_out > 0 {
    text += "Left out: {left_out.with_noun("animal", "animals")} of uncertain species.\n"
  }

  text
}

fn density_row(label: Str, strip: Strip, driven: Int) -> List<Text> {
  [
    label,
    "{strip.metres} m",
    "{strip.seen}",
    "{strip.missed}",
    hundredths_text(strip.hundredths_per_km2(strip.seen, driven)),
    hundredths_text(strip.hundredths_per_km2(strip.missed, driven)),
  ]
}

// A density can be too large for a Decimal.
fn hundredths_text(hundredths: i128) -> Text {
  "{hundredths / 100}.{Int(hundredths % 100).zero_pad(2)}"
}

// The report's last line, if there's a doubt.
fn warning(doubt: Doubt?) -> Text {
  counts = doubt else return ""
  share = Rate { seen: counts.doubtful, out_of: counts.by_both }.text()
  "The estimate may be low: {share} of the herds seen by both could be paired another way.\n"
}

fn missed_row(label: Str, missed: Missed) -> List<Text> {
  [label, "{missed.herds}", missed.standard_error().to_fixed(1), "{missed.animals}"]
}

// The first column holds labels, and the rest hold numbers.
fn table_text(rows: [List<Text>]) -> Text {
  alignments: List<unicode.Align> =
    List.filled_by(rows[0].size, at => if at == 0 { :left } else { :right })
  unicode.format_table(rows, alignments)
}
