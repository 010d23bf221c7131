// A plain version of all that the command prints and saves, written from README.md and NOTES.md.
// It's told which lines of the sheets were put together, and where the search met a crowd. It
// shares no code with the command.
import random

// A herd due east of a road that runs north, so its distance is also its distance from the road.
pub data Entry {
  hectometre: Int,
  species: Text,
  size: Int,
  distance: Int,
  line: Int,
  mark: Text = "",
}

pub data Group { ann: List<Entry>, ben: List<Entry> }

// With these options, no two entries are within 10 cm of the limit for a pair, so the model's flat
// map and the command's globe agree. With a tolerance of 100, some are exactly on it.
pub table Reach | tolerance: Int | max_lag: Int {
  usual         | 101            | 1000
  tight         | 51             | 100
  abreast       | 201            | 0
}

const labels: List<Text> = ["kudu", "kudu", "nyala", "kudu/nyala", "unknown"]

// Both rangers' entries, which often agree, and often lie on the edge of a band.
pub fn random_sheets(seed: u64) -> (List<Entry>, List<Entry>) {
  var rng = random.new(seed), sheets = [List<Entry>(), List<Entry>()]
  for _ in 0..rng.below(40) {
    (hectometre, size, distance) = (rng.below(80), 1 + rng.below(20), 50 * rng.below(9))
    for edit sheet in sheets {
      parts = [0, 0, 1, 1, 1, 1, 2][rng.below(7)]
      for _ in 0..parts {
        sheet.push(Entry {
          hectometre: hectometre + rng.below(2),
          species: labels[rng.below(labels.size)],
          size: size / parts + 1 + rng.below(3),
          distance: distance + 25 * rng.below(2),
          line: sheet.size + 2,
        })
      }
    }
  }

  (sheets[0], sheets[1])
}

// The same sheets, with up to five marks on entries of any size. One ranger's entries with a mark
// are at most `spread` metres apart, and the other's may be anywhere.
pub fn marked_sheets(seed: u64, spread: Int) -> (List<Entry>, List<Entry>) {
  (ann, ben) = random_sheets(seed)
  var rng = random.new(~seed), sheets = [ann, ben]
  for mark in ["A", "a", "1", "01", "by the dam"] {
    ruled_out = ["kudu", "nyala"][rng.below(2)]
    free =
      sheets.map(sheet => sheet.filter(entry => entry.mark == "" and entry.species != ruled_out))
    if free.any(entries => entries.is_empty()) or rng.below(3) == 0 { continue }
    for side, entries in free {
      middle = entries[rng.below(entries.size)].hectometre
      from = 100 * middle - spread / 200 * 100
      near = entries.filter(entry => from <= 100 * entry.hectometre <= from + spread)
      for _ in 0..=rng.below(3) {
        sheets[side][near[rng.below(near.size)].line - 2].mark = mark
      }
    }
  }

  (sheets[0], sheets[1])
}

pub fn Entry.row(self) -> Text {
  "{km(@hectometre)},{@species},{@size},{@distance},90,{@mark}\n"
}

// True if each marked entry's group is just the entries that have its mark.
pub fn follows_marks(groups: [Group], ann: [Entry], ben: [Entry]) -> Bool {
  groups.all(group => group.entries().all(entry => {
    expected = (ann + ben).filter(other => other.mark == entry.mark)
    entry.mark == "" or group.entries() == expected
  }))
}

// The lines of each mark that's on two rows of this sheet whose readings are too far apart.
pub fn lines_of_reused_marks(sheet: [Entry], max_lag: Int) -> List<Int> {
  sheet
    .filter(entry => {
      own = sheet.filter(other => other.mark == entry.mark)
      entry.mark != ""
        and own.any(one => own.any(other => 100 * (one.hectometre - other.hectometre) > max_lag))
    })
    .map(entry => entry.line)
}

fn km(hectometre: Int) -> Text { "{hectometre / 10}.{hectometre % 10}".trim_suffix(".0") }

fn total(entries: [Entry]) -> Int { entries.sum(entry => entry.size) }

fn Group.entries(self) -> List<Entry> { @ann + @ben }

fn Group.animals(self) -> Int { max(total(@ann), total(@ben)) }

fn Group.is_shared(self) -> Bool { @ann.size > 0 and @ben.size > 0 }

fn Group.is_by_hand(self) -> Bool { @entries()[0].mark != "" }

fn Group.from_road(self) -> Int { @entries().sum(entry => entry.distance) / @entries().size }

fn Group.km(self) -> Text { km(@entries().map(entry => entry.hectometre).sorted()[0]) }

// The surest of the labels.
fn Group.species(self) -> Text {
  labels.first_where(label => @entries().any(entry => entry.species == label))
    else panic("a group has an entry")
}

// Its row in the list of herds, from odometer_km to second_count, but without its position.
pub fn Group.cells(self) -> List<Text> {
  [@km(), @species(), "{@animals()}", "{@from_road()}", "{total(@ann)}", "{total(@ben)}"]
}

pub fn Group.map_title(self, number: Int) -> Text {
  "<title>Herd {number} at km {@km()}: {@animals()} {@species()}</title>"
}

// The report's lines from SEEN on, with no blank ones and with single spaces.
pub fn report_lines(groups: [Group], crowds: [Text], min_overlap: Int, reach: Reach) -> List<Text> {
  count_lines(groups, crowds, min_overlap) + doubt_lines([copy groups], min_overlap, reach)
}

// The same for a survey whose drives add up to this many hectometres.
pub fn survey_lines(
  drives: [List<Group>],
  driven: Int,
  crowds: [Text],
  min_overlap: Int,
  reach: Reach,
) -> List<Text> {
  groups = drives.flat_map(drive => drive)
  count_lines(groups, crowds, min_overlap)
    + density_lines(groups, driven, min_overlap)
    + doubt_lines(drives, min_overlap, reach)
}

fn count_lines(groups: [Group], crowds: [Text], min_overlap: Int) -> List<Text> {
  bands = bands_of(groups)
  warnings =
    crowds.map(at => "Check the herds from km {at}: they're too crowded to try every pairing.")
  seen_lines(groups) + warnings + detection_lines(bands) + estimate_lines(bands, min_overlap)
}

fn bands_of(groups: [Group]) -> List<Band> {
  [(0, 100), (100, 200), (200, 400), (400, 1000)].map(((from, to)) => Band {
    name: if from == 400 { "400+ m" } else { "{from}-{to} m" },
    groups: groups.filter(group => from <= group.from_road() < to),
  })
}

fn seen_lines(groups: [Group]) -> List<Text> {
  var lines: List<Text> = ["SEEN", "species herds by both animals"]
  for species in ["kudu", "kudu/nyala", "nyala", "unknown"] {
    own = groups.filter(group => group.species() == species)
    if own.size > 0 { lines.push(seen_line(species, own)) }
  }

  lines.push(seen_line("total seen", groups))
  lines.push(noted_line("ann", groups.flat_map(group => group.ann)))
  lines.push(noted_line("ben", groups.flat_map(group => group.ben)))
  splits = groups.count(group => group.entries().size == 3 and not group.is_by_hand())
  if splits > 0 {
    lines.push("One of them split {splits.with_noun("herd", "herds")} in two.")
  }

  by_hand = groups.count(group => group.is_by_hand())
  if by_hand > 0 {
    lines.push("They matched {by_hand.with_noun("herd", "herds")} by hand.")
  }

  lines
}

fn seen_line(label: Str, groups: [Group]) -> Text {
  by_both = groups.count(group => group.is_shared())
  "{label} {groups.size} {by_both} {groups.sum(group => group.animals())}"
}

fn noted_line(name: Str, entries: [Entry]) -> Text {
  animals = total(entries).with_noun("animal", "animals")
  "{name} noted {animals} in {entries.size.with_noun("sighting", "sightings")}."
}

// The groups in one band of distance from the road.
data Band { name: Text, groups: List<Group> }

// The herds that both saw, that ann saw, and that ben saw.
fn Band.counts(self) -> (Int, Int, Int) {
  both = @groups.count(group => group.is_shared())
  (both, @groups.count(group => group.ann.size > 0), @groups.count(group => group.ben.size > 0))
}

fn detection_lines(bands: [Band]) -> List<Text> {
  var lines: List<Text> = [
    "DETECTION (a ranger's rate is their share of the herds that the other saw)",
    "from road both only ann only ben ann's rate ben's rate",
  ]
  for band in bands {
    (both, ann, ben) = band.counts()
    lines.push("{band.name} {both} {ann - both} {ben - both} {rate(both, ben)} {rate(both, ann)}")
  }

  lines
}

fn rate(seen: Int, out_of: Int) -> Text {
  if out_of == 0 { "-" } else { "{nearest(100 * seen, out_of)}% ({seen}/{out_of})" }
}

fn nearest(dividend: Int, divisor: Int) -> Int {
  dividend / divisor + (if 2 * (dividend % divisor) >= divisor { 1 } else { 0 })
}

// Tenths of a herd, their variance in hundredths, and animals.
data Unseen { tenths: Int, variance: Int, animals: Int }

fn Band.unseen(self) -> Unseen {
  (m, n1, n2) = @counts()
  lone = @groups.filter(group => not group.is_shared())
  product = (n1 - m) * (n2 - m)
  Unseen {
    tenths: nearest(10 * (n1 + 1) * (n2 + 1), m + 1) - 10 * (1 + @groups.size),
    variance: nearest(100 * (n1 + 1) * (n2 + 1) * product, (m + 1) * (m + 1) * (m + 2)),
    animals: nearest(product * lone.sum(group => group.animals()), (m + 1) * max(lone.size, 1)),
  }
}

fn estimate_lines(bands: [Band], min_overlap: Int) -> List<Text> {
  var lines: List<Text> = [
    "ESTIMATED (missed by both rangers, and not included in the seen totals)",
  ]
  needed = "{min_overlap.with_noun("herd", "herds")} seen by both"
  enough = bands.filter(band => band.counts().0 >= min_overlap)
  thin = bands.filter(band => band.counts().0 < min_overlap).map(band => band.name)
  if enough.is_empty() {
    lines.push("No estimate: too little overlap. No band has {needed}.")
    return lines
  }

  lines.push("from road herds std. error animals")
  for band in enough { lines.push(unseen_line(band.name, [band])) }
  lines.push(unseen_line(if thin.is_empty() { "total missed" } else { "these bands" }, enough))
  if thin.size > 0 {
    lines.push("No estimate for {thin.join(", ")}: too little overlap. A band needs {needed}.")
  }

  lines
}

fn unseen_line(label: Str, bands: [Band]) -> Text {
  tenths = bands.sum(band => band.unseen().tenths)
  error = F64(bands.sum(band => band.unseen().variance)).sqrt() / 10.0
  animals = bands.sum(band => band.unseen().animals)
  "{label} {tenths / 10}.{tenths % 10} {error.to_fixed(1)} {animals}"
}

fn could_pair(ann: Entry, ben: Entry, reach: Reach) -> Bool {
  road = 100 * (ann.hectometre - ben.hectometre).abs()
  gap = F64(road).hypot(F64(ann.distance - ben.distance))
  road <= reach.max_lag
    and gap <= F64(reach.tolerance) + F64(ann.distance + ben.distance) / 8.0 + F64(road) / 10.0
    and [ann.species, ben.species].sorted() != ["kudu", "nyala"]
    and max(ann.size, ben.size) <= 3 * min(ann.size, ben.size)
}

// Tries each of ann's entries with each of ben's.
fn count_doubtful(groups: [Group], reach: Reach) -> Int {
  var doubtful = Set<Int>()
  for one, anns in groups {
    for other, bens in groups {
      if anns.is_by_hand() or bens.is_by_hand() { continue }
      if one != other and anns.ann.any(ann => bens.ben.any(ben => could_pair(ann, ben, reach))) {
        doubtful.extend([one, other].filter(at => groups[at].is_shared()))
      }
    }
  }

  doubtful.size
}

fn doubt_lines(drives: [List<Group>], min_overlap: Int, reach: Reach) -> List<Text> {
  groups = drives.flat_map(drive => drive)
  if bands_of(groups).all(band => band.counts().0 < min_overlap) { return [] }

  doubtful = drives.sum(drive => count_doubtful(drive, reach))
  shared = groups.count(group => group.is_shared())
  if F64(doubtful) / F64(shared) <= 0.25 { return [] }
  share = rate(doubtful, shared)
  ["The estimate may be low: {share} of the herds seen by both could be paired another way."]
}

fn density_lines(groups: [Group], driven: Int, min_overlap: Int) -> List<Text> {
  var rows = List<Text>(), thin = List<Text>()
  for species in ["kudu", "nyala"] {
    own = groups.filter(group => group.species() == species)
    bands = bands_of(own)
    var strip = 0, seen = 0, missed = 0
    for at, far_edge in [100, 200, 400] {
      if bands[at].counts().0 < min_overlap { break }
      strip = far_edge
      seen += bands[at].groups.sum(group => group.animals())
      missed += bands[at].unseen().animals
    }

    if strip > 0 {
      hectares = 2 * strip / 100 * driven
      densities = "{per_km2(seen, hectares)} {per_km2(missed, hectares)}"
      rows.push("{species} {strip} m {seen} {missed} {densities}")
    } else if own.size > 0 {
      thin.push(species)
    }
  }

  var lines: List<Text> = ["DENSITY (animals in each species' strip, on both sides of the road)"]
  if rows.size > 0 {
    lines += ["species strip seen missed seen/km2 missed/km2"] + rows
  }

  if thin.size > 0 {
    lines.push("No density for {thin.join(", ")}: too little overlap.")
  }

  uncertain = groups.filter(group => group.species() is "kudu/nyala" | "unknown")
  if uncertain.size > 0 {
    animals = uncertain.sum(group => group.animals()).with_noun("animal", "animals")
    lines.push("Left out: {animals} of uncertain species.")
  }

  lines
}

fn per_km2(animals: Int, hectares: Int) -> Text {
  hundredths = nearest(10_000 * animals, hectares)
  "{hundredths / 100}.{hundredths / 10 % 10}{hundredths % 10}"
}
