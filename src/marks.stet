// The herds that the rangers matched by hand, by giving their sightings the same mark.
import ./herds { Herd, Ranger }
import ./rows { BadInput }
import ./sightings { Sighting }

// A mark that can't be a herd, and whose sheet the mistake's line is on.
pub data BadMark { ranger: Ranger, mistake: BadInput }

// One herd for each mark on a drive's two sheets.
pub fn marked_herds(first: [Sighting], second: [Sighting]) -> List<Herd> {
  ours = by_mark(first)
  theirs = by_mark(second)
  for mark, sightings in theirs {
    if not ours.has(mark) { fail on_one_sheet(:second, sightings[0]) }
  }

  var herds = List<Herd>()
  for mark, sightings in ours {
    others = theirs.get(mark) else fail on_one_sheet(:first, sightings[0])
    herds.push(Herd.of(sightings, others) else fail mixes_species(sightings, others))
  }

  herds
}

pub fn unmarked(sheet: [Sighting]) -> List<Sighting> {
  sheet.filter(sighting => not sighting.is_marked())
}

fn by_mark(sheet: [Sighting]) -> Map<Text, List<Sighting>> {
  sheet.filter(sighting => sighting.is_marked()).group_by(sighting => sighting.mark)
}

fn on_one_sheet(ranger: Ranger, sighting: Sighting) -> BadMark {
  bad_mark(ranger, sighting, "isn't on the other ranger's sheet")
}

fn mixes_species(first: [Sighting], second: [Sighting]) -> BadMark {
  names = Set.of((first + second).map(sighting => sighting.species.text())).keys()
  bad_mark(:first, first[0], "is on species that can't be one herd: {names.join(", ")}")
}

fn bad_mark(ranger: Ranger, sighting: Sighting, problem: Str) -> BadMark {
  message = "same_herd \"{sighting.mark}\" {problem}"
  BadMark { ranger, mistake: BadInput { line: sighting.line, message } }
}
