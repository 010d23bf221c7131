// The herds that the rangers matched by hand, by giving their sightings the same mark.
import ./herds { Herd, Ranger, common_species, could_be_one_species }
import ./route { km_text }
import ./rows { BadInput }
import ./sightings { Sighting }

// A mark that can't be a herd, and whose sheet the mistake's line is on.
pub data BadMark { ranger: Ranger, mistake: BadInput }

// True if both rangers saw the herd, and it holds each sighting with this mark once, and no other.
pub spec fn is_herd_of(mark: Text, herd: Herd, first: [Sighting], second: [Sighting]) -> Bool {
  herd.first.size > 0 and herd.second.size > 0 and every sighting: Sighting {
    herd.first.count_of(sighting)
        == (if sighting.mark == mark { first.count_of(sighting) } else { 0 })
      and herd.second.count_of(sighting)
        == (if sighting.mark == mark { second.count_of(sighting) } else { 0 })
  }
}

// A herd that has a marked sighting is that mark's herd.
pub spec fn follows_marks(herd: Herd, first: [Sighting], second: [Sighting]) -> Bool {
  (every sighting in herd.first {
    sighting.mark == "" or is_herd_of(sighting.mark, herd, first, second)
  })
    and every sighting in herd.second {
      sighting.mark == "" or is_herd_of(sighting.mark, herd, first, second)
    }
}

// True if the herds hold each marked sighting exactly once, on the right side, and no other.
pub spec fn accounts_for_marked(herds: [Herd], first: [Sighting], second: [Sighting]) -> Bool {
  every sighting: Sighting {
    herds.sum(herd => herd.first.count_of(sighting))
        == (if sighting.mark != "" { first.count_of(sighting) } else { 0 })
      and herds.sum(herd => herd.second.count_of(sighting))
        == (if sighting.mark != "" { second.count_of(sighting) } else { 0 })
  }
}

pub spec fn with_mark(mark: Text, sheet: [Sighting]) -> [Sighting] {
  sheet.filter(sighting => sighting.mark == mark)
}

// True if no two of the readings are more than `max_lag` metres apart.
pub spec fn are_within_lag(sightings: [Sighting], max_lag: Int) -> Bool {
  every one in sightings {
    every other in sightings { one.odometer - other.odometer <= max_lag }
  }
}

// True if the mark is on both sheets, its sightings could all be of one species, and each ranger's
// are within the lag of each other.
spec fn is_sound(mark: Text, first: [Sighting], second: [Sighting], max_lag: Int) -> Bool {
  with_mark(mark, first).size > 0
    and with_mark(mark, second).size > 0
    and could_be_one_species(with_mark(mark, first), with_mark(mark, second))
    and are_within_lag(with_mark(mark, first), max_lag)
    and are_within_lag(with_mark(mark, second), max_lag)
}

pub spec fn has_sound_marks(first: [Sighting], second: [Sighting], max_lag: Int) -> Bool {
  (every sighting in first {
    sighting.mark == "" or is_sound(sighting.mark, first, second, max_lag)
  })
    and every sighting in second {
      sighting.mark == "" or is_sound(sighting.mark, first, second, max_lag)
    }
}

// Refuses a mark that can't be a herd. It takes the sheets as they were typed, since their order
// decides which mistake is named.
pub fn check_marks(first: [Sighting], second: [Sighting], max_lag: Size) {
  claim succeeds == has_sound_marks(first, second, max_lag)

  ours = by_mark(first)
  theirs = by_mark(second)
  for mark, sightings in theirs {
    if not ours.has(mark) { fail on_one_sheet(:second, sightings[0]) }
  }

  for mark, sightings in ours {
    others = theirs.get(mark) else fail on_one_sheet(:first, sightings[0])
    if common_species(sightings, others) is none { fail mixes_species(sightings, others) }
    refuse_reuse(:first, sightings, max_lag)
    refuse_reuse(:second, others, max_lag)
  }
}

// One herd for each mark on a drive's two sheets, which have passed `check_marks` with this lag.
pub fn marked_herds(first: [Sighting], second: [Sighting], max_lag: Size) -> List<Herd> {
  proved require has_sound_marks(first, second, max_lag)

  claim never panics
  claim every herd in result { herd.is_marked() and follows_marks(herd, first, second) }
  claim every herd in result {
    are_within_lag(herd.first, max_lag) and are_within_lag(herd.second, max_lag)
  }

  claim accounts_for_marked(result, first, second)

  ours = by_mark(first)
  theirs = by_mark(second)
  var herds = List<Herd>()
  for mark, sightings in ours {
    invariant every herd in herds { herd.is_marked() and follows_marks(herd, first, second) }
    invariant every herd in herds {
      are_within_lag(herd.first, max_lag) and are_within_lag(herd.second, max_lag)
    }

    invariant every sighting: Sighting {
      is_done = ours.has(sighting.mark) and not _rest.has(sighting.mark)
      herds.sum(herd => herd.first.count_of(sighting))
          == (if is_done { first.count_of(sighting) } else { 0 })
        and herds.sum(herd => herd.second.count_of(sighting))
          == (if is_done { second.count_of(sighting) } else { 0 })
    }

    herds.push(Herd.of(sightings, theirs[mark]) else panic("it's proved that the species agree"))
  }

  herds
}

pub proof fn order_keeps_marks_sound(first: [Sighting], second: [Sighting], max_lag: Int) {
  require has_sound_marks(first, second, max_lag)

  claim has_sound_marks(first.sorted(), second.sorted(), max_lag)
  claim has_sound_marks(second.sorted(), first.sorted(), max_lag)

  prove every mark: Text {
    if is_sound(mark, first, second, max_lag) {
      is_sound(mark, first.sorted(), second.sorted(), max_lag)
        and is_sound(mark, second.sorted(), first.sorted(), max_lag)
    }
  } by {
    sorting_keeps_a_mark(mark, first)
    sorting_keeps_a_mark(mark, second)
  }
}

proof fn sorting_keeps_a_mark(mark: Text, sheet: [Sighting]) {
  claim is_permutation(with_mark(mark, sheet.sorted()), with_mark(mark, sheet))
}

pub fn unmarked(sheet: [Sighting]) -> List<Sighting> {
  claim result == with_mark("", sheet)

  sheet.filter(sighting => not sighting.is_marked())
}

fn by_mark(sheet: [Sighting]) -> Map<Text, List<Sighting>> {
  claim every sighting in sheet { sighting.mark == "" or result.has(sighting.mark) }
  claim every mark, group in result {
    mark != "" and group.size > 0 and group == with_mark(mark, sheet)
  }

  groups = sheet.filter(sighting => sighting.is_marked()).group_by(sighting => sighting.mark)
  prove every mark, group in groups { group == with_mark(mark, sheet) } by {
    dropping_the_unmarked_keeps_a_mark(mark, sheet)
  }

  groups
}

proof fn dropping_the_unmarked_keeps_a_mark(mark: Text, sheet: [Sighting]) {
  claim mark == ""
    or with_mark(mark, sheet.filter(sighting => sighting.is_marked())) == with_mark(mark, sheet)

  if sheet.size > 0 {
    dropping_the_unmarked_keeps_a_mark(mark, sheet[..sheet.size - 1])
  }
}

// A ranger's rows with one mark are added up as parts, so those far apart can't be one herd.
fn refuse_reuse(ranger: Ranger, sightings: [Sighting], max_lag: Size) {
  claim succeeds == are_within_lag(sightings, max_lag)

  readings = sightings.map(sighting => sighting.odometer)
  (some(from), some(to)) = (readings.min(), readings.max()) else return
  if to - from > max_lag {
    places = "km {km_text(from)} and km {km_text(to)}"
    limit = "--max-lag ({max_lag.with_commas()} m)"
    fail bad_mark(ranger, sightings[0], "is at {places}, further apart than {limit}")
  }
}

fn on_one_sheet(ranger: Ranger, sighting: Sighting) -> BadMark {
  bad_mark(ranger, sighting, "isn't on the other ranger's sheet")
}

fn mixes_species(first: [Sighting], second: [Sighting]) -> BadMark {
  names = Set.of((first + second).map(sighting => sighting.species.text())).keys()
  bad_mark(:first, first[0], "is on species that can't be one herd: {names.join(", ")}")
}

fn bad_mark(ranger: Ranger, sighting: Sighting, problem: Str) -> BadMark {
  message = "same_herd \"{sighting.mark}\" {problem}"
  BadMark { ranger, mistake: BadInput { line: sighting.line, message } }
}
