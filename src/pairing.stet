// Combines the two rangers' sheets into one list of herds.
import ./herds { Herd, accounts_for, gather, keeps_animals }
import ./matches { Tolerances, find_matches, is_in_route_order }
import ./search
import ./sightings { Sighting }

pub data Pairing {
  herds: List<Herd>,   // In order along the route.
  crowded: List<Int>,  // Odometer readings from which there were too many pairings to try them all.
}

// Ties are broken by the order of the sheets, so that order comes from what they hold. Which ranger
// was named first then can't matter.
pub fn combine(first: [Sighting], second: [Sighting], tolerances: Tolerances) -> Pairing {
  claim accounts_for(result.herds, first, second), keeps_animals(result.herds, first, second)
  claim if sheet_key(first.sorted()) <= sheet_key(second.sorted()) {
    result.herds == combine_in_order(first.sorted(), second.sorted(), tolerances).herds
  } else {
    result.herds == mirrored(combine_in_order(second.sorted(), first.sorted(), tolerances).herds)
  }

  one = first.sorted()
  other = second.sorted()
  proof sorting_follows_the_route(first)
  proof sorting_follows_the_route(second)
  if sheet_key(one) <= sheet_key(other) { return combine_in_order(one, other, tolerances) }
  swapped = combine_in_order(other, one, tolerances)
  Pairing { herds: mirrored(swapped.herds), crowded: swapped.crowded }
}

// Combines the sheets both ways round, for the proofs of what swapping the rangers leaves
// unchanged.
pub fn combine_both_ways(
  first: [Sighting],
  second: [Sighting],
  tolerances: Tolerances,
) -> (List<Herd>, List<Herd>) {
  claim result.0 == result.1 or result.0 == mirrored(result.1) or result.1 == mirrored(result.0)

  forward = combine(first, second, tolerances).herds
  backward = combine(second, first, tolerances).herds

  // One of the sheets comes first in both calls, unless they're the same.
  spec one = first.sorted()
  spec other = second.sorted()
  prove sheet_key(one) <= sheet_key(other) or sheet_key(other) <= sheet_key(one)
  prove if sheet_key(one) <= sheet_key(other) and sheet_key(other) <= sheet_key(one) {
    one == other
  }

  (forward, backward)
}

proof fn sorting_follows_the_route(sheet: [Sighting]) {
  claim is_in_route_order(sheet.sorted())

  spec sorted = sheet.sorted()
  prove every later in 0..sorted.size {
    every earlier in 0..later { sorted[earlier].odometer <= sorted[later].odometer }
  } by {
    prove not (sorted[later] < sorted[earlier])
  }
}

pub fn mirrored(herds: [Herd]) -> List<Herd> { herds.map(herd => herd.mirrored()) }

// Line numbers are compared last, so that the order of a sheet's rows can't matter either.
fn sheet_key(sheet: [Sighting]) -> (List<Sighting>, List<Sighting>) {
  (sheet.map(sighting => Sighting { ..sighting, line: 0 }), copy sheet)
}

fn combine_in_order(first: [Sighting], second: [Sighting], tolerances: Tolerances) -> Pairing {
  proved require is_in_route_order(first), is_in_route_order(second)

  claim accounts_for(result.herds, first, second), keeps_animals(result.herds, first, second)

  odometers = first.map(sighting => sighting.odometer) + second.map(sighting => sighting.odometer)
  order = List.filled_by(odometers.size, at => at).sorted_by(at => odometers[at])
  choice = search.choose(find_matches(first, second, tolerances), order)
  Pairing {
    herds: gather(first, second, choice.labels).sorted_by(herd => herd.odometer()),
    crowded: choice.crowded.map(at => odometers[at]),
  }
}
