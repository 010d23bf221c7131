// Combines the two rangers' sheets into one list of herds.
part proofs/pairing

import ./herds {
  Herd, accounting_keeps_animals, accounts_for, gather, is_mirror_of, joins_labels, keeps_animals,
  label_agrees,
}
import ./marks {
  accounts_for_marked, are_within_lag, follows_marks, has_sound_marks, marked_herds,
  order_keeps_marks_sound, unmarked, with_mark,
}
import ./matches {
  Match, Tolerances, can_pair, could_be_one_herd, find_matches, has_pairs_of, is_in_route_order,
  is_near,
}
import ./search { is_group, is_matched }
import ./sightings { Sighting }

pub data Pairing {
  herds: List<Herd>,   // From `combine`, they're in order along the route.
  crowded: List<Int>,  // Odometer readings from which there were too many pairings to try them all.
}

// Of two sightings that could pair, at least one is in a herd that both rangers saw.
pub spec fn leaves_no_pair_apart(
  herds: [Herd],
  first: [Sighting],
  second: [Sighting],
  tolerances: Tolerances,
) -> Bool {
  every one in first {
    every other in second {
      if can_pair(one, other, tolerances) and can_pair(other, one, tolerances) {
        any herd in herds { is_shared_with_either(herd, one, other) }
      }
    }
  }
}

pub spec fn is_shared_with_either(herd: Herd, one: Sighting, other: Sighting) -> Bool {
  herd.first.size > 0 and herd.second.size > 0 and (herd.first.has(one) or herd.second.has(other))
}

// The opposite harm would be to count two herds that were far apart as one.
pub spec fn joins_only_near(herd: Herd, tolerances: Tolerances) -> Bool {
  every one in herd.first {
    every other in herd.second {
      is_near(one, other, tolerances) or is_near(other, one, tolerances)
    }
  }
}

// A mark may join the two rangers' sightings at any distance, but not one ranger's own.
pub spec fn is_marked_at_one_place(herd: Herd, tolerances: Tolerances) -> Bool {
  are_within_lag(herd.first, tolerances.lag) and are_within_lag(herd.second, tolerances.lag)
}

// Ties are broken by the order of the sheets, so that order comes from what they hold. Which ranger
// was named first then can't matter.
pub fn combine(first: [Sighting], second: [Sighting], tolerances: Tolerances) -> Pairing {
  proved require has_sound_marks(first, second, tolerances.lag)  // `check_marks` makes sure.

  claim accounts_for(result.herds, first, second), keeps_animals(result.herds, first, second)
  claim leaves_no_pair_apart(result.herds, first, second, tolerances)
  claim every herd in result.herds { herd.is_marked() or joins_only_near(herd, tolerances) }
  claim every herd in result.herds {
    if herd.is_marked() { is_marked_at_one_place(herd, tolerances) }
  }

  claim every herd in result.herds { follows_marks(herd, first, second) }
  claim if sheet_key(first.sorted()) <= sheet_key(second.sorted()) {
    result.herds == combine_in_order(first.sorted(), second.sorted(), tolerances).herds
  } else {
    result.herds == mirrored(combine_in_order(second.sorted(), first.sorted(), tolerances).herds)
  }

  one = first.sorted()
  other = second.sorted()
  proof sorting_follows_the_route(first)
  proof sorting_follows_the_route(second)
  proof order_keeps_marks_sound(first, second, tolerances.lag)
  if sheet_key(one) <= sheet_key(other) { return combine_in_order(one, other, tolerances) }
  swapped = combine_in_order(other, one, tolerances)
  proof mirroring_keeps_pairs(swapped.herds, other, one, tolerances)
  Pairing { herds: mirrored(swapped.herds), crowded: swapped.crowded }
}

// Swapping the sheets only swaps who saw what. If the sheets are the same, so are the two calls.
pub proof fn swapping_mirrors_the_herds(
  first: [Sighting],
  second: [Sighting],
  tolerances: Tolerances,
  forward: [Herd],
  backward: [Herd],
) {
  require has_sound_marks(first, second, tolerances.lag)
  require forward == combine(first, second, tolerances).herds
  require backward == combine(second, first, tolerances).herds

  claim if first.sorted() != second.sorted() or first.is_empty() { is_mirror_of(forward, backward) }
  claim if first.sorted() == second.sorted() { forward == backward }

  // One of the sheets comes first in both calls, unless they're the same.
  spec one = first.sorted()
  spec other = second.sorted()
  prove sheet_key(one) <= sheet_key(other) or sheet_key(other) <= sheet_key(one)
  prove if sheet_key(one) <= sheet_key(other) and sheet_key(other) <= sheet_key(one) {
    one == other
  }

  prove if one != other {
    forward == mirrored(backward) or backward == mirrored(forward)
  }

  prove if one != other { is_mirror_of(forward, backward) }

  // Two empty sheets give no herds, since a herd has a sighting, which would be on a sheet.
  if forward.size > 0 {
    spec sighting = (forward[0].first + forward[0].second)[0]
    prove forward[0].first.count_of(sighting) + forward[0].second.count_of(sighting) > 0
  }

  prove if first.is_empty() and second.is_empty() { forward.is_empty() }
}

fn mirrored(herds: [Herd]) -> List<Herd> { herds.map(herd => herd.mirrored()) }

// Line numbers and marked sightings are compared last, so that neither they nor the order of a
// sheet's rows can sway the pairing.
fn sheet_key(sheet: [Sighting]) -> (List<Sighting>, [Sighting]) {
  (unmarked(sheet).map(sighting => Sighting { ..sighting, line: 0 }), sheet)
}

fn combine_in_order(first: [Sighting], second: [Sighting], tolerances: Tolerances) -> Pairing {
  proved require is_in_route_order(first), is_in_route_order(second)
  proved require has_sound_marks(first, second, tolerances.lag)

  claim accounts_for(result.herds, first, second), keeps_animals(result.herds, first, second)
  claim leaves_no_pair_apart(result.herds, first, second, tolerances)
  claim every herd in result.herds { herd.is_marked() or joins_only_near(herd, tolerances) }
  claim every herd in result.herds {
    if herd.is_marked() { is_marked_at_one_place(herd, tolerances) }
  }

  claim every herd in result.herds { follows_marks(herd, first, second) }

  by_hand = marked_herds(first, second, tolerances.lag)
  var combined = pair_up(unmarked(first), unmarked(second), tolerances)
  proof marks_and_guesses_add_up(combined.herds, by_hand, first, second, tolerances)
  combined.herds += by_hand
  combined.herds.sort_by(herd => herd.odometer())
  proof accounting_keeps_animals(combined.herds, first, second)
  combined
}

// The program's own guess, with the herds in no set order.
fn pair_up(first: [Sighting], second: [Sighting], tolerances: Tolerances) -> Pairing {
  proved require is_in_route_order(first), is_in_route_order(second)

  claim accounts_for(result.herds, first, second), keeps_animals(result.herds, first, second)
  claim leaves_no_pair_apart(result.herds, first, second, tolerances)
  claim every herd in result.herds { joins_only_near(herd, tolerances) }

  odometers = first.map(sighting => sighting.odometer) + second.map(sighting => sighting.odometer)
  order = List.filled_by(odometers.size, at => at).sorted_by(at => odometers[at])
  candidates = find_matches(first, second, tolerances)
  choice = search.choose(candidates, order)
  herds = gather(first, second, choice.labels)
  proof pairs_are_joined_and_near(
    herds, choice.labels, candidates.matches, first, second, tolerances,
  )
  Pairing { herds, crowded: choice.crowded.map(at => odometers[at]) }
}
