// Rules about the count as a whole. Each function runs the real code, and is proved to return true.
import ./detection { Band, Edges, Overlap, each_herd_is_in_one_band, overlap_in }
import ./doubt { doubt_about, doubtful_in, is_doubtful }
import ./estimate { Estimate, MinOverlap }
import ./herds { Herd, animals_in }
import ./marks { marked_herds }
import ./matches { Tolerances, can_pair }
import ./pairing { combine, combine_both_ways, mirrored }
import ./seen
import ./sightings { Sighting }
import ./species { Species }

// The seen count is never less than one ranger's alone, nor more than the two wrote down.
pub fn seen_animals_were_written_down(
  first: [Sighting],
  second: [Sighting],
  tolerances: Tolerances,
) -> Bool {
  claim result

  animals = seen.total_of(combine(first, second, tolerances).herds).animals
  max(animals_in(first), animals_in(second)) <= animals <= animals_in(first) + animals_in(second)
}

// The simplest case of `leaves_no_pair_apart`. `combine` claims it for whole sheets.
pub fn a_lone_pair_is_one_herd(one: Sighting, other: Sighting, tolerances: Tolerances) -> Bool {
  claim if can_pair(one, other, tolerances) and can_pair(other, one, tolerances) { result }

  first: List<Sighting> = [one]
  second: List<Sighting> = [other]
  herds = combine(first, second, tolerances).herds
  prove first[0] == one and second[0] == other
  prove if can_pair(first[0], second[0], tolerances) and can_pair(second[0], first[0], tolerances) {
    any herd in herds { herd.first.size > 0 and herd.second.size > 0 }
  }

  prove every herd in herds {
    every sighting in herd.first { sighting == one }
  }

  prove every herd in herds {
    every sighting in herd.second { sighting == other }
  }

  prove every herd in herds {
    if herd.first.size > 0 { herd.first[0] == one }
  }

  prove every herd in herds {
    if herd.second.size > 0 { herd.second[0] == other }
  }

  herds.any(herd => herd.first.has(one) and herd.second.has(other))
}

pub fn the_bands_add_up(herds: [Herd], edges: Edges) -> Bool {
  claim result

  bands = edges.bands()
  overlaps = bands.map(band => overlap_in(band, herds))
  prove every herd in herds {
    bands.sum(band => if band.spans(herd) { 1 } else { 0 }) == 1
  } by {
    each_herd_is_in_one_band(bands, herd)
  }

  proof sum_by_rows_or_columns(
    bands,
    herds,
    (band, herd) => if band.spans(herd) { 1 } else { 0 },
    band => herds.count(herd => band.spans(herd)),
    _ => 1,
  )
  prove every at, overlap in overlaps {
    overlap.both + overlap.only_first + overlap.only_second
      == herds.count(herd => bands[at].spans(herd))
  }

  overlaps.sum(overlap => overlap.both + overlap.only_first + overlap.only_second) == herds.size
}

pub fn the_species_add_up(herds: [Herd]) -> Bool {
  claim result

  rows = seen.by_species(herds)
  total = seen.total_of(herds)
  rows.sum(row => row.1.herds) == total.herds
    and rows.sum(row => row.1.by_both) == total.by_both
    and rows.sum(row => row.1.animals) == total.animals
}

// Each sheet is read by itself, so only the check on marks could depend on which is first.
pub fn swapping_keeps_a_refusal(first: [Sighting], second: [Sighting], max_lag: Size) -> Bool {
  claim result

  forward = marked_herds(first, second, max_lag) catch _ { none }
  backward = marked_herds(second, first, max_lag) catch _ { none }
  (forward is none) == (backward is none)
}

pub fn swapping_keeps_seen_totals(
  first: [Sighting],
  second: [Sighting],
  tolerances: Tolerances,
) -> Bool {
  claim result

  (forward, backward) = combine_both_ways(first, second, tolerances)
  proof mirroring_keeps_sums(forward, backward)  // The totals don't depend on who saw what.
  proof mirroring_keeps_sums(backward, forward)  // Either may be the one that was mirrored.
  seen.total_of(forward) == seen.total_of(backward)
}

proof fn mirroring_keeps_sums(one: [Herd], other: [Herd]) {
  claim if one == mirrored(other) {
    one.size == other.size
      and one.count(herd => herd.is_seen_by_both()) == other.count(herd => herd.is_seen_by_both())
      and one.count(herd => herd.is_split()) == other.count(herd => herd.is_split())
      and one.count(herd => herd.is_marked()) == other.count(herd => herd.is_marked())
      and one.sum(herd => herd.exact_animals()) == other.sum(herd => herd.exact_animals())
  }
}

pub fn swapping_keeps_each_species_row(
  first: [Sighting],
  second: [Sighting],
  tolerances: Tolerances,
) -> Bool {
  claim result

  (forward, backward) = combine_both_ways(first, second, tolerances)
  one = seen.by_species(forward)
  other = seen.by_species(backward)
  prove every row in one { other.has(row) } by {
    spec ours = forward.filter(herd => herd.species == row.0)
    spec theirs = backward.filter(herd => herd.species == row.0)
    mirroring_keeps_species(backward, forward, row.0)
    mirroring_keeps_sums(theirs, ours)

    // So the same figures describe the species after the swap, and it has a row there.
    prove row.1.describes(theirs)
    prove backward.has(theirs[0]) and theirs[0].species == row.0
  }

  one.all(row => other.has(row))
}

proof fn mirroring_keeps_species(one: [Herd], other: [Herd], species: Species) {
  claim if one == mirrored(other) {
    one.filter(herd => herd.species == species)
      == mirrored(other.filter(herd => herd.species == species))
  }
}

pub fn swapping_keeps_the_estimates(
  first: [Sighting],
  second: [Sighting],
  tolerances: Tolerances,
  bands: [Band],
  min_overlap: MinOverlap,
) -> Bool {
  claim result

  (forward, backward) = combine_both_ways(first, second, tolerances)
  one = Estimate(forward, bands, min_overlap)
  other = Estimate(backward, bands, min_overlap)
  prove every at in 0..bands.size { one.by_band[at].missed == other.by_band[at].missed } by {
    spec ours = one.by_band[at].overlap
    spec theirs = other.by_band[at].overlap
    mirroring_mirrors_a_band(forward, backward, bands[at], ours, theirs)

    // Either may be the one that was mirrored.
    mirroring_mirrors_a_band(backward, forward, bands[at], theirs, ours)
    prove ours == theirs or are_mirrored(ours, theirs)
  }

  one.by_band.map(row => row.missed) == other.by_band.map(row => row.missed)
    and one.total == other.total
}

// The same herds are in the band, and only who saw them alone changes sides.
proof fn mirroring_mirrors_a_band(
  forward: [Herd],
  backward: [Herd],
  band: Band,
  one: Overlap,
  other: Overlap,
) {
  require one.describes(band, forward), other.describes(band, backward)
  claim if forward == mirrored(backward) { are_mirrored(one, other) }
  claim if forward == backward { one == other }

  if forward == mirrored(backward) {
    prove every i in 0..forward.size {
      forward[i].first == backward[i].second and forward[i].second == backward[i].first
    }

    prove every i in 0..forward.size { band.spans(forward[i]) == band.spans(backward[i]) }
    prove one.both == other.both
    prove one.only_first == other.only_second
    prove one.only_second == other.only_first
    prove one.lone_animals == other.lone_animals
  }
}

spec fn are_mirrored(one: Overlap, other: Overlap) -> Bool {
  one.both == other.both
    and one.lone_animals == other.lone_animals
    and one.only_first == other.only_second
    and one.only_second == other.only_first
}

pub fn swapping_keeps_the_warning(
  first: [Sighting],
  second: [Sighting],
  tolerances: Tolerances,
  bands: [Band],
  min_overlap: MinOverlap,
) -> Bool {
  claim result

  (forward, backward) = combine_both_ways(first, second, tolerances)
  one = Estimate(forward, bands, min_overlap)
  other = Estimate(backward, bands, min_overlap)

  // The same bands have an estimate, and the same herds are doubtful.
  prove every at in 0..bands.size {
    one.by_band[at].overlap.both == other.by_band[at].overlap.both
  } by {
    spec ours = one.by_band[at].overlap
    spec theirs = other.by_band[at].overlap
    mirroring_mirrors_a_band(forward, backward, bands[at], ours, theirs)
  }

  proof mirroring_keeps_sums(forward, backward)
  proof mirroring_keeps_sums(backward, forward)
  proof mirroring_keeps_doubts(backward, forward, tolerances)
  doubt_about(one, forward, tolerances) == doubt_about(other, backward, tolerances)
}

proof fn mirroring_keeps_doubts(one: [Herd], other: [Herd], tolerances: Tolerances) {
  claim if one == mirrored(other) {
    doubtful_in(one, tolerances) == doubtful_in(other, tolerances)
  }

  if one == mirrored(other) {
    prove every at in 0..one.size {
      is_doubtful(at, one, tolerances) == is_doubtful(at, other, tolerances)
    }
  }
}
