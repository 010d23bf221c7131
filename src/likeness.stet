// The one argument behind all that promises.stet says of swapping the rangers and reordering the
// drives: herds that are alike give the same figures.
import ./density {
  Strip, is_strip_of, missed_in, seen_within, shared_in, strips_by_species, uncertain_animals,
}
import ./detection { Band, Edges }
import ./doubt { doubt_about, doubtful_in, is_doubtful }
import ./estimate { Estimate, MinOverlap }
import ./herds { Herd, is_mirror_of }
import ./matches { Tolerances }
import ./pairing { Pairing }
import ./seen
import ./species { Species }
import ./survey { Survey }

// True if the herds differ only in their order, or only in which ranger saw what.
pub spec fn are_alike(one: [Herd], other: [Herd]) -> Bool {
  is_permutation(one, other) or is_mirror_of(one, other)
}

// That includes each species' row.
pub fn have_same_seen_totals(one: [Herd], other: [Herd]) -> Bool {
  claim if are_alike(one, other) { result }

  ours = seen.by_species(one)
  theirs = seen.by_species(other)
  proof likeness_keeps_sums(one, other)
  prove every row in ours {
    if are_alike(one, other) { theirs.has(row) }
  } by {
    spec own = other.filter(herd => herd.species == row.0)
    likeness_keeps_species(one, other, row.0)
    likeness_keeps_sums(one.filter(herd => herd.species == row.0), own)
    prove if are_alike(one, other) { row.1.describes(own) }
    prove if are_alike(one, other) { other.has(own[0]) and own[0].species == row.0 }
  }

  seen.total_of(one) == seen.total_of(other)
    and ours.all(row => theirs.has(row))
    and uncertain_animals(one) == uncertain_animals(other)
}

proof fn likeness_keeps_sums(one: [Herd], other: [Herd]) {
  claim if are_alike(one, other) {
    one.size == other.size
      and one.count(herd => herd.is_seen_by_both()) == other.count(herd => herd.is_seen_by_both())
      and one.count(herd => herd.is_split()) == other.count(herd => herd.is_split())
      and one.count(herd => herd.is_marked()) == other.count(herd => herd.is_marked())
      and one.sum(herd => herd.exact_animals()) == other.sum(herd => herd.exact_animals())
      and one.sum(herd => if herd.species.names.size != 1 { herd.exact_animals() } else { 0 })
        == other.sum(herd => if herd.species.names.size != 1 { herd.exact_animals() } else { 0 })
  }
}

proof fn likeness_keeps_species(one: [Herd], other: [Herd], species: Species) {
  claim if are_alike(one, other) {
    are_alike(
      one.filter(herd => herd.species == species),
      other.filter(herd => herd.species == species),
    )
  }

  if is_mirror_of(one, other) { mirroring_keeps_species(one, other, species) }
}

proof fn mirroring_keeps_species(one: [Herd], other: [Herd], species: Species) {
  require is_mirror_of(one, other)
  claim is_mirror_of(
    one.filter(herd => herd.species == species),
    other.filter(herd => herd.species == species),
  )

  if one.size > 0 {
    mirroring_keeps_species(one[..one.size - 1], other[..one.size - 1], species)
  }
}

pub fn have_same_estimates(
  one: [Herd],
  other: [Herd],
  bands: [Band],
  min_overlap: MinOverlap,
) -> Bool {
  claim if are_alike(one, other) { result }

  ours = Estimate(one, bands, min_overlap)
  theirs = Estimate(other, bands, min_overlap)
  prove every at in 0..bands.size {
    if are_alike(one, other) { ours.by_band[at].missed == theirs.by_band[at].missed }
  } by {
    likeness_keeps_a_band(one, other, bands[at])
  }

  prove if are_alike(one, other) {
    ours.by_band.map(row => row.missed) == theirs.by_band.map(row => row.missed)
  }

  proof equal_rows_have_equal_totals(ours, theirs)
  ours.by_band.map(row => row.missed) == theirs.by_band.map(row => row.missed)
    and ours.total == theirs.total
}

proof fn equal_rows_have_equal_totals(one: Estimate, other: Estimate) {
  claim if one.by_band.size == other.by_band.size
      and every at, row in one.by_band { row.missed == other.by_band[at].missed } {
    one.total == other.total
  }
}

spec fn only_first_in(band: Band, herds: [Herd]) -> Int {
  herds.count(herd => band.spans(herd) and herd.second.size == 0)
}

spec fn only_second_in(band: Band, herds: [Herd]) -> Int {
  herds.count(herd => band.spans(herd) and herd.first.size == 0)
}

spec fn lone_animals_in(band: Band, herds: [Herd]) -> Int {
  herds.sum(herd => if band.spans(herd) and not herd.is_seen_by_both() {
    herd.exact_animals()
  } else {
    0
  })
}

proof fn likeness_keeps_a_band(one: [Herd], other: [Herd], band: Band) {
  claim if are_alike(one, other) {
    shared_in(band, one) == shared_in(band, other)
      and lone_animals_in(band, one) == lone_animals_in(band, other)
  }

  claim if is_permutation(one, other) {
    only_first_in(band, one) == only_first_in(band, other)
      and only_second_in(band, one) == only_second_in(band, other)
  }

  claim if is_mirror_of(one, other) {
    only_first_in(band, one) == only_second_in(band, other)
      and only_second_in(band, one) == only_first_in(band, other)
  }

  if is_mirror_of(one, other) {
    prove every at in 0..one.size { band.spans(one[at]) == band.spans(other[at]) }
  }
}

// Which herds are doubtful is proved only for herds in the same order.
pub fn have_same_warning(
  one: [Herd],
  other: [Herd],
  tolerances: Tolerances,
  bands: [Band],
  min_overlap: MinOverlap,
) -> Bool {
  claim if one == other or is_mirror_of(one, other) { result }

  ours = Estimate(one, bands, min_overlap)
  theirs = Estimate(other, bands, min_overlap)

  // The same bands have an estimate, and the same herds are doubtful.
  prove every at in 0..bands.size {
    if are_alike(one, other) {
      ours.by_band[at].overlap.both == theirs.by_band[at].overlap.both
    }
  } by {
    likeness_keeps_a_band(one, other, bands[at])
  }

  proof likeness_keeps_sums(one, other)
  proof mirroring_keeps_doubts(one, other, tolerances)
  doubt_about(ours, [Pairing { herds: copy one, crowded: [] }], tolerances)
    == doubt_about(theirs, [Pairing { herds: copy other, crowded: [] }], tolerances)
}

proof fn mirroring_keeps_doubts(one: [Herd], other: [Herd], tolerances: Tolerances) {
  claim if is_mirror_of(one, other) {
    doubtful_in(one, tolerances) == doubtful_in(other, tolerances)
  }

  if is_mirror_of(one, other) {
    prove every at in 0..one.size {
      is_doubtful(at, one, tolerances) == is_doubtful(at, other, tolerances)
    }
  }
}

fn have_same_strips(one: [Herd], other: [Herd], edges: Edges, min_overlap: MinOverlap) -> Bool {
  claim if are_alike(one, other) { result }

  ours = strips_by_species(one, edges, min_overlap)
  theirs = strips_by_species(other, edges, min_overlap)
  bands = edges.bands()
  prove every row in ours {
    if are_alike(one, other) { theirs.has(row) }
  } by {
    spec own = one.filter(herd => herd.species == row.0)
    spec their_own = other.filter(herd => herd.species == row.0)
    likeness_keeps_species(one, other, row.0)
    prove every their_row in theirs {
      if are_alike(one, other) and their_row.0 == row.0 { their_row.1 == row.1 }
    } by {
      likeness_keeps_a_strip(own, their_own, row.1, their_row.1, bands, min_overlap)
    }
  }

  ours.all(row => theirs.has(row))
}

proof fn likeness_keeps_a_strip(
  one: [Herd],
  other: [Herd],
  ours: Strip?,
  theirs: Strip?,
  bands: [Band],
  min_overlap: Int,
) {
  claim if are_alike(one, other)
      and is_strip_of(ours, one, bands, min_overlap)
      and is_strip_of(theirs, other, bands, min_overlap) {
    ours == theirs
  }

  if are_alike(one, other) {
    prove every band in bands {
      shared_in(band, one) == shared_in(band, other)
        and missed_in(band, one) == missed_in(band, other)
    } by {
      likeness_keeps_a_band(one, other, band)
    }

    prove every band in bands { seen_within(band.from, one) == seen_within(band.from, other) }
    prove every end in 0..bands.size {
      bands[..end].sum(band => missed_in(band, one))
        == bands[..end].sum(band => missed_in(band, other))
    }
  }
}

pub fn have_same_figures(
  one: Survey,
  other: Survey,
  edges: Edges,
  min_overlap: MinOverlap,
) -> Bool {
  claim if are_alike(one.herds, other.herds) and one.metres == other.metres { result }

  one.metres == other.metres
    and have_same_seen_totals(one.herds, other.herds)
    and have_same_estimates(one.herds, other.herds, edges.bands(), min_overlap)
    and have_same_strips(one.herds, other.herds, edges, min_overlap)
}

pub proof fn reordering_keeps_herds(one: [Pairing], other: [Pairing]) {
  claim if is_permutation(one, other) {
    is_permutation(one.flat_map(pairing => pairing.herds), other.flat_map(pairing => pairing.herds))
  }

  prove every herd: Herd {
    if is_permutation(one, other) {
      one.flat_map(pairing => pairing.herds).count_of(herd)
        == other.flat_map(pairing => pairing.herds).count_of(herd)
    }
  } by {
    pooling_adds_counts(one, herd)

    // The same goes for the other order, and a sum doesn't depend on its order.
    pooling_adds_counts(other, herd)
  }
}

proof fn pooling_adds_counts(pairings: [Pairing], herd: Herd) {
  claim pairings.flat_map(pairing => pairing.herds).count_of(herd)
    == pairings.sum(pairing => pairing.herds.count_of(herd))

  if pairings.size > 0 { pooling_adds_counts(pairings[..pairings.size - 1], herd) }
}

pub proof fn pooling_keeps_mirrors(one: [Pairing], other: [Pairing]) {
  require one.size == other.size
  claim if every at, pairing in one { is_mirror_of(pairing.herds, other[at].herds) } {
    is_mirror_of(one.flat_map(pairing => pairing.herds), other.flat_map(pairing => pairing.herds))
  }

  if one.size > 0 {
    pooling_keeps_mirrors(one[..one.size - 1], other[..one.size - 1])
  }
}
