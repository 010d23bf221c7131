// Promises about the count as a whole. Each pub function is one promise in README.md: it runs the
// real code, and is proved to return true. The other promises are claims on the code itself.
import ./detection { Band, Edges, each_herd_is_in_one_band, overlap_in }
import ./estimate { MinOverlap }
import ./herds { Herd, animals_in, is_mirror_of }
import ./likeness {
  have_same_estimates, have_same_figures, have_same_seen_totals, have_same_warning,
  pooling_keeps_mirrors, reordering_keeps_herds,
}
import ./marks { check_marks, has_sound_marks }
import ./matches { Tolerances }
import ./pairing { combine, swapping_mirrors_the_herds }
import ./seen
import ./sightings { Sighting }
import ./survey { Drive, Survey, are_checked }

// The seen count is never less than one ranger's alone, nor more than the two wrote down.
pub fn seen_animals_were_written_down(
  first: [Sighting],
  second: [Sighting],
  tolerances: Tolerances,
) -> Bool {
  proved require has_sound_marks(first, second, tolerances.lag)
  claim result

  animals = seen.total_of(combine(first, second, tolerances).herds).animals
  max(animals_in(first), animals_in(second)) <= animals <= animals_in(first) + animals_in(second)
}

pub fn the_bands_add_up(herds: [Herd], edges: Edges) -> Bool {
  claim result

  bands = edges.bands()
  overlaps = bands.map(band => overlap_in(band, herds))
  prove every herd in herds {
    bands.sum(band => if band.spans(herd) { 1 } else { 0 }) == 1
  } by {
    each_herd_is_in_one_band(bands, herd)
  }

  proof sum_by_rows_or_columns(
    bands,
    herds,
    (band, herd) => if band.spans(herd) { 1 } else { 0 },
    band => herds.count(herd => band.spans(herd)),
    _ => 1,
  )
  prove every at, overlap in overlaps {
    overlap.both + overlap.only_first + overlap.only_second
      == herds.count(herd => bands[at].spans(herd))
  }

  overlaps.sum(overlap => overlap.both + overlap.only_first + overlap.only_second) == herds.size
}

pub fn the_species_add_up(herds: [Herd]) -> Bool {
  claim result

  rows = seen.by_species(herds)
  total = seen.total_of(herds)
  rows.sum(row => row.1.herds) == total.herds
    and rows.sum(row => row.1.by_both) == total.by_both
    and rows.sum(row => row.1.animals) == total.animals
}

// Each sheet is read by itself, so only the check on marks could depend on which is first.
pub fn swapping_keeps_a_refusal(first: [Sighting], second: [Sighting], max_lag: Size) -> Bool {
  claim result

  passes_the_check(first, second, max_lag) == passes_the_check(second, first, max_lag)
}

fn passes_the_check(first: [Sighting], second: [Sighting], max_lag: Size) -> Bool {
  check_marks(first, second, max_lag) catch _ { return false }
  true
}

fn combine_both_ways(
  first: [Sighting],
  second: [Sighting],
  tolerances: Tolerances,
) -> (List<Herd>, List<Herd>) {
  proved require has_sound_marks(first, second, tolerances.lag)
  claim result.0 == result.1 or is_mirror_of(result.0, result.1)

  forward = combine(first, second, tolerances).herds
  backward = combine(second, first, tolerances).herds
  proof swapping_mirrors_the_herds(first, second, tolerances, forward, backward)
  (forward, backward)
}

pub fn swapping_keeps_the_seen_totals(
  first: [Sighting],
  second: [Sighting],
  tolerances: Tolerances,
) -> Bool {
  proved require has_sound_marks(first, second, tolerances.lag)
  claim result

  (forward, backward) = combine_both_ways(first, second, tolerances)
  have_same_seen_totals(forward, backward)
}

pub fn swapping_keeps_the_estimates(
  first: [Sighting],
  second: [Sighting],
  tolerances: Tolerances,
  bands: [Band],
  min_overlap: MinOverlap,
) -> Bool {
  proved require has_sound_marks(first, second, tolerances.lag)
  claim result

  (forward, backward) = combine_both_ways(first, second, tolerances)
  have_same_estimates(forward, backward, bands, min_overlap)
}

pub fn swapping_keeps_the_warning(
  first: [Sighting],
  second: [Sighting],
  tolerances: Tolerances,
  bands: [Band],
  min_overlap: MinOverlap,
) -> Bool {
  proved require has_sound_marks(first, second, tolerances.lag)
  claim result

  (forward, backward) = combine_both_ways(first, second, tolerances)
  have_same_warning(forward, backward, tolerances, bands, min_overlap)
}

pub fn reordering_rows_keeps_the_figures(
  drives: [Drive],
  reordered: [Drive],
  tolerances: Tolerances,
  edges: Edges,
  min_overlap: MinOverlap,
) -> Bool {
  proved require are_checked(drives, tolerances), are_checked(reordered, tolerances)
  claim if is_permutation(drives, reordered) { result }

  one = Survey(drives, tolerances)
  other = Survey(reordered, tolerances)

  // Each drive is paired by itself, so the pairings are only reordered, and so are their herds.
  prove one.pairings == drives.map(drive => combine(drive.first, drive.second, tolerances))
  prove other.pairings == reordered.map(drive => combine(drive.first, drive.second, tolerances))
  proof reordering_keeps_herds(one.pairings, other.pairings)
  have_same_figures(one, other, edges, min_overlap)
}

// It leaves out a drive whose two sheets are the same, since they give no order for breaking ties.
pub fn swapping_columns_keeps_the_figures(
  drives: [Drive],
  tolerances: Tolerances,
  edges: Edges,
  min_overlap: MinOverlap,
) -> Bool {
  proved require are_checked(drives, tolerances)
  claim if every drive in drives {
    drive.first.sorted() != drive.second.sorted() or drive.first.is_empty()
  } {
    result
  }

  one = Survey(drives, tolerances)
  other = Survey(
    drives.map(drive => Drive { ..drive, first: drive.second, second: drive.first }),
    tolerances,
  )
  prove every at, drive in drives {
    if drive.first.sorted() != drive.second.sorted() or drive.first.is_empty() {
      is_mirror_of(one.pairings[at].herds, other.pairings[at].herds)
    }
  } by {
    swapping_mirrors_the_herds(
      drive.first,
      drive.second,
      tolerances,
      one.pairings[at].herds,
      other.pairings[at].herds,
    )
  }

  proof pooling_keeps_mirrors(one.pairings, other.pairings)
  have_same_figures(one, other, edges, min_overlap)
}
