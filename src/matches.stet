// Finds every way that sightings could be of the same herd, and scores how well each fits.
import ./sightings { Metres, Sighting }

pub data Tolerances {
  position: Metres = 100,  // Allows for an odometer that's read to a tenth of a kilometre.
  lag: Size = 1000,        // How many metres further on the other ranger may see the same herd.
}

// Two sightings of one herd, or a whole and the two parts that the other ranger split it into.
// `members` are indexes, in order, into the first sheet followed by the second.
pub data Match { members: List<Int>, score: Int } where members.size >= 2

const range_error = 0.25  // A share of the distance, for judging it and the bearing by eye.
const drift = 0.1         // How far a herd may move for each metre that the vehicle does.

// How many times larger one ranger's count may be than the other's. Two small herds side by side
// are easily taken for a split, so that needs closer agreement.
const pair_size_ratio = 3.0
const split_size_ratio = 1.5

// The scores of perfect fits. A split beats a pair with one of its parts, but not two good pairs.
const pair_score = 10_000.0
const split_score = 14_000.0

const max_split_parts = 8  // Only this many of a sighting's nearest neighbours are tried as parts.

// A sighting on the other sheet that's near enough, and of a compatible species.
data Neighbour { index: Int, sighting: read Sighting, misfit: F64 }

// Both sheets are in order along the route.
pub fn find_matches(first: [Sighting], second: [Sighting], tolerances: Tolerances) -> List<Match> {
  var matches = List<Match>()
  for index, sighting in first {
    neighbours = neighbours_of(sighting, second, first.size, tolerances)
    matches += neighbours.filter_map(neighbour => pair(index, sighting, neighbour))
    matches += splits(index, sighting, neighbours)
  }

  for at, sighting in second {
    matches += splits(first.size + at, sighting, neighbours_of(sighting, first, 0, tolerances))
  }

  matches
}

// Returns them nearest first. `base` is the index of the sheet's first sighting.
fn neighbours_of(
  sighting: Sighting,
  sheet: [Sighting],
  base: Int,
  tolerances: Tolerances,
) -> List<Neighbour> {
  start = sheet.partition_point(other => sighting.odometer - other.odometer > tolerances.lag)
  end = sheet.partition_point(other => other.odometer - sighting.odometer <= tolerances.lag)
  var neighbours = List<Neighbour>()
  for at in start..end {
    if sighting.species.common_with(sheet[at].species) is none { continue }
    misfit = position_misfit(sighting, sheet[at], tolerances) else continue
    neighbours.push(Neighbour { index: base + at, sighting: sheet[at], misfit })
  }

  neighbours.sort_by(neighbour => neighbour.misfit)
  neighbours
}

// A misfit runs from 0 for exact agreement to 1 at the limit, and is none beyond that.
fn misfit_of(gap: F64, limit: F64) -> F64? {
  if gap == 0.0 { 0.0 } else if gap <= limit { gap / limit } else { none }
}

// Compares places on the map, and not odometer readings, so that a bend makes no difference.
fn position_misfit(one: Sighting, other: Sighting, tolerances: Tolerances) -> F64? {
  range = F64(one.distance + other.distance) / 2.0
  lag = F64((one.odometer - other.odometer).abs())
  limit = F64(tolerances.position) + range_error * range + drift * lag
  misfit_of(one.position.distance_to(other.position), limit)
}

fn size_misfit(one: Int, other: Int, max_ratio: F64) -> F64? {
  misfit_of((F64(max(one, other)) / F64(min(one, other))).ln(), max_ratio.ln())
}

// The worst fit still scores a tenth, since it's better than counting the herd twice.
fn score(perfect: F64, position: F64, size: F64) -> Int {
  (perfect * (1.0 - 0.45 * position - 0.45 * size)).round().to_int()
    else panic("misfits are 0 to 1")
}

fn pair(index: Int, sighting: Sighting, other: Neighbour) -> Match? {
  size = try size_misfit(sighting.size, other.sighting.size, pair_size_ratio)
  Match { members: [index, other.index], score: score(pair_score, other.misfit, size) }
}

fn splits(index: Int, whole: Sighting, neighbours: [Neighbour]) -> List<Match> {
  smaller = neighbours.filter(neighbour => neighbour.sighting.size < whole.size)
  parts = smaller.first_items(max_split_parts)
  var matches = List<Match>()
  for at, one in parts {
    matches += parts[..at].filter_map(other => split(index, whole, one, other))
  }

  matches
}

fn split(index: Int, whole: Sighting, one: Neighbour, other: Neighbour) -> Match? {
  _ = try (try whole.species.common_with(one.sighting.species)).common_with(other.sighting.species)

  // The parts must explain the whole better together than alone, or one is a herd of its own.
  together = one.sighting.size + other.sighting.size
  if (together - whole.size).abs() >= whole.size - max(one.sighting.size, other.sighting.size) {
    return none
  }

  size = try size_misfit(whole.size, together, split_size_ratio)
  position = (one.misfit + other.misfit) / 2.0
  Match {
    members: [index, one.index, other.index].sorted(),
    score: score(split_score, position, size),
  }
}
