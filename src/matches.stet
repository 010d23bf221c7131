// Finds every way that sightings could be of the same herd, and scores how well each fits.
import ./sightings { Metres, Sighting }

pub const default_tolerance = 100  // Allows for an odometer that's read to a tenth of a kilometre.
pub const default_lag = 1000

// Both are in metres.
pub data Tolerances {
  // How far apart two nearby sightings of one herd may be placed.
  position: Metres = default_tolerance,

  // How much further on the other ranger may see an unmarked herd, and how far apart one ranger's
  // readings with the same mark may be.
  lag: Size = default_lag,
}

// Two sightings of one herd, or a whole and the two parts that the other ranger split it into.
// `members` are indexes, in order, into the first sheet followed by the second.
pub data Match { members: List<Int>, score: Int } where members.size >= 2

// `crowded` has the index of each sighting that has too many possible splits to list them all.
pub data Candidates { matches: List<Match>, crowded: Set<Int> }

const range_error = 0.25  // A share of the distance, for judging it and the bearing by eye.
const drift = 0.1         // How far a herd may move for each metre that the vehicle does.

// How large one ranger's count may be, as a percentage of the other's. Two small herds side by side
// are easily taken for a split, so that needs closer agreement.
const pair_size_percent = 300
const split_size_percent = 150

// The scores of perfect fits. A split beats a pair with one of its parts, but not two good pairs.
const pair_score = 10_000.0
const split_score = 14_000.0

// Once a sighting has more than this, no further neighbour is tried as a part.
const max_splits = 30

// A sighting on the other sheet that's near enough, and of a compatible species.
data Neighbour { index: Int, sighting: read Sighting, misfit: F64 }

// The rule in NOTES.md for how near two sightings of one herd are. It's measured from `one`, and
// rounding may make the distance from `other` differ in its last digit.
pub spec fn is_near(one: Sighting, other: Sighting, tolerances: Tolerances) -> Bool {
  road = (one.odometer - other.odometer).abs()
  mean_distance = F64(one.distance + other.distance) / 2.0
  road <= tolerances.lag
    and one.position.distance_to(other.position)
      <= F64(tolerances.position) + 0.25 * mean_distance + 0.1 * F64(road)
}

pub spec fn are_compatible(one: Sighting, other: Sighting) -> Bool {
  any name: Text { one.species.allows(name) and other.species.allows(name) }
}

pub spec fn can_pair(one: Sighting, other: Sighting, tolerances: Tolerances) -> Bool {
  is_near(one, other, tolerances)
    and are_compatible(one, other)
    and one.size <= 3 * other.size
    and other.size <= 3 * one.size
}

pub spec fn is_in_route_order(sheet: [Sighting]) -> Bool {
  every later in 0..sheet.size {
    every earlier in 0..later { sheet[earlier].odometer <= sheet[later].odometer }
  }
}

// True if the members could be one herd that both rangers saw.
pub spec fn could_be_one_herd(
  members: [Int],
  first: [Sighting],
  second: [Sighting],
  tolerances: Tolerances,
) -> Bool {
  both = first + second
  (every member in members { 0 <= member < both.size })
    and (any member in members { member < first.size })
    and (any member in members { member >= first.size })
    and (any name: Text {
      every member in members { both[member].species.allows(name) }
    })
    and every one in members {
      every other in members {
        if one < first.size <= other {
          is_near(both[one], both[other], tolerances) or is_near(both[other], both[one], tolerances)
        }
      }
    }
}

// True if the first ranger's sighting at `index` has a match with each that it can pair with.
pub spec fn has_pairs_of(
  matches: [Match],
  index: Int,
  first: [Sighting],
  second: [Sighting],
  tolerances: Tolerances,
) -> Bool {
  0 <= index < first.size and every at, other in second {
    if can_pair(first[index], other, tolerances) {
      any found in matches { found.members == [index, first.size + at] }
    }
  }
}

pub fn find_matches(first: [Sighting], second: [Sighting], tolerances: Tolerances) -> Candidates {
  proved require is_in_route_order(first), is_in_route_order(second)

  claim every found in result.matches {
    could_be_one_herd(found.members, first, second, tolerances)
  }

  claim every index in 0..first.size {
    has_pairs_of(result.matches, index, first, second, tolerances)
  }

  var matches = List<Match>(), crowded = Set<Int>()
  for index, sighting in first {
    invariant every done in 0..index { has_pairs_of(matches, done, first, second, tolerances) }

    neighbours = neighbours_of(sighting, second, first.size, tolerances)
    matches += neighbours.filter_map(neighbour => pair(index, sighting, neighbour))
    matches += splits(index, sighting, neighbours, edit crowded)
  }

  for at, sighting in second {
    neighbours = neighbours_of(sighting, first, 0, tolerances)
    matches += splits(first.size + at, sighting, neighbours, edit crowded)
  }

  Candidates { matches, crowded }
}

// True if `find_matches` would pair these two, were they on different sheets.
pub fn is_possible_pair(one: Sighting, other: Sighting, tolerances: Tolerances) -> Bool {
  claim result == can_pair(one, other, tolerances)

  _species = one.species.common_with(other.species) else return false
  prove _species.allows(_species.example())
  (one.odometer - other.odometer).abs() <= tolerances.lag
    and size_misfit(one.size, other.size, pair_size_percent) is not none
    and position_misfit(one, other, tolerances) is not none
}

// Returns them nearest first. `base` is the index of the sheet's first sighting.
fn neighbours_of(
  sighting: Sighting,
  sheet: [Sighting],
  base: Int,
  tolerances: Tolerances,
) -> List<Neighbour> {
  proved require is_in_route_order(sheet)

  claim every neighbour in result {
    base <= neighbour.index < base + sheet.size
      and neighbour.sighting == sheet[neighbour.index - base]
      and is_near(sighting, neighbour.sighting, tolerances)
      and are_compatible(sighting, neighbour.sighting)
  }

  claim every at, other in sheet {
    if is_near(sighting, other, tolerances) and are_compatible(sighting, other) {
      any neighbour in result { neighbour.index == base + at }
    }
  }

  start = sheet.partition_point(other => sighting.odometer - other.odometer > tolerances.lag)
  end = sheet.partition_point(other => other.odometer - sighting.odometer <= tolerances.lag)
  var neighbours = List<Neighbour>()
  for at in start..end {
    invariant every neighbour in neighbours {
      base <= neighbour.index < base + sheet.size
        and neighbour.sighting == sheet[neighbour.index - base]
        and is_near(sighting, neighbour.sighting, tolerances)
        and are_compatible(sighting, neighbour.sighting)
    }

    invariant every done in 0..min(at, sheet.size) {
      if is_near(sighting, sheet[done], tolerances) and are_compatible(sighting, sheet[done]) {
        any neighbour in neighbours { neighbour.index == base + done }
      }
    }

    _species = sighting.species.common_with(sheet[at].species) else continue
    prove _species.allows(_species.example())
    misfit = position_misfit(sighting, sheet[at], tolerances) else continue
    neighbours.push(Neighbour { index: base + at, sighting: sheet[at], misfit })
  }

  neighbours.sort_by(neighbour => neighbour.misfit)
  neighbours
}

// A misfit runs from 0 for exact agreement to 1 at the limit, and is none beyond that.
fn misfit_of(gap: F64, limit: F64) -> F64? {
  if gap == 0.0 { 0.0 } else if gap <= limit { gap / limit } else { none }
}

// Compares places on the map, and not odometer readings, so that a bend makes no difference.
fn position_misfit(one: Sighting, other: Sighting, tolerances: Tolerances) -> F64? {
  range = F64(one.distance + other.distance) / 2.0
  lag = F64((one.odometer - other.odometer).abs())
  limit = F64(tolerances.position) + range_error * range + drift * lag
  misfit_of(one.position.distance_to(other.position), limit)
}

fn size_misfit(one: Int, other: Int, max_percent: Int) -> F64? {
  (larger, smaller) = (max(one, other), min(one, other))
  if 100 * larger > max_percent * smaller { return none }
  (F64(larger) / F64(smaller)).ln() / (F64(max_percent) / 100.0).ln()
}

// The worst fit still scores a tenth, since it's better than counting the herd twice.
fn score(perfect: F64, position: F64, size: F64) -> Int {
  (perfect * (1.0 - 0.45 * position - 0.45 * size)).round().to_int()
    else panic("misfits are 0 to 1")
}

fn pair(index: Int, sighting: Sighting, other: Neighbour) -> Match? {
  size = try size_misfit(sighting.size, other.sighting.size, pair_size_percent)
  Match { members: [index, other.index], score: score(pair_score, other.misfit, size) }
}

spec fn is_split_among(
  members: [Int],
  index: Int,
  whole: Sighting,
  neighbours: [Neighbour],
) -> Bool {
  any one in neighbours {
    any other in neighbours { is_split_into(members, index, whole, one, other) }
  }
}

spec fn is_split_into(
  members: [Int],
  index: Int,
  whole: Sighting,
  one: Neighbour,
  other: Neighbour,
) -> Bool {
  members.has(index)
    and members.has(one.index)
    and (every member in members {
      member == index or member == one.index or member == other.index
    })
    and any name: Text {
      whole.species.allows(name)
        and one.sighting.species.allows(name)
        and other.sighting.species.allows(name)
    }
}

// Tries the nearest parts first, and adds `index` to `crowded` if it finds too many splits.
fn splits(
  index: Int,
  whole: Sighting,
  neighbours: [Neighbour],
  edit crowded: Set<Int>,
) -> List<Match> {
  claim every found in result { is_split_among(found.members, index, whole, neighbours) }

  parts = neighbours.filter(neighbour => neighbour.sighting.size < whole.size)
  var matches = List<Match>()
  for at, one in parts {
    matches += parts[..at].filter_map(other => split(index, whole, one, other))
    if matches.size > max_splits {
      crowded.add(index)
      break
    }
  }

  matches
}

fn split(index: Int, whole: Sighting, one: Neighbour, other: Neighbour) -> Match? {
  claim if result is some(found) { is_split_into(found.members, index, whole, one, other) }

  // The parts must explain the whole better together than alone, or one is a herd of its own.
  together = one.sighting.size + other.sighting.size
  if (together - whole.size).abs() >= whole.size - max(one.sighting.size, other.sighting.size) {
    return none
  }

  size = try size_misfit(whole.size, together, split_size_percent)
  _species =
    try (try whole.species.common_with(one.sighting.species)).common_with(other.sighting.species)
  prove _species.allows(_species.example())

  position = (one.misfit + other.misfit) / 2.0
  Match {
    members: [index, one.index, other.index].sorted(),
    score: score(split_score, position, size),
  }
}
