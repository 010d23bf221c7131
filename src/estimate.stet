// Estimates the herds that both rangers missed, by Chapman's mark and recapture formula. Each band
// is estimated by itself, since far herds are harder for both rangers, and pooling would hide that.
import ./detection { Band, Overlap, overlap_in }
import ./herds { Herd }

// How many herds both rangers must have seen in a band.
pub type MinOverlap = Int where it >= 1

pub type Tenths = Decimal(1)

// `variance` is that of `herds`, in hundredths.
pub data Missed { herds: Tenths, animals: i128, variance: i128 }

pub fn Missed.standard_error(self) -> F64 { F64(@variance).sqrt() / 10.0 }

// Returns none if the overlap is too small.
pub fn missed_from(overlap: Overlap, min_overlap: MinOverlap) -> Missed? {
  claim (result is none) == (overlap.both < min_overlap)

  // Chapman's total is (n1 + 1)(n2 + 1) / (m + 1) - 1. Seen and missed herds add up to that, to the
  // nearest tenth.
  claim if result is some(missed) {
    spec m = overlap.both
    spec n1 = m + overlap.only_first
    spec n2 = m + overlap.only_second
    spec tenths = 10 * (n1 + n2 - m + 1) + missed.herds.units
    2 * (tenths * (m + 1) - 10 * (n1 + 1) * (n2 + 1)).abs() <= m + 1
  }

  // Nothing is invented if either ranger saw all that the other did.
  claim if result is some(missed) and (overlap.only_first == 0 or overlap.only_second == 0) {
    missed.herds == 0 and missed.animals == 0
  }

  if overlap.both < min_overlap { return none }
  both = i128(overlap.both)
  lone = i128(overlap.only_first) + i128(overlap.only_second)
  product = i128(overlap.only_first) * i128(overlap.only_second)
  if product == 0 { return Missed { herds: 0, animals: 0, variance: 0 } }

  // Missed herds are taken to be like those that one ranger missed, which tend to be the small
  // ones.
  animals = rounded_ratio(product * overlap.lone_animals, (both + 1) * lone)
  marked = (both + 1) * (both + 1 + lone) + product  // This is (n1 + 1)(n2 + 1).
  Missed {
    herds: Tenths.units(Int(rounded_ratio(10 * product, both + 1))),
    animals,
    variance: rounded_ratio(100 * marked * product, (both + 1) * (both + 1) * (both + 2)),
  }
}

fn rounded_ratio(dividend: i128, divisor: i128) -> i128 { (2 * dividend + divisor) / (2 * divisor) }

// Adds up the bands that have an estimate, and returns none if none has.
pub fn total_missed(herds: [Herd], bands: [Band], min_overlap: MinOverlap) -> Missed? {
  total_of(bands.map(band => overlap_in(band, herds)), min_overlap)
}

fn total_of(overlaps: [Overlap], min_overlap: MinOverlap) -> Missed? {
  claim (result is none) == overlaps.all(overlap => overlap.both < min_overlap)

  estimates = overlaps.filter_map(overlap => missed_from(overlap, min_overlap))
  if estimates.is_empty() { return none }
  Missed {
    herds: estimates.sum(missed => missed.herds),
    animals: estimates.sum(missed => missed.animals),
    variance: estimates.sum(missed => missed.variance),
  }
}
