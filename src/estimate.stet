// Estimates the herds that both rangers missed, by Chapman's mark and recapture formula. Each band
// is estimated by itself, since far herds are harder for both rangers, and pooling would hide that.
import ./detection { Band, Overlap, overlap_in }
import ./herds { Herd }

// How many herds both rangers must have seen in a band.
pub type MinOverlap = Int where it >= 1

pub type Tenths = Decimal(1)

// `variance` is that of `herds`, in hundredths.
pub data Missed { herds: Tenths, animals: i128, variance: i128 }

pub fn Missed.standard_error(self) -> F64 { F64(@variance).sqrt() / 10.0 }

// Chapman's missed herds and their variance, and the animals in that many herds of the mean size of
// those that one ranger saw alone.
pub spec fn Missed.follows_from(self, overlap: Overlap) -> Bool {
  (m, a, b) = (overlap.both, overlap.only_first, overlap.only_second)
  @herds.units == nearest(10 * a * b, m + 1)
    and @variance == nearest(100 * (m + a + 1) * (m + b + 1) * a * b, (m + 1) * (m + 1) * (m + 2))
    and @animals == nearest(a * b * overlap.lone_animals, (m + 1) * (a + b))
}

pub spec fn nearest(dividend: Int, divisor: Int) -> Int {
  if divisor <= 0 { 0 } else { (2 * dividend + divisor) / (2 * divisor) }
}

// Returns none if the overlap is too small.
fn missed_from(overlap: Overlap, min_overlap: MinOverlap) -> Missed? {
  claim (result is none) == (overlap.both < min_overlap)
  claim if result is some(missed) { missed.follows_from(overlap) }

  // Chapman's total is (n1 + 1)(n2 + 1) / (m + 1) - 1. Seen and missed herds add up to that, to the
  // nearest tenth.
  claim if result is some(missed) {
    spec m = overlap.both
    spec n1 = m + overlap.only_first
    spec n2 = m + overlap.only_second
    spec tenths = 10 * (n1 + n2 - m + 1) + missed.herds.units
    2 * (tenths * (m + 1) - 10 * (n1 + 1) * (n2 + 1)).abs() <= m + 1
  }

  // Nothing is invented if either ranger saw all that the other did.
  claim if result is some(missed) and (overlap.only_first == 0 or overlap.only_second == 0) {
    missed.herds == 0 and missed.animals == 0
  }

  if overlap.both < min_overlap { return none }
  both = i128(overlap.both)
  lone = i128(overlap.only_first) + i128(overlap.only_second)
  product = i128(overlap.only_first) * i128(overlap.only_second)
  if product == 0 { return Missed { herds: 0, animals: 0, variance: 0 } }

  // Missed herds are taken to be like those that one ranger missed, which tend to be the small
  // ones.
  animals = rounded_ratio(product * overlap.lone_animals, (both + 1) * lone)
  totals_product = (both + 1) * (both + 1 + lone) + product  // This is (n1 + 1)(n2 + 1).
  Missed {
    herds: Tenths.units(Int(rounded_ratio(10 * product, both + 1))),
    animals,
    variance: rounded_ratio(100 * totals_product * product, (both + 1) * (both + 1) * (both + 2)),
  }
}

// Halves are rounded up.
pub fn rounded_ratio(dividend: i128, divisor: i128) -> i128 {
  (2 * dividend + divisor) / (2 * divisor)
}

// `missed` is none if the band has too little overlap.
pub data BandEstimate { band: Band, overlap: Overlap, missed: Missed? }

// All that the report says about missed herds. Only this module can make one, so the report can't
// apply a minimum of its own.
pub type Estimate {
  pub readonly min_overlap: MinOverlap,
  pub readonly by_band: List<BandEstimate>,
  pub readonly total: Missed?,
}
  claim every row in @by_band { (row.missed is none) == (row.overlap.both < @min_overlap) }
  claim every row in @by_band {
    if row.missed is some(missed) { missed.follows_from(row.overlap) }
  }
  claim is_total_of(@total, @by_band)

// True if the total adds up the bands that have an estimate, and is none if none has.
pub spec fn is_total_of(total: Missed?, rows: [BandEstimate]) -> Bool {
  sum = total else return every row in rows { row.missed is none }
  (any row in rows { row.missed is not none })
    and sum.herds.units
      == rows.sum(row => if row.missed is some(missed) { missed.herds.units } else { 0 })
    and sum.animals == rows.sum(row => row.missed?.animals else 0)
    and sum.variance == rows.sum(row => row.missed?.variance else 0)
}

pub fn Estimate.new(herds: [Herd], bands: [Band], min_overlap: MinOverlap) -> Estimate {
  claim result.min_overlap == min_overlap, result.by_band.size == bands.size
  claim every at, row in result.by_band {
    row.band == bands[at] and row.overlap.describes(row.band, herds)
  }

  by_band = bands.map(band => band_estimate(band, overlap_in(band, herds), min_overlap))
  Estimate { min_overlap, by_band, total: total_of(by_band) }
}

fn band_estimate(band: Band, overlap: Overlap, min_overlap: MinOverlap) -> BandEstimate {
  BandEstimate { band, overlap, missed: missed_from(overlap, min_overlap) }
}

fn total_of(rows: [BandEstimate]) -> Missed? {
  claim is_total_of(result, rows)

  estimates = rows.filter_map(row => row.missed)
  if estimates.is_empty() { return none }
  Missed {
    herds: estimates.sum(missed => missed.herds),
    animals: estimates.sum(missed => missed.animals),
    variance: estimates.sum(missed => missed.variance),
  }
}
