// Each species' animals near the road, and how many that is to the square kilometre.
import ./detection { Band, Edges, mean_off_road }
import ./estimate { Estimate, MinOverlap, nearest }
import ./herds { Herd }
import ./species { Species }

// The animals of one species that are less than `metres` from the road.
pub data Strip { metres: Int, seen: Int, missed: i128 }

// The rule in README.md, for one species' herds.
pub spec fn is_strip_of(found: Strip?, herds: [Herd], bands: [Band], min_overlap: Int) -> Bool {
  strip = found else return ends_at(0, herds, bands, min_overlap)
  any end in 1..bands.size {
    ends_at(end, herds, bands, min_overlap)
      and strip.metres == bands[end].from
      and strip.seen == seen_within(strip.metres, herds)
      and strip.missed == bands[..end].sum(band => missed_in(band, herds))
  }
}

// True if the bands before this one have enough overlap, and this one hasn't, or is the last.
pub spec fn ends_at(end: Int, herds: [Herd], bands: [Band], min_overlap: Int) -> Bool {
  0 <= end < bands.size
    and (every at in 0..end { shared_in(bands[at], herds) >= min_overlap })
    and (end == bands.size - 1 or shared_in(bands[end], herds) < min_overlap)
}

pub spec fn shared_in(band: Band, herds: [Herd]) -> Int {
  herds.count(herd => band.spans(herd) and herd.first.size > 0 and herd.second.size > 0)
}

pub spec fn seen_within(metres: Int, herds: [Herd]) -> Int {
  herds.sum(herd => if mean_off_road(herd) < metres { herd.exact_animals() } else { 0 })
}

pub spec fn missed_in(band: Band, herds: [Herd]) -> Int {
  a = herds.count(herd => band.spans(herd) and herd.second.size == 0)
  b = herds.count(herd => band.spans(herd) and herd.first.size == 0)
  lone_animals = herds.sum(herd => if band.spans(herd) and not herd.is_seen_by_both() {
    herd.exact_animals()
  } else {
    0
  })

  nearest(a * b * lone_animals, (shared_in(band, herds) + 1) * (a + b))
}

// Each species that's certain, in alphabetical order. Its strip is none if it has no density.
pub fn strips_by_species(
  herds: [Herd],
  edges: Edges,
  min_overlap: MinOverlap,
) -> List<(Species, Strip?)> {
  claim every herd in herds {
    if herd.species.names.size == 1 {
      any row in result { row.0 == herd.species }
    }
  }

  claim every row in result {
    row.0.names.size == 1 and any herd in herds { herd.species == row.0 }
  }

  claim every row in result {
    is_strip_of(row.1, herds.filter(herd => herd.species == row.0), edges.bands(), min_overlap)
  }

  var groups = herds.group_by(herd => herd.species)
  groups.retain((species, _) => species.is_certain())
  rows = groups.map((species, own) => (species, strip_of(own, edges, min_overlap)))
  rows.sorted_by(((species, _)) => species.text())
}

// The strip stops before the first band with too little overlap, or else before the last band.
fn strip_of(herds: [Herd], edges: Edges, min_overlap: MinOverlap) -> Strip? {
  claim is_strip_of(result, herds, edges.bands(), min_overlap)

  // A strip has an area, and no animal is seen in it that the rangers didn't see.
  claim if result is some(strip) {
    strip.metres > 0 and strip.seen <= herds.sum(herd => herd.exact_animals())
  }

  bands = edges.bands()
  rows = Estimate(herds, bands, min_overlap).by_band
  prove every at, row in rows { row.overlap.both == shared_in(bands[at], herds) }
  end = rows.find_where(row => row.missed is none) else (rows.size - 1)
  prove ends_at(end, herds, bands, min_overlap)
  if end == 0 { return none }

  metres = bands[end].from
  seen = herds.sum(herd => if herd.off_road() < metres { herd.animals() } else { 0 })
  missed = rows[..end].sum(row => row.missed?.animals else 0)
  prove seen == seen_within(metres, herds)
  prove every at in 0..end { rows[at].missed?.animals == missed_in(bands[at], herds) }
  prove rows[..end].map(row => row.missed?.animals else 0)
    == bands[..end].map(band => missed_in(band, herds))
  prove missed == bands[..end].sum(band => missed_in(band, herds))
  Strip { metres, seen, missed }
}

pub fn uncertain_animals(herds: [Herd]) -> Int {
  claim result
    == herds.sum(herd => if herd.species.names.size != 1 { herd.exact_animals() } else { 0 })

  herds.sum(herd => if herd.species.is_certain() { 0 } else { herd.animals() })
}

// Hundredths of an animal to the square kilometre, on both sides of a road that's `driven` metres
// long.
pub fn Strip.hundredths_per_km2(self, animals: i128, driven: Int) -> i128 {
  // It's within half a hundredth, and a half goes up.
  spec area = 2 * @metres * driven
  claim if animals >= 0 and area > 0 {
    (2 * result - 1) * area <= 2 * 100_000_000 * animals < (2 * result + 1) * area
  }

  square_metres = 2 * i128(@metres) * i128(driven)
  estimate.rounded_ratio(100 * 1_000_000 * animals, square_metres)
}
