// Each species' animals near the road, and how many that is to the square kilometre.
import ./detection { Edges }
import ./estimate { Estimate, MinOverlap }
import ./herds { Herd }
import ./species { Species }

// The animals of one species that are less than `metres` from the road.
pub data Strip { metres: Int, seen: Int, missed: i128 }

// Each species that's certain, in alphabetical order. Its strip is none if it has no density.
pub fn strips_by_species(
  herds: [Herd],
  edges: Edges,
  min_overlap: MinOverlap,
) -> List<(Species, Strip?)> {
  groups = herds.filter(herd => herd.species.is_certain()).group_by(herd => herd.species)
  rows = groups.map((species, own) => (species, strip_of(own, edges, min_overlap)))
  rows.sorted_by(((species, _)) => species.text())
}

// The strip stops before the first band with too little overlap, or else before the last band.
fn strip_of(herds: [Herd], edges: Edges, min_overlap: MinOverlap) -> Strip? {
  rows = Estimate(herds, edges.bands(), min_overlap).by_band
  end = rows.find_where(row => row.missed is none) else (rows.size - 1)
  if end == 0 { return none }

  metres = rows[end].band.from
  Strip {
    metres,
    seen: herds.sum(herd => if herd.off_road() < metres { herd.animals() } else { 0 }),
    missed: rows[..end].sum(row => row.missed?.animals else 0),
  }
}

pub fn uncertain_animals(herds: [Herd]) -> Int {
  herds.sum(herd => if herd.species.is_certain() { 0 } else { herd.animals() })
}

// Hundredths of an animal to the square kilometre, on both sides of a road that's `driven` metres
// long.
pub fn Strip.hundredths_per_km2(self, animals: i128, driven: Int) -> i128 {
  square_metres = 2 * i128(@metres) * i128(driven)
  estimate.rounded_ratio(100 * 1_000_000 * animals, square_metres)
}
