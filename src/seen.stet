// Totals of what the rangers wrote down. Nothing here is estimated.
import ./herds { Herd, size_sum }
import ./species { Species }

pub data Seen { herds: Int, by_both: Int, splits: Int, animals: Int }

pub fn total_of(herds: [Herd]) -> Seen {
  claim result.animals == herds.sum(herd => herd.exact_animals())
  claim herds.sum(herd => size_sum(herd.first)) <= result.animals
  claim herds.sum(herd => size_sum(herd.second)) <= result.animals
  claim result.animals
    <= herds.sum(herd => size_sum(herd.first)) + herds.sum(herd => size_sum(herd.second))

  Seen {
    herds: herds.size,
    by_both: herds.count(herd => herd.is_seen_by_both()),
    splits: herds.count(herd => herd.is_split()),
    animals: herds.sum(herd => herd.animals()),
  }
}

// In alphabetical order, with "unknown" last.
pub fn by_species(herds: [Herd]) -> List<(Species, Seen)> {
  herds
    .group_by(herd => herd.species)
    .map((species, group) => (species, total_of(group)))
    .sorted_by(((species, _)) => (species.names.is_empty(), species.text()))
}
