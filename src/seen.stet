// Totals of what the rangers wrote down. Nothing here is estimated.
import ./herds { Herd, size_sum }
import ./species { Species }

pub data Seen { herds: Int, by_both: Int, splits: Int, by_hand: Int, animals: Int }

pub spec fn Seen.describes(self, herds: [Herd]) -> Bool {
  @herds == herds.size
    and @by_both == herds.count(herd => herd.first.size > 0 and herd.second.size > 0)
    and @splits
      == herds.count(herd => not herd.is_marked() and (herd.first.size > 1 or herd.second.size > 1))
    and @by_hand == herds.count(herd => herd.is_marked())
    and @animals == herds.sum(herd => herd.exact_animals())
}

pub fn total_of(herds: [Herd]) -> Seen {
  claim result.describes(herds)
  claim herds.sum(herd => size_sum(herd.first)) <= result.animals
  claim herds.sum(herd => size_sum(herd.second)) <= result.animals
  claim result.animals
    <= herds.sum(herd => size_sum(herd.first)) + herds.sum(herd => size_sum(herd.second))

  Seen {
    herds: herds.size,
    by_both: herds.count(herd => herd.is_seen_by_both()),
    splits: herds.count(herd => herd.is_split()),
    by_hand: herds.count(herd => herd.is_marked()),
    animals: herds.sum(herd => herd.animals()),
  }
}

// In alphabetical order, with "unknown" last.
pub fn by_species(herds: [Herd]) -> List<(Species, Seen)> {
  claim every herd in herds {
    any row in result { row.0 == herd.species }
  }

  claim every row in result {
    row.1.herds > 0 and row.1.describes(herds.filter(herd => herd.species == row.0))
  }

  claim result.sum(row => row.1.herds) == herds.size
  claim result.sum(row => row.1.by_both)
    == herds.count(herd => herd.first.size > 0 and herd.second.size > 0)
  claim result.sum(row => row.1.animals) == herds.sum(herd => herd.exact_animals())

  groups = herds.group_by(herd => herd.species)
  rows = groups.map((species, group) => (species, total_of(group)))
  proof sum_by_groups(herds, herd => herd.species, groups, _ => 1)
  proof sum_by_groups(
    herds,
    herd => herd.species,
    groups,
    herd => if herd.first.size > 0 and herd.second.size > 0 { 1 } else { 0 },
  )
  proof sum_by_groups(herds, herd => herd.species, groups, herd => herd.exact_animals())
  spec entries = groups.entry_list()
  prove rows.size == entries.size
  prove every at, row in rows { row.1.describes(entries[at].value) }
  prove rows.map(row => row.1.herds) == entries.map(entry => entry.value.sum(_ => 1))
  prove rows.map(row => row.1.by_both)
    == entries.map(
      entry => entry.value.sum(herd => if herd.first.size > 0 and herd.second.size > 0 {
        1
      } else {
        0
      })
    )
  prove rows.map(row => row.1.animals)
    == entries.map(entry => entry.value.sum(herd => herd.exact_animals()))
  prove rows.sum(row => row.1.herds) == herds.size
  prove rows.sum(row => row.1.by_both)
    == herds.count(herd => herd.first.size > 0 and herd.second.size > 0)
  prove rows.sum(row => row.1.animals) == herds.sum(herd => herd.exact_animals())
  rows.sorted_by(((species, _)) => (species.names.is_empty(), species.text()))
}
