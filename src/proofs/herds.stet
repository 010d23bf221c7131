// Why `gather` follows its labels.
part of herds

// True if the sightings before `done` are in the herds of their labels, and no herd mixes labels.
spec fn is_gathered(
  herds: [Herd],
  herd_by_label: Map<Int, Int>,
  done: Int,
  first: [Sighting],
  second: [Sighting],
  labels: [Int],
) -> Bool {
  0 <= done <= labels.size
    and labels.size == first.size + second.size
    and (every herd in herds {
      any label: Int { herd.has_label(label, first, second, labels) }
    })
    and (every label, at in herd_by_label {
      0 <= at < herds.size and herds[at].has_label(label, first, second, labels)
    })
    and (every label, at in herd_by_label {
      every other, its_at in herd_by_label { at != its_at or label == other }
    })
    and every index in 0..done {
      herd_by_label.get(labels[index]) is some(at)
        and if label_agrees(labels[index], first + second, labels) {
          herds[at].has_index(index, first, second)
        }
    }
}

spec fn Herd.has_index(self, index: Int, first: [Sighting], second: [Sighting]) -> Bool {
  0 <= index < first.size + second.size
    and if index < first.size {
      @first.has(first[index])
    } else {
      @second.has(second[index - first.size])
    }
}

// True if the sighting joined the herd at this index, or else couldn't and started a new one.
spec fn is_placed(
  after: [Herd],
  before: [Herd],
  at: Int,
  ranger: Ranger,
  sighting: Sighting,
) -> Bool {
  if 0 <= at < before.size and any name: Text {
    before[at].species.allows(name) and sighting.species.allows(name)
  } {
    after.size == before.size
      and (every other, herd in before { other == at or after[other] == herd })
      and after[at].adds(before[at].first, before[at].second, ranger, sighting)
  } else {
    after.size == before.size + 1
      and (every other, herd in before { after[other] == herd })
      and after[before.size].adds([], [], ranger, sighting)
  }
}

spec fn Herd.adds(
  self,
  first: [Sighting],
  second: [Sighting],
  ranger: Ranger,
  sighting: Sighting,
) -> Bool {
  match ranger {
    :first => @first == first + [sighting] and @second == second
    :second => @first == first and @second == second + [sighting]
  }
}

// One turn of either loop. `before` and `known` are the herds and the map as the turn found them.
proof fn placing_gathers(
  before: [Herd],
  known: Map<Int, Int>,
  herds: [Herd],
  herd_by_label: Map<Int, Int>,
  index: Int,
  first: [Sighting],
  second: [Sighting],
  labels: [Int],
) {
  require is_gathered(before, known, index, first, second, labels), index < labels.size
  require herd_by_label.get(labels[index]) == (known.get(labels[index]) else before.size)
  require every other: Int {
    other == labels[index] or herd_by_label.get(other) == known.get(other)
  }

  require is_placed(
    herds,
    before,
    herd_by_label[labels[index]],
    if index < first.size { :first } else { :second },
    (first + second)[index],
  )

  claim is_gathered(herds, herd_by_label, index + 1, first, second, labels)

  spec label = labels[index]
  spec at = herd_by_label[label]
  spec sighting = (first + second)[index]
  prove herds[at].has_label(label, first, second, labels)
  prove if at < before.size and label_agrees(label, first + second, labels) {
    any name: Text {
      before[at].species.allows(name) and sighting.species.allows(name)
    }
  }

  prove every other, herd in before {
    every earlier in 0..index {
      if herd.has_index(earlier, first, second) { herds[other].has_index(earlier, first, second) }
    }
  }
}

pub proof fn accounting_keeps_animals(herds: [Herd], first: [Sighting], second: [Sighting]) {
  require accounts_for(herds, first, second)
  claim keeps_animals(herds, first, second)

  spec ours = herds.flat_map(herd => herd.first)
  spec theirs = herds.flat_map(herd => herd.second)
  pooling_keeps_sums(herds)
  prove is_permutation(ours, first)
  prove is_permutation(theirs, second)
}

proof fn pooling_keeps_sums(herds: [Herd]) {
  claim accounts_for(herds, herds.flat_map(herd => herd.first), herds.flat_map(herd => herd.second))
  claim keeps_animals(
    herds,
    herds.flat_map(herd => herd.first),
    herds.flat_map(herd => herd.second),
  )

  if herds.size > 0 { pooling_keeps_sums(herds[..herds.size - 1]) }
}
