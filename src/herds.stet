// Combined herds. The pairing only proposes which sightings go together, and this module keeps the
// rules, so they hold whatever is proposed.
part proofs/herds

import ./earth { Position, centre_of }
import ./sightings { Sighting }
import ./species { Species }

pub type Ranger = first | second

// One herd, with each ranger's sightings of it.
pub type Herd {
  pub readonly species: Species,
  pub readonly first: List<Sighting>,
  pub readonly second: List<Sighting>,
}
  claim @first.size + @second.size > 0
  // Every sighting agrees with what the herd is taken to be.
  claim every sighting in @first { @species.is_within(sighting.species) }
  claim every sighting in @second { @species.is_within(sighting.species) }
  // It rules out no name that they all allow.
  claim every name: Text {
    if all_allow(@first, name) and all_allow(@second, name) { @species.allows(name) }
  }

spec fn all_allow(sightings: [Sighting], name: Text) -> Bool {
  every sighting in sightings { sighting.species.allows(name) }
}

pub spec fn could_be_one_species(first: [Sighting], second: [Sighting]) -> Bool {
  any name: Text { all_allow(first, name) and all_allow(second, name) }
}

pub proof fn incompatible_species_never_share_a_herd(herd: Herd, one: Sighting, other: Sighting) {
  require herd.first.has(one) or herd.second.has(one)
  require herd.first.has(other) or herd.second.has(other)

  claim one.species.names.is_empty()
    or other.species.names.is_empty()
    or any name in one.species.names { other.species.names.has(name) }
}

fn Herd.new(ranger: Ranger, sighting: Sighting) -> Herd {
  match ranger {
    :first => Herd { species: sighting.species, first: [sighting], second: [] }
    :second => Herd { species: sighting.species, first: [], second: [sighting] }
  }
}

// One herd of all these sightings. Returns none if there's no species that they could all be.
pub fn Herd.of(first: [Sighting], second: [Sighting]) -> Herd? {
  require first.size > 0

  claim (result is not none) == could_be_one_species(first, second)
  claim if result is some(herd) { herd.first == first and herd.second == second }

  Herd { species: try common_species(first, second), first: copy first, second: copy second }
}

// What all these sightings could be, or none if they're incompatible.
pub fn common_species(first: [Sighting], second: [Sighting]) -> Species? {
  require first.size > 0

  claim (result is not none) == could_be_one_species(first, second)
  claim if result is some(species) {
    every sighting in first + second { species.is_within(sighting.species) }
  }

  claim if result is some(species) {
    every name: Text {
      if all_allow(first, name) and all_allow(second, name) { species.allows(name) }
    }
  }

  sightings = first + second
  var species = first[0].species
  for at, sighting in sightings {
    invariant every done in sightings[..at] { species.is_within(done.species) }
    invariant every name: Text {
      if all_allow(sightings, name) { species.allows(name) }
    }

    species = try species.common_with(sighting.species)
  }

  species
}

// Returns none if the sighting is of an incompatible species.
fn Herd.joined_by(self, ranger: Ranger, sighting: Sighting) -> Herd? {
  claim (result is not none)
    == any name: Text { @species.allows(name) and sighting.species.allows(name) }

  species = try @species.common_with(sighting.species)
  prove species.allows(species.example())
  match ranger {
    :first => Herd { species, first: @first + [sighting], second: @second }
    :second => Herd { species, first: @first, second: @second + [sighting] }
  }
}

pub fn Herd.mirrored(self) -> Herd { Herd { species: @species, first: @second, second: @first } }

pub fn Herd.sightings(self) -> List<Sighting> { @first + @second }

pub fn Herd.sightings_by(self, ranger: Ranger) -> [Sighting] {
  match ranger {
    :first => @first
    :second => @second
  }
}

pub fn Herd.is_seen_by_both(self) -> Bool { @first.size > 0 and @second.size > 0 }

// True if the rangers matched it by hand.
pub fn Herd.is_marked(self) -> Bool {
  claim result
    == ((any sighting in @first { sighting.mark != "" })
      or any sighting in @second { sighting.mark != "" })

  @first.any(sighting => sighting.is_marked()) or @second.any(sighting => sighting.is_marked())
}

// True if the program took it for a herd that one ranger split in two.
pub fn Herd.is_split(self) -> Bool { not @is_marked() and (@first.size > 1 or @second.size > 1) }

pub fn animals_in(sightings: [Sighting]) -> Int { sightings.sum(sighting => sighting.size) }

// The larger of the two rangers' counts, since a hidden animal is likelier than an imagined one.
pub fn Herd.animals(self) -> Int { max(animals_in(@first), animals_in(@second)) }

// The same without overflow, for claims.
pub spec fn Herd.exact_animals(self) -> Int { max(size_sum(@first), size_sum(@second)) }

// The mean of the sightings' distances from the road, in whole metres.
pub fn Herd.off_road(self) -> Int {
  total = @first.sum(sighting => sighting.off_road) + @second.sum(sighting => sighting.off_road)
  total / (@first.size + @second.size)
}

pub fn Herd.position(self) -> Position {
  centre_of(@sightings().sorted().map(sighting => sighting.position))
}

// The reading at which either ranger first saw the herd.
pub fn Herd.odometer(self) -> Int {
  @sightings().map(sighting => sighting.odometer).min() else panic("a herd has a sighting")
}

// True if the herds hold each sighting of each sheet exactly once, on the right side, and no other.
pub spec fn accounts_for(herds: [Herd], first: [Sighting], second: [Sighting]) -> Bool {
  every sighting: Sighting {
    herds.sum(herd => herd.first.count_of(sighting)) == first.count_of(sighting)
      and herds.sum(herd => herd.second.count_of(sighting)) == second.count_of(sighting)
  }
}

// True if these are the same herds in the same order, but with the two rangers swapped.
pub spec fn is_mirror_of(one: [Herd], other: [Herd]) -> Bool {
  one.size == other.size and every at, herd in one {
    herd.species == other[at].species
      and herd.first == other[at].second
      and herd.second == other[at].first
  }
}

pub spec fn size_sum(sightings: [Sighting]) -> Int { sightings.sum(sighting => sighting.size) }

// True if each ranger's animals are the same in the herds as on their sheet.
pub spec fn keeps_animals(herds: [Herd], first: [Sighting], second: [Sighting]) -> Bool {
  herds.sum(herd => size_sum(herd.first)) == size_sum(first)
    and herds.sum(herd => size_sum(herd.second)) == size_sum(second)
}

// True if each of the herd's sightings is on its ranger's sheet with this label.
pub spec fn Herd.has_label(
  self,
  label: Int,
  first: [Sighting],
  second: [Sighting],
  labels: [Int],
) -> Bool {
  labels.size == first.size + second.size
    and (every sighting in @first {
      any at in 0..first.size { first[at] == sighting and labels[at] == label }
    })
    and every sighting in @second {
      any at in 0..second.size { second[at] == sighting and labels[first.size + at] == label }
    }
}

// True if all the sightings with this label could be of one species.
pub spec fn label_agrees(label: Int, sightings: [Sighting], labels: [Int]) -> Bool {
  labels.size == sightings.size and any name: Text {
    every at, sighting in sightings {
      if labels[at] == label { sighting.species.allows(name) }
    }
  }
}

// True if the two rangers' sightings share a herd wherever they share a label that agrees.
pub spec fn joins_labels(
  herds: [Herd],
  first: [Sighting],
  second: [Sighting],
  labels: [Int],
) -> Bool {
  labels.size == first.size + second.size and every one in 0..first.size {
    every other in 0..second.size {
      if labels[one] == labels[first.size + other]
          and label_agrees(labels[one], first + second, labels) {
        any herd in herds {
          herd.first.has(first[one]) and herd.second.has(second[other])
        }
      }
    }
  }
}

// Puts sightings that have the same label into one herd, as far as their species allow. `labels`
// has one for each of the first ranger's sightings, and then one for each of the second's.
pub fn gather(first: [Sighting], second: [Sighting], labels: [Int]) -> List<Herd> {
  require labels.size == first.size + second.size

  claim accounts_for(result, first, second), keeps_animals(result, first, second)
  claim every herd in result {
    any label: Int { herd.has_label(label, first, second, labels) }
  }

  claim joins_labels(result, first, second, labels)

  var herds = List<Herd>(), herd_by_label = Map<Int, Int>()
  for at, sighting in first {
    invariant accounts_for(herds, first[..at], []), keeps_animals(herds, first[..at], [])

    // Each sighting so far is in its label's herd, unless that label mixes species.
    invariant is_gathered(herds, herd_by_label, at, first, second, labels)

    spec (before, known) = (herds, herd_by_label)
    place(edit herds, herd_by_label.get_or_insert(labels[at], herds.size), :first, sighting)
    proof placing_gathers(before, known, herds, herd_by_label, at, first, second, labels)
  }

  for at, sighting in second {
    invariant accounts_for(herds, first, second[..at]), keeps_animals(herds, first, second[..at])
    invariant is_gathered(herds, herd_by_label, first.size + at, first, second, labels)

    label = labels[first.size + at]
    spec (before, known) = (herds, herd_by_label)
    place(edit herds, herd_by_label.get_or_insert(label, herds.size), :second, sighting)
    proof placing_gathers(
      before,
      known,
      herds,
      herd_by_label,
      first.size + at,
      first,
      second,
      labels,
    )
  }

  herds
}

// Adds the sighting to the herd at this index, or else starts a new herd with it.
fn place(edit herds: List<Herd>, at: Int, ranger: Ranger, sighting: Sighting) {
  claim is_placed(herds, old herds, at, ranger, sighting)
  claim every other: Sighting {
    herds.sum(herd => herd.first.count_of(other))
      == (old herds).sum(herd => herd.first.count_of(other))
        + (if ranger == :first and other == sighting { 1 } else { 0 })
  }

  claim every other: Sighting {
    herds.sum(herd => herd.second.count_of(other))
      == (old herds).sum(herd => herd.second.count_of(other))
        + (if ranger == :second and other == sighting { 1 } else { 0 })
  }

  claim herds.sum(herd => size_sum(herd.first))
    == (old herds).sum(herd => size_sum(herd.first))
      + (if ranger == :first { sighting.size } else { 0 })
  claim herds.sum(herd => size_sum(herd.second))
    == (old herds).sum(herd => size_sum(herd.second))
      + (if ranger == :second { sighting.size } else { 0 })

  if at < herds.size and herds[at].joined_by(ranger, sighting) is some(joined) {
    herds[at] = joined
  } else {
    herds.push(Herd(ranger, sighting))
  }
}
