import random
import ./pairing { combine }
import ./samples { Kind, sheet }

fn members(first: [Str], second: [Str], tolerances: Tolerances = Tolerances {}) -> List<List<Int>> {
  find_matches(sheet(first), sheet(second), tolerances).matches.map(found => found.members).sorted()
}

fn is_pair(one: Str, other: Str, tolerances: Tolerances = Tolerances {}) -> Bool {
  members([one], [other], tolerances) == [[0, 1]]
}

fn is_split(whole: Int, one: Int, other: Int) -> Bool {
  parts = ["1,impala,{one},100,80", "1,impala,{other},100,100"]
  members(["1,impala,{whole},100,90"], [parts[0], parts[1]]).has([0, 1, 2])
}

test "the tolerance grows with the distance" {
  expect is_pair("1,kudu,4,50,90", "1,kudu,4,175,90")
  expect not is_pair("1,kudu,4,50,90", "1,kudu,4,180,90")
  expect is_pair("1,kudu,4,500,90", "1,kudu,4,750,90")
  expect not is_pair("1,kudu,4,500,90", "1,kudu,4,765,90")
  expect is_pair("1,kudu,4,50,90", "1,kudu,4,180,90", Tolerances { position: 110 })
}

test "with no tolerance, identical sightings on the road still match" {
  expect is_pair("1,kudu,4,0,0", "1,kudu,4,0,0", Tolerances { position: 0, lag: 0 })
}

test "herds on opposite sides of the road don't match" {
  expect not is_pair("1,kudu,4,100,90", "1,kudu,4,100,270")
}

test "a herd seen later around a bend matches, up to the lag" {
  (before, after) = ("9.7,kudu,4,400,90", "10.4,kudu,4,300,180")
  expect is_pair(before, after) and is_pair(after, before)
  expect is_pair(before, after, Tolerances { lag: 700 })
  expect is_pair(after, before, Tolerances { lag: 700 })
  expect not is_pair(before, after, Tolerances { lag: 699 })
  expect not is_pair(after, before, Tolerances { lag: 699 })
}

test "a herd may drift while the vehicle drives on" {
  expect is_pair("9.7,kudu,4,400,90", "10.4,kudu,4,72,180")
  expect not is_pair("9.7,kudu,4,400,90", "10.4,kudu,4,70,180")
}

test "counts may differ threefold" {
  expect is_pair("1,kudu,4,100,90", "1,kudu,12,100,90")
  expect not is_pair("1,kudu,4,100,90", "1,kudu,13,100,90")
}

test "only compatible species match" {
  expect not is_pair("1,kudu,4,100,90", "1,nyala,4,100,90")
  expect is_pair("1,kudu/nyala,4,100,90", "1,nyala,4,100,90")
  expect members(["1,unknown,8,100,90"], ["1,kudu,4,100,90", "1,zebra,4,100,90"])
    == [[0, 1], [0, 2]]
}

test "a split's parts add up to about the whole" {
  expect is_split(12, 7, 5) and is_split(12, 4, 4) and is_split(12, 8, 7) and is_split(2, 1, 1)
  expect not is_split(12, 4, 3) and not is_split(12, 12, 1) and not is_split(12, 10, 4)
}

test "either ranger may be the one who split a herd" {
  expect members(["1,impala,7,100,80", "1,impala,5,100,100"], ["1,impala,12,100,90"])
    == [[0, 1, 2], [0, 2], [1, 2]]
}

// The rest is a plain version of the rules in NOTES.md, which tries every two and three sightings.

// The gap between the two as a share of what's allowed, or none if they can't be the same herd.
fn plain_misfit(one: Sighting, other: Sighting, tolerances: Tolerances) -> F64? {
  road = (one.odometer - other.odometer).abs()
  allowed = F64(tolerances.position) + F64(one.distance + other.distance) / 8.0 + 0.1 * F64(road)
  gap = one.position.distance_to(other.position)
  if road > tolerances.lag or gap > allowed or not share_a_species([one, other]) { return none }
  gap / allowed
}

fn share_a_species(sightings: [Sighting]) -> Bool {
  ["kudu", "nyala"].any(name => sightings.all(sighting => {
    sighting.species.text() == "unknown" or sighting.species.text().contains(name)
  }))
}

fn plain_matches(first: [Sighting], second: [Sighting], tolerances: Tolerances) -> List<List<Int>> {
  all = first + second
  var found = List<List<Int>>()
  for at, one in all {
    near = List
      .filled_by(all.size, other => other)
      .filter(other => (other < first.size) != (at < first.size))
      .filter(other => plain_misfit(one, all[other], tolerances) is not none)
    for other in near {
      size = all[other].size
      if at < other and size <= 3 * one.size and one.size <= 3 * size { found.push([at, other]) }
    }

    for a in near {
      for b in near {
        if a < b and is_plain_split(one, all[a], all[b]) { found.push([at, a, b].sorted()) }
      }
    }
  }

  found.sorted()
}

fn is_plain_split(whole: Sighting, one: Sighting, other: Sighting) -> Bool {
  sum = one.size + other.size
  share_a_species([whole, one, other])
    and [one, other].all(part => (sum - whole.size).abs() < (part.size - whole.size).abs())
    and 2 * max(sum, whole.size) <= 3 * min(sum, whole.size)
}

fn random_sheet(edit rng: random.Rng, max_rows: Int) -> List<Sighting> {
  var rows = List<Text>()
  for _ in 0..rng.below(max_rows + 1) {
    species = Kind.all[rng.below(Kind.all.size)].text
    rows.push("1.{rng.below(4)},{species},{1 + rng.below(16)},{rng.below(300)},{rng.below(180)}")
  }

  sheet(rows.map(row => row[..])).sorted()
}

test "the matches are all those that the rules allow, unless there's a warning" (seed: u64) {
  var rng = random.new(seed)
  first = random_sheet(edit rng, each(2, 30))
  second = random_sheet(edit rng, 30)
  tolerances = Tolerances { position: 1 + rng.below(300), lag: 100 * rng.below(4) }
  found = find_matches(first, second, tolerances).matches.map(one => one.members).sorted()
  allowed = plain_matches(first, second, tolerances)
  expect found == allowed.filter(members => found.has(members))
  expect found == allowed or not combine(first, second, tolerances).crowded.is_empty()
}

// The sighting that the other ranger split, or none for a pair.
fn whole_of(members: [Int], first_size: Int) -> Int? {
  [low, middle, high] = members else return none
  if middle < first_size { high } else { low }
}

test "only a split is left out, and only for over 30 nearer ones of the same herd" (seed: u64) {
  var rng = random.new(seed)
  first = random_sheet(edit rng, 30)
  second = random_sheet(edit rng, 30)
  all = first + second
  tolerances = Tolerances { position: 1 + rng.below(300), lag: 100 * rng.below(4) }
  candidates = find_matches(first, second, tolerances)
  found = Set.of(candidates.matches.map(one => one.members))
  allowed = plain_matches(first, second, tolerances)
  for key, group in allowed.group_by(members => whole_of(members, first.size)) {
    kept = group.filter(members => found.has(members))
    whole = key else {
      expect kept == group
      continue
    }

    expect candidates.crowded.has(whole) == (group.size > 30)
    expect kept.size >= min(group.size, 31)
    by_nearness = group.sorted_by(members => {
      parts = members.filter(member => member != whole)
      (
        furthest_misfit(all[whole], parts.map(part => all[part]), tolerances),
        not found.has(members),
      )
    })

    expect by_nearness[..kept.size].sorted() == kept
  }
}

fn furthest_misfit(whole: Sighting, parts: [Sighting], tolerances: Tolerances) -> F64 {
  parts.filter_map(part => plain_misfit(whole, part, tolerances)).max() else panic("it's near")
}
