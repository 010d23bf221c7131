// Says when the estimate may be low. Close herds get paired by mistake, which overstates the
// overlap, and the sign of it is that their sightings could have been paired another way.
import ./estimate { Estimate }
import ./herds { Herd, Ranger }
import ./matches { Tolerances, can_pair, is_possible_pair }
import ./pairing { Pairing }
import ./sightings { Sighting }

// How many herds both rangers saw, and how many of those could be paired another way.
pub data Doubt { doubtful: Size, by_both: Size }

// A sighting, and the index of its herd.
data Member { sighting: read Sighting, herd: Int }

// The rule in README.md, for the herd at this index.
pub spec fn is_doubtful(at: Int, herds: [Herd], tolerances: Tolerances) -> Bool {
  0 <= at < herds.size
    and herds[at].first.size > 0
    and herds[at].second.size > 0
    and not herds[at].is_marked()
    and any elsewhere in 0..herds.size {
      elsewhere != at
        and not herds[elsewhere].is_marked()
        and (can_pair_across(herds[at].first, herds[elsewhere].second, tolerances)
          or can_pair_across(herds[at].second, herds[elsewhere].first, tolerances))
    }
}

pub spec fn can_pair_across(ours: [Sighting], theirs: [Sighting], tolerances: Tolerances) -> Bool {
  any one in ours {
    any other in theirs { can_pair(one, other, tolerances) }
  }
}

pub spec fn doubtful_in(herds: [Herd], tolerances: Tolerances) -> Int {
  range_list(0, herds.size).count(at => is_doubtful(at, herds, tolerances))
}

// Returns none if the report needs no warning. Sightings on different drives can't pair, so each
// drive's herds are counted by themselves.
pub fn doubt_about(estimate: Estimate, drives: [Pairing], tolerances: Tolerances) -> Doubt? {
  spec in_doubt = drives.sum(drive => doubtful_in(drive.herds, tolerances))
  spec shared =
    drives.sum(drive => drive.herds.count(herd => herd.first.size > 0 and herd.second.size > 0))
  claim (result is not none)
    == (estimate.by_band.any(row => row.missed is not none) and 4 * in_doubt > shared)
  claim if result is some(doubt) { doubt.doubtful == in_doubt and doubt.by_both == shared }

  if estimate.total is none { return none }
  doubtful = drives.sum(drive => count_doubtful(drive.herds, tolerances))
  by_both = drives.sum(drive => drive.herds.count(herd => herd.is_seen_by_both()))
  if 4 * doubtful > by_both { Doubt { doubtful, by_both } } else { none }
}

fn count_doubtful(herds: [Herd], tolerances: Tolerances) -> Size {
  claim result == doubtful_in(herds, tolerances)

  first = sheet_of(:first, herds)
  second = sheet_of(:second, herds)
  var doubtful = 0
  for at, herd in herds {
    invariant doubtful == range_list(0, at).count(done => is_doubtful(done, herds, tolerances))

    if not herd.is_seen_by_both() or herd.is_marked() { continue }
    is_in_doubt = herd.first.any(sighting => has_rival(sighting, at, second, tolerances))
      or herd.second.any(sighting => has_rival(sighting, at, first, tolerances))
    if is_in_doubt { doubtful += 1 }
  }

  doubtful
}

// One ranger's sightings, in order along the route. Those of marked herds are nobody's rivals.
fn sheet_of(ranger: Ranger, herds: [Herd]) -> List<Member> {
  claim is_in_route_order(result)
  claim every member in result {
    0 <= member.herd < herds.size
      and not herds[member.herd].is_marked()
      and herds[member.herd].sightings_by(ranger).has(member.sighting)
  }

  claim every at, herd in herds {
    every sighting in herd.sightings_by(ranger) {
      herd.is_marked() or any member in result { member.herd == at and member.sighting == sighting }
    }
  }

  var sheet = List<Member>()
  for at, herd in herds {
    if herd.is_marked() { continue }
    for sighting in herd.sightings_by(ranger) { sheet.push(Member { sighting, herd: at }) }
  }

  sheet.sort_by(member => member.sighting.odometer)
  sheet
}

spec fn is_in_route_order(sheet: [Member]) -> Bool {
  every later in 0..sheet.size {
    every earlier in 0..later {
      sheet[earlier].sighting.odometer <= sheet[later].sighting.odometer
    }
  }
}

// True if the sighting could pair with one on the other ranger's sheet that's outside its herd.
fn has_rival(sighting: Sighting, herd: Int, sheet: [Member], tolerances: Tolerances) -> Bool {
  proved require is_in_route_order(sheet)

  claim result == any other in sheet {
    other.herd != herd and can_pair(sighting, other.sighting, tolerances)
  }

  odometer = sighting.odometer
  start = sheet.partition_point(other => odometer - other.sighting.odometer > tolerances.lag)
  end = sheet.partition_point(other => other.sighting.odometer - odometer <= tolerances.lag)
  sheet[start..end].any(
    other => other.herd != herd and is_possible_pair(sighting, other.sighting, tolerances)
  )
}
