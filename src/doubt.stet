// Says when the estimate may be low. Close herds get paired by mistake, which overstates the
// overlap, and the sign of it is that their sightings could have been paired another way.
import ./estimate { Estimate }
import ./herds { Herd }
import ./matches { Tolerances, is_possible_pair }
import ./sightings { Sighting }

// How many herds both rangers saw, and how many of those could be paired another way.
pub data Doubt { doubtful: Size, by_both: Size }

// A sighting, and the index of its herd.
data Member { sighting: read Sighting, herd: Int }

// Returns none if the report needs no warning.
pub fn doubt_about(estimate: Estimate, herds: [Herd], tolerances: Tolerances) -> Doubt? {
  if estimate.total is none { return none }
  doubtful = count_doubtful(herds, tolerances)
  by_both = herds.count(herd => herd.is_seen_by_both())
  if 4 * doubtful > by_both { Doubt { doubtful, by_both } } else { none }
}

fn count_doubtful(herds: [Herd], tolerances: Tolerances) -> Size {
  var first = List<Member>(), second = List<Member>()
  for at, herd in herds {
    for sighting in herd.first { first.push(Member { sighting, herd: at }) }
    for sighting in herd.second { second.push(Member { sighting, herd: at }) }
  }

  first.sort_by(member => member.sighting.odometer)
  second.sort_by(member => member.sighting.odometer)

  var doubtful = 0
  for at, herd in herds {
    if not herd.is_seen_by_both() { continue }
    if herd.first.any(sighting => has_rival(sighting, at, second, tolerances))
        or herd.second.any(sighting => has_rival(sighting, at, first, tolerances)) {
      doubtful += 1
    }
  }

  doubtful
}

// True if the sighting could pair with one on the other ranger's sheet that's outside its herd.
fn has_rival(sighting: Sighting, herd: Int, sheet: [Member], tolerances: Tolerances) -> Bool {
  odometer = sighting.odometer
  start = sheet.partition_point(other => odometer - other.sighting.odometer > tolerances.lag)
  end = sheet.partition_point(other => other.sighting.odometer - odometer <= tolerances.lag)
  sheet[start..end].any(
    other => other.herd != herd and is_possible_pair(sighting, other.sighting, tolerances)
  )
}
