// Several drives by the same two rangers. Each is paired by itself, and their herds are pooled.
import ./herds { Herd, accounts_for }
import ./marks { has_sound_marks }
import ./matches { Tolerances }
import ./pairing { Pairing, combine }
import ./route { Route }
import ./sightings { Sighting }

// A route, and each ranger's sheet.
pub data Drive { route: Route, first: List<Sighting>, second: List<Sighting> }

pub type Survey {
  pub readonly pairings: List<Pairing>,  // One for each drive, in order.
  pub readonly herds: List<Herd>,        // Those of all the drives.
  pub readonly metres: Int,              // The length of all the drives.
}
  claim @herds == @pairings.flat_map(pairing => pairing.herds)

pub spec fn are_checked(drives: [Drive], tolerances: Tolerances) -> Bool {
  every drive in drives { has_sound_marks(drive.first, drive.second, tolerances.lag) }
}

pub fn Survey.new(drives: [Drive], tolerances: Tolerances) -> Survey {
  proved require are_checked(drives, tolerances)

  claim result.pairings.size == drives.size
  claim every at, drive in drives {
    result.pairings[at] == combine(drive.first, drive.second, tolerances)
  }

  claim result.metres == drives.sum(drive => drive.route.end() - drive.route.start())

  // No sighting is lost or counted twice, and none changes hands.
  claim accounts_for(
    result.herds,
    drives.flat_map(drive => drive.first),
    drives.flat_map(drive => drive.second),
  )

  pairings = drives.map(drive => combine(drive.first, drive.second, tolerances))
  herds = pairings.flat_map(pairing => pairing.herds)
  proof pooling_keeps_sightings(pairings, drives)
  Survey { pairings, herds, metres: drives.sum(drive => drive.route.end() - drive.route.start()) }
}

proof fn pooling_keeps_sightings(pairings: [Pairing], drives: [Drive]) {
  require pairings.size == drives.size
  require every at, drive in drives { accounts_for(pairings[at].herds, drive.first, drive.second) }

  claim accounts_for(
    pairings.flat_map(pairing => pairing.herds),
    drives.flat_map(drive => drive.first),
    drives.flat_map(drive => drive.second),
  )

  if drives.size > 0 {
    spec last = drives.size - 1
    pooling_keeps_sightings(pairings[..last], drives[..last])
  }
}
