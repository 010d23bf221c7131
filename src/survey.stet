// Several drives by the same two rangers. Each is paired by itself, and then their herds are
// pooled.
import ./herds { Herd }
import ./matches { Tolerances }
import ./pairing { Pairing, combine }
import ./sightings { Sighting }

// A drive's length, and each ranger's sheet.
pub data Drive { metres: Int, first: List<Sighting>, second: List<Sighting> }

pub type Survey {
  pub readonly pairings: List<Pairing>,  // One for each drive, in order.
  pub readonly herds: List<Herd>,        // Those of all the drives.
  pub readonly metres: Int,              // The length of all the drives.
}

pub fn Survey.new(drives: [Drive], tolerances: Tolerances) -> Survey {
  pairings = drives.map(drive => combine(drive.first, drive.second, tolerances))
  herds = pairings.flat_map(pairing => pairing.herds)
  Survey { pairings, herds, metres: drives.sum(drive => drive.metres) }
}
