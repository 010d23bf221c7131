// Several drives by the same two rangers. Each is paired by itself, and their herds are pooled.
import ./herds { Herd }
import ./matches { Tolerances }
import ./pairing { Pairing, combine }
import ./route { Route }
import ./sightings { Sighting }

// A route, and each ranger's sheet.
pub data Drive { route: Route, first: List<Sighting>, second: List<Sighting> }

pub type Survey {
  pub readonly pairings: List<Pairing>,  // One for each drive, in order.
  pub readonly herds: List<Herd>,        // Those of all the drives.
  pub readonly metres: Int,              // The length of all the drives.
}

pub fn Survey.new(drives: [Drive], tolerances: Tolerances) -> Survey {
  pairings = drives.map(drive => combine(drive.first, drive.second, tolerances))
  herds = pairings.flat_map(pairing => pairing.herds)
  Survey { pairings, herds, metres: drives.sum(drive => drive.route.end() - drive.route.start()) }
}
