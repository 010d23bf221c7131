// What a report or a list of herds is made from.
import ./herds { Herd }
import ./pairing { Pairing }
import ./route { Route }
import ./survey { Survey }

// A single drive isn't kept as a survey of one, since pooling would copy all its herds.
pub type Count = drive(read Route, [Pairing; 1]) | survey(Survey)

// One for each drive, in order.
pub fn Count.pairings(self) -> [Pairing] {
  match self {
    :drive(_, pairings) => pairings
    :survey(survey) => survey.pairings
  }
}

// Those of all the drives.
pub fn Count.herds(self) -> [Herd] {
  claim result == @pairings().flat_map(pairing => pairing.herds)

  match self {
    :drive(_, pairings) => pairings[0].herds
    :survey(survey) => survey.herds
  }
}
