import ./detection { Edges }
import ./doubt { Doubt, doubt_about }
import ./estimate { Estimate, MinOverlap }
import ./samples { route_text, sheet }

fn drive(first: [Str], second: [Str]) -> Drive {
  Drive { route: Route.read(route_text), first: sheet(first), second: sheet(second) }
}

// Both rangers see each of these herds.
fn agreed(rows: [Str]) -> Drive { drive(rows, rows) }

fn doubt_in(drives: [Drive], min_overlap: MinOverlap) -> Doubt? {
  survey = Survey(drives, Tolerances {})
  estimate = Estimate(survey.herds, Edges.standard().bands(), min_overlap)
  doubt_about(estimate, survey.pairings, Tolerances {})
}

test "sightings on different drives never pair, and every drive adds its length" {
  zebra = "1,zebra,12,50,90"
  survey = Survey([drive([zebra], []), drive([], []), drive([], [zebra])], Tolerances {})
  expect survey.herds.map(herd => (herd.first.size, herd.second.size)) == [(1, 0), (0, 1)]
  expect survey.pairings.map(pairing => pairing.herds.size) == [1, 0, 1]
  expect survey.metres == 60_000
}

test "a herd isn't doubtful for being at the same place on another drive" {
  expect doubt_in([agreed(["1,gnu,5,50,90"]), agreed(["1,gnu,5,50,90"])], 1) is none
}

test "the warning goes by the sums of the drives' counts, and by the pooled estimate" {
  close = agreed(["1,gnu,10,50,90", "1.1,gnu,20,50,90"])
  apart = agreed(["1,gnu,5,50,90", "3,gnu,5,50,90", "5,gnu,5,50,90"])
  expect doubt_in([close, apart, close], 7) == Doubt { doubtful: 4, by_both: 7 }
  expect doubt_in([close, apart, close], 8) is none
  expect doubt_in([close, apart, apart], 7) is none  // A quarter isn't enough.
}
