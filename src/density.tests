import ./matches { Tolerances }
import ./pairing { combine }
import ./samples { sheet }

// Both rangers see the `shared` herds, and each sees some more alone.
fn herds_of(shared: [Str], only_first: [Str] = [], only_second: [Str] = []) -> List<Herd> {
  combine(sheet(shared + only_first), sheet(shared + only_second), Tolerances {}).herds
}

fn strips(herds: [Herd], min_overlap: MinOverlap = 1) -> List<(Text, Strip?)> {
  strips_by_species(herds, Edges.standard(), min_overlap).map(row => (row.0.text(), row.1))
}

test "a strip stops at the first thin band, though a further one has enough overlap" {
  herds = herds_of(["1,gnu,5,50,90", "3,gnu,7,300,90"], ["5,gnu,9,150,90"])
  expect strips(herds) == [("gnu", Strip { metres: 100, seen: 5, missed: 0 })]
}

test "a strip never includes the last band, nor a herd on its own far edge" {
  herds = herds_of(["1,gnu,1,50,90", "3,gnu,2,100,90", "5,gnu,4,399,90", "7,gnu,8,400,90"])
  expect strips(herds) == [("gnu", Strip { metres: 400, seen: 7, missed: 0 })]
}

test "other species lend no overlap and no missed animals" {
  herds = herds_of(
    ["1,kudu,5,50,90", "3,kudu,5,50,90", "5,eland,5,50,90", "7,kudu/nyala,5,50,90"],
    ["2,kudu,3,50,90", "4,eland,50,50,90"],
    ["6,kudu,9,50,90", "8,unknown,50,500,90"],
  )
  expect strips(herds, 2) == [("eland", none), ("kudu", Strip { metres: 100, seen: 22, missed: 2 })]
  expect uncertain_animals(herds) == 55
}

test "missed animals are rounded in each band, and then added" {
  // Half an animal is missed in each band.
  herds = herds_of(
    ["1,gnu,1,50,90", "3,gnu,1,150,90"],
    ["5,gnu,1,50,90", "7,gnu,1,150,90"],
    ["8,gnu,1,50,90", "9,gnu,1,150,90"],
  )
  expect strips(herds) == [("gnu", Strip { metres: 200, seen: 6, missed: 2 })]
}

test "a density's halves are rounded up" {
  strip = Strip { metres: 100, seen: 0, missed: 0 }
  expect strip.hundredths_per_km2(2, 16_000) == 63
  expect strip.hundredths_per_km2(2, 16_001) == 62
}
