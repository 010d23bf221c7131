import ./herds { gather }
import ./samples { Notes, sheet, sheet_of }
import ./matches { Tolerances }
import ./pairing

test "edges rise from above 0" {
  expect Edges.read("50, 300").map(edges => edges.bands().map(band => band.text()).join(", "))
    == "0-50 m, 50-300 m, 300+ m"
  expect Edges.read(each("", "0,100", "100,100", "200,100", "1.5", "100,")) is none
}

test "a herd on an edge is in the further band" {
  herds = gather(sheet(["1,kudu,4,99,90", "2,kudu,4,100,90", "3,kudu,4,400,90"]), [], [0, 1, 2])
  expect Edges.standard().bands().map(band => overlap_in(band, herds).only_first) == [1, 1, 0, 1]
}

test "a ranger is judged by what the other saw" {
  first = sheet(["1,kudu,4,50,90", "2,kudu,5,50,90", "3,kudu,6,50,90"])
  second = sheet(["1,kudu,2,50,90", "1,kudu,2,50,90", "4,kudu,7,50,90"])
  overlap = overlap_in(Band { from: 0, to: 100 }, gather(first, second, [0, 1, 2, 0, 0, 3]))
  expect overlap == Overlap { both: 1, only_first: 2, only_second: 1, lone_animals: 18 }
  expect overlap.first_rate().text() == "50% (1/2)"
  expect overlap.second_rate().text() == "33% (1/3)"
}

expect Rate { seen: 2, out_of: 3 }.text() == "67% (2/3)"
expect Rate { seen: 0, out_of: 0 }.text() == "-"

test "every herd is counted in one band" (first: Notes, second: Notes) {
  herds = pairing.combine(sheet_of(first), sheet_of(second), Tolerances {}).herds
  overlaps = Edges { metres: [60, 90, 180] }.bands().map(band => overlap_in(band, herds))
  expect overlaps.sum(overlap => overlap.both + overlap.only_first + overlap.only_second)
    == herds.size
}
