import ./samples { Notes, sheet, sheet_of }

// For each herd, the rows of each sheet that it holds, counting from 1.
fn rows(first: [Str], second: [Str]) -> Text {
  herds = combine(sheet(first), sheet(second), Tolerances {}).herds
  herds.map(herd => "{row_numbers(herd.first)}:{row_numbers(herd.second)}").join(" ")
}

fn row_numbers(sightings: [Sighting]) -> Text {
  sightings.map(sighting => "{sighting.line - 1}").sorted().join("+")
}

test "herds come in route order, whatever the order of the rows" {
  first = ["8,zebra,9,100,90", "1,kudu,4,100,90"]
  expect rows(first, ["5,eland,2,50,90", "1,kudu,5,110,85"]) == "2:2 :1 1:"
}

test "empty sheets are fine" {
  expect rows([], []) == ""
  expect rows([], ["1,kudu,4,100,90"]) == ":1"
}

test "a herd that one ranger split in two is one herd" {
  parts = ["1,impala,7,100,80", "1.1,impala,5,120,110"]
  expect rows(["1,impala,12,100,90"], parts) == "1:1+2"
  expect rows(parts, ["1,impala,12,100,90"]) == "1+2:1"
}

test "two herds that both rangers told apart stay two" {
  first = ["1,impala,12,100,90", "1,impala,5,150,90"]
  expect rows(first, ["1,impala,9,100,90", "1,impala,5,150,90"]) == "2:2 1:1"
}

test "one ranger's sightings don't merge by themselves" {
  expect rows(["1,kudu,4,100,90", "1,kudu,4,100,90"], []) == "1: 2:"
}

test "a herd seen later around a bend is one herd" {
  expect rows(["9.7,kudu,4,400,90"], ["10.4,kudu,4,300,180"]) == "1:1"
}

test "a row of herds pairs up although one odometer was read late" {
  first = ["1,kudu,4,100,90", "1.15,kudu,4,100,90"]
  expect rows(first, ["1.1,kudu,4,100,90", "1.25,kudu,4,100,90"]) == "1:1 2:2"
}

test "identical sheets agree on every herd" (notes: Notes) {
  herds = combine(sheet_of(notes), sheet_of(notes), Tolerances {}).herds
  expect herds.size == notes.size
  expect herds.all(herd => herd.first.size == 1 and herd.second.size == 1)
}

test "a herd is one sighting, a pair or a split" (first: Notes, second: Notes) {
  for herd in combine(sheet_of(first), sheet_of(second), Tolerances {}).herds {
    expect (herd.first.size, herd.second.size) is (1, 0..=2) | (0..=2, 1)
  }
}

fn outline(first: Notes, second: Notes) -> List<Text> {
  combine(sheet_of(first), sheet_of(second), Tolerances {}).herds
    .map(herd => "{herd.species.text()} {herd.animals()} {herd.off_road()} {herd.sightings().size}")
}

test "neither the rows' order nor the rangers' changes the herds" (first: Notes, second: Notes) {
  expect outline(first, second) == outline(first.reversed(), second)
  expect outline(first, second) == outline(second, first)
}
