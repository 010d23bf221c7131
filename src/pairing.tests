import ./samples { Notes, marked_sheet, sheet, sheet_of }

// For each herd, the rows of each sheet that it holds, counting from 1.
fn rows(first: [Str], second: [Str]) -> Text {
  herds = combine(sheet(first), sheet(second), Tolerances {}).herds
  herds.map(herd => "{row_numbers(herd.first)}:{row_numbers(herd.second)}").join(" ")
}

fn row_numbers(sightings: [Sighting]) -> Text {
  sightings.map(sighting => "{sighting.line - 1}").sorted().join("+")
}

test "herds come in route order, whatever the order of the rows" {
  first = ["8,zebra,9,100,90", "1,kudu,4,100,90"]
  expect rows(first, ["5,eland,2,50,90", "1,kudu,5,110,85"]) == "2:2 :1 1:"
}

test "empty sheets are fine" {
  expect rows([], []) == ""
  expect rows([], ["1,kudu,4,100,90"]) == ":1"
}

test "a herd that one ranger split in two is one herd" {
  parts = ["1,impala,7,100,80", "1.1,impala,5,120,110"]
  expect rows(["1,impala,12,100,90"], parts) == "1:1+2"
  expect rows(parts, ["1,impala,12,100,90"]) == "1+2:1"
}

// The rows of the other ranger's sheet that join the one sighting.
fn partners(one: Str, others: [Str]) -> Text {
  herds = combine(sheet([one]), sheet(others), Tolerances {}).herds
  herds.filter(herd => herd.first.size == 1).map(herd => row_numbers(herd.second)).join(" ")
}

test "a split is found behind any number of nearer small herds" {
  strays = List.filled(each(0..=30), "1,gnu,1,105,90"[..])
  expect partners("1,gnu,40,100,90", ["1,gnu,22,120,90", "1,gnu,18,130,90"] + strays) == "1+2"
}

test "a sighting with too many possible splits to try is pointed out" {
  // Each of the threes makes a split with each of the sevens.
  (threes, sevens, crowds) = each((5, 6, 0), (1, 30, 0), (1, 31, 1))
  parts = List.filled(threes, "1,gnu,3,100,90"[..]) + List.filled(sevens, "1,gnu,7,100,90"[..])
  expect combine(sheet(["1,gnu,10,100,90"]), sheet(parts), Tolerances {}).crowded.size == crowds
}

test "of two candidates, the nearer in place or in size is chosen" {
  one = "1,kudu,10,100,90"
  expect partners(one, ["1,kudu,10,60,90", "1,kudu,10,110,90"]) == "2"
  expect partners(one, ["1,kudu,10,90,90", "1,kudu,10,140,90"]) == "1"
  expect partners(one, ["1,kudu,11,100,90", "1,kudu,20,100,90"]) == "1"
  expect partners(one, ["1,kudu,8,100,90", "1,kudu,11,100,90"]) == "2"
}

test "of two possible splits, the nearer in place or in size is chosen" {
  (whole, part) = ("1,gnu,20,100,90", "1,gnu,13,100,90")
  expect partners(whole, [part, "1,gnu,7,50,90", "1,gnu,7,110,90"]) == "1+3"
  expect partners(whole, [part, "1,gnu,7,90,90", "1,gnu,7,150,90"]) == "1+2"
  expect partners(whole, ["1,gnu,7,90,90", "1,gnu,7,105,90", "1,gnu,13,130,90"]) == "2+3"
  expect partners(whole, ["1,gnu,7,95,90", "1,gnu,7,110,90", "1,gnu,13,130,90"]) == "1+3"
  expect partners(whole, [part, "1,gnu,4,100,90", "1,gnu,7,100,90"]) == "1+3"
  expect partners(whole, [part, "1,gnu,7,100,90", "1,gnu,10,100,90"]) == "1+2"
}

test "the worst fit that's allowed is still one herd" {
  expect rows(["1,kudu,4,50,90"], ["1,kudu,12,178,90"]) == "1:1"
}

test "two herds that both rangers told apart stay two" {
  first = ["1,impala,12,100,90", "1,impala,5,150,90"]
  expect rows(first, ["1,impala,9,100,90", "1,impala,5,150,90"]) == "2:2 1:1"
}

test "one ranger's sightings don't merge by themselves" {
  expect rows(["1,kudu,4,100,90", "1,kudu,4,100,90"], []) == "1: 2:"
}

test "a herd seen later around a bend is one herd" {
  expect rows(["9.7,kudu,4,400,90"], ["10.4,kudu,4,300,180"]) == "1:1"
}

test "a row of herds pairs up although one odometer was read late" {
  first = ["1,kudu,4,100,90", "1.15,kudu,4,100,90"]
  expect rows(first, ["1.1,kudu,4,100,90", "1.25,kudu,4,100,90"]) == "1:1 2:2"
}

test "in a crowd that's too dense to search, two that could pair aren't left apart" {
  first = sheet([
    "1.1,gnu,4,30,90", "1.2,gnu,3,90,90", "1.2,gnu,3,90,90", "1.2,gnu,3,150,90", "1.2,gnu,4,30,90",
    "1.2,gnu,4,60,90", "1.2,gnu,6,150,90",
  ])
  second = sheet([
    "1.2,gnu,2,90,90", "1.2,gnu,2,120,90", "1.2,gnu,2,270,90", "1.2,gnu,3,150,90",
    "1.2,gnu,3,210,90", "1.2,gnu,4,180,90", "1.2,gnu,4,240,90", "1.2,gnu,6,30,90",
    "1.2,gnu,12,90,90", "1.2,gnu,12,150,90",
  ])
  combined = combine(first, second, Tolerances {})
  expect combined.crowded.size == 1

  lone = combined.herds.filter(herd => not herd.is_seen_by_both())
  (ours, theirs) = (lone.flat_map(herd => herd.first), lone.flat_map(herd => herd.second))
  expect find_matches(ours, theirs, Tolerances {}).matches.is_empty()
}

test "identical sheets agree on every herd" (notes: Notes) {
  herds = combine(sheet_of(notes), sheet_of(notes), Tolerances {}).herds
  expect herds.size == notes.size
  expect herds.all(herd => herd.first.size == 1 and herd.second.size == 1)
}

test "a herd is one sighting, a pair or a split" (first: Notes, second: Notes) {
  for herd in combine(sheet_of(first), sheet_of(second), Tolerances {}).herds {
    expect (herd.first.size, herd.second.size) is (1, 0..=2) | (0..=2, 1)
  }
}

fn outline(first: Notes, second: Notes) -> List<Text> {
  combine(sheet_of(first), sheet_of(second), Tolerances {}).herds
    .map(herd => "{herd.species.text()} {herd.animals()} {herd.off_road()} {herd.sightings().size}")
}

test "neither the rows' order nor the rangers' changes the herds" (first: Notes, second: Notes) {
  expect outline(first, second) == outline(first.reversed(), second)
  expect outline(first, second) == outline(second, first)
}

test "a herd isn't counted twice for a difference in its name that can't be seen" {
  name = each("grant's\u{a0}gazelle", "grant's gazelle\u{200b}", "grant\u{2019}s gazelle")
  expect rows(["1,grant's gazelle,4,100,90"], ["1,{name},4,100,90"]) == "1:1"
}

test "a marked herd doesn't sway how the other sightings are paired" (first: Notes, second: Notes) {
  // It comes first on one sheet, and last on the other.
  (ours, theirs) = each(("0", "2"), ("2", "0"))
  combined = combine(
    sheet_of(first) + marked_sheet(["{ours},kudu,4,60,90,A", "1,kudu,4,60,90,A"]),
    sheet_of(second) + marked_sheet(["{theirs},kudu,4,60,90,A"]),
    Tolerances {},
  )
  alone = combine(sheet_of(first), sheet_of(second), Tolerances {})
  expect combined.herds.filter(herd => not herd.is_marked()) == alone.herds
  expect combined.crowded == alone.crowded
}
