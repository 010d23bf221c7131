import ./samples { marked_sheet }

// Each herd's species, and the lines of each sheet that it holds.
fn outline(first: [Str], second: [Str], max_lag: Size = 1000) -> List<Text> {
  (ours, theirs) = (marked_sheet(first), marked_sheet(second))
  check_marks(ours, theirs, max_lag)
  marked_herds(ours, theirs, max_lag)
    .map(herd => "{herd.species.text()} {lines(herd.first)}:{lines(herd.second)}")
}

fn lines(sightings: [Sighting]) -> Text { sightings.map(sighting => "{sighting.line}").join("+") }

test "a mark's sightings are one herd, however many, and as far apart as the lag allows" {
  first = ["1,kudu/nyala,1,50,90,A", "1,kudu,1,50,90,", "19,unknown,900,2000,0,A"]
  second = ["5,kudu,3,50,90,A", "6,kudu/eland,3,50,90,A", "1,kudu,1,50,90,", "7,kudu,3,50,90,A"]
  expect outline(first, second, 18_000) == ["kudu 2+4:2+3+5"]
  expect outline(first, second, 17_999) fails BadMark { ranger: :first, .. }
}

test "the lag limits a mark's furthest rows on one sheet, and not just its neighbours" {
  chain = ["9,gnu,5,50,90,", "1.6,gnu,5,50,90,A", "2.2,gnu,5,50,90,A", "1,gnu,5,50,90,A"]
  message = `same_herd "A" is at km 1 and km 2.2, further apart than --max-lag (1,000 m)`
  mistake = BadInput { line: 3, message }
  expect outline(chain, ["1.6,gnu,5,50,90,A"]) fails BadMark { ranger: :first, mistake }
  expect outline(["1.6,gnu,5,50,90,A"], chain) fails BadMark { ranger: :second, mistake }
}

test "marks are compared exactly" {
  (one, other) = each(("A", "a"), ("1", "01"), ("1", "1.0"), ("a b", "a  b"))
  rows = ["1,gnu,5,50,90,{one}", "1,gnu,5,50,90,{other}"]
  expect outline([rows[0], rows[1]], [rows[1], rows[0]]) == ["gnu 2:3", "gnu 3:2"]
}

test "a mark must be on both sheets, however often it's on one" {
  both = ["1,gnu,5,50,90,A"]
  extra = ["1,gnu,5,50,90,A", "3,gnu,5,50,90,B", "2,gnu,5,50,90,B"]
  mistake = BadInput { line: 3, message: `same_herd "B" isn't on the other ranger's sheet` }
  expect outline(extra, both) fails BadMark { ranger: :first, mistake }
  expect outline(both, extra) fails BadMark { ranger: :second, mistake }
  expect outline([], both) fails BadMark { ranger: :second, .. }
}

test "a mark can't join incompatible species" {
  (one, two, other, names) = each(
    ("kudu", "kudu", "zebra", "kudu, zebra"),
    ("kudu", "zebra", "unknown", "kudu, zebra, unknown"),
    ("kudu/nyala", "eland/nyala", "eland/kudu", "kudu/nyala, eland/nyala, eland/kudu"),
  )
  message = "same_herd \"A\" is on species that can't be one herd: {names}"
  expect outline(
    ["1,{one},5,50,90,A", "1,{two},5,50,90,A"],
    ["1,{other},5,50,90,A"],
  ) fails BadMark { ranger: :first, mistake: BadInput { line: 2, message } }
}
