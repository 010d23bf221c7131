import ./rows { BadInput }
import ./samples { marked_sheet, route_text, sheet, sheet_header }

test "a sighting is placed by its distance and bearing" {
  kudu = sheet(["2,Kudu,4,200,30"])[0]
  offset = Position(0.0, 0.0).offset_to(kudu.position)
  expect (offset.east.round(), offset.north.round()) == (100.0, 2173.0)
  expect (kudu.size, kudu.distance, kudu.off_road, kudu.line) == (4, 200, 100, 2)
}

test "a bearing from the vehicle turns with the road" {
  text = "{sheet_header}5,kudu,4,200,-90\n15,kudu,4,200,-90"
  turned = read_sightings(text, Route.read(route_text), :vehicle)
  for at, expected in sheet(["5,kudu,4,200,270", "15,kudu,4,200,0"]) {
    expect turned[at].position.distance_to(expected.position) < 0.1
  }
}

test "a herd ahead is measured from where the road will pass it" {
  expect sheet(["9.7,kudu,4,500,53.13"])[0].off_road == 0
}

test "the road is searched for twice the noted distance's drive" {
  // A hairpin: north for a kilometre, 300 m east, and back south. Both herds are on the way back.
  route = Route.read(
    "odometer_km,latitude,longitude\n0,0,0\n1,0.008993,0\n1.3,0.008993,0.002698\n2.3,0,0.002698"
  )
  text = "{sheet_header}0.85,kudu,4,300,90\n0.8,kudu,4,300,90"
  expect read_sightings(text, route, :north).map(sighting => sighting.off_road) == [0, 100]
}

test "readings and distances are rounded to the metre" {
  expect sheet(["1.0014,kudu,4,10.4,90", "1.0016,kudu,4,10.6,90"])
      .map(sighting => (sighting.odometer, sighting.distance))
    == [(1001, 10), (1002, 11)]
}

test "a sighting before the route's start is refused" {
  route = Route.read("odometer_km,latitude,longitude\n10,0,0\n11,0.009,0\n")
  expect read_sightings("{sheet_header}9.999,kudu,4,200,90", route, :north) fails BadInput {
    line: some(2),
    message: `odometer_km must be on the route, from 10 to 11, not "9.999"`,
  }
}

test "the route's ends and the extremes of each column are accepted" {
  expect sheet(["0,kudu,1,0,-180", "20,kudu,1000000000,20000000,360"]).size == 2
  expect sheet([]).is_empty()
}

test "a sighting off the route is refused" {
  expect sheet(["1,kudu,4,200,90", "20.1,kudu,4,200,90"]) fails BadInput {
    line: some(3),
    message: `odometer_km must be on the route, from 0 to 20, not "20.1"`,
  }
}

test "a bad cell is refused" {
  row = each(
    ",kudu,4,9,0",
    "1,,4,9,0",
    "1,kudu,0,9,0",
    "1,kudu,2.5,9,0",
    "1,kudu,4,-1,0",
    "1,kudu,4,9,361",
    "1,kudu,4,9,NE",
  )
  expect sheet([row]) fails BadInput { line: some(2), .. }
}

test "two ditto marks don't swallow the row between them" {
  noted = """
    odometer_km,species,size,distance_m,bearing,notes
    1,kudu,4,100,90,grazing
    2,kudu,5,100,90,"
    3,kudu,6,100,90,"
    """
  expect read_sightings(noted, Route.read(route_text), :north) fails BadInput { line: some(3), .. }
  expect sheet(["1,kudu,4,100,90", `2,",5,100,90`, `3,",6,100,90`]) fails BadInput {
    line: some(3),
    ..,
  }
}

test "a mark is its cell's text, without the spaces around it" {
  (cell, mark) = each(
    (" A ", "A"),
    ("a", "a"),
    ("07", "07"),
    ("\tby  the dam\u{a0}", "by  the dam"),
    (`"1, left"`, "1, left"),
  )
  expect marked_sheet(["1,kudu,4,100,90,{cell}"])[0].mark == "{mark}"
}

test "a blank cell is no mark, and the same as having no column" {
  blank = each("", "  ", "\u{a0}", `""`)
  expect marked_sheet(["1,kudu,4,100,90,{blank}"]) == sheet(["1,kudu,4,100,90"])
  expect not sheet(["1,kudu,4,100,90"])[0].is_marked()
}

test "the column of marks may be anywhere and in any case, but only once" {
  route = Route.read(route_text)
  expect read_sightings("Same_Herd,{sheet_header}A,1,kudu,4,100,90", route, :north)[0].mark == "A"
  expect read_sightings("same_herd,same_herd,{sheet_header}", route, :north) fails BadInput {
    line: some(1),
    message: "two columns have the same name",
  }

  expect read_sightings("same_herd,species,size,distance_m,bearing", route, :north) fails BadInput {
    line: none,
    message: "no odometer_km column: the first row must name odometer_km, species, size, distance_m, bearing",
  }
}

test "ditto marks under a mark are refused" {
  expect marked_sheet([
    "1,kudu,4,100,90,A",
    `2,kudu,5,100,90,"`,
    `3,kudu,6,100,90,"`,
  ]) fails BadInput { line: some(3), .. }
}

// What a person might type as a name or a mark, or as a part of one.
table Piece    | text: Str  | is_letter_or_digit: Bool {
  latin        | "ox"       | true
  cyrillic     | "з"        | true
  chinese      | "象"       | true
  digit        | "7"        | true
  arabic_digit | "٣"        | true
  ditto        | "\""       | false
  curly_ditto  | "”"        | false
  ditto_sign   | "\u{3003}" | false
  apostrophe   | "'"        | false
  comma        | ","        | false
  dash         | "-"        | false
  underscore   | "_"        | false
  arrow        | "↑"        | false
  question     | "?"        | false
  accent       | "\u{301}"  | false
  hidden       | "\u{200b}" | false
  space        | " "        | false
  no_break     | "\u{a0}"   | false
}

type Pieces = List<Piece> where it.size <= 4
type Names = List<Pieces> where 1 <= it.size <= 2

fn typed(pieces: [Piece]) -> Text { pieces.map(piece => piece.text).join("") }

fn quoted(cell: Str) -> Text { "\"{cell.replace(`"`, `""`)}\"" }

// Reads a row as a spreadsheet saves it. It's none if the row is refused.
fn saved_sighting(species: Str, mark: Str) -> Sighting? {
  sightings = marked_sheet(["1,{quoted(species)},4,100,90,{quoted(mark)}"]) catch e {
    expect e.line == 2
    return none
  }

  sightings[0]
}

test "a species is read just if each name has a letter or digit, and none has a ?" (names: Names) {
  text = each("", "unknown/") + names.map(name => typed(name)).join("/")
  expect (saved_sighting(text, "") is not none)
    == names.all(name => name.any(piece => piece.is_letter_or_digit) and not name.has(:question))
}

test "a mark is read just if it has a letter or digit, and a blank cell is none" (mark: Pieces) {
  is_marked = saved_sighting("kudu", typed(mark))?.is_marked()
  if mark.all(piece => piece is :space | :no_break) {
    expect is_marked == false
  } else if mark.any(piece => piece.is_letter_or_digit) {
    expect is_marked == true
  } else {
    expect is_marked is none
  }
}

// Some pieces that are typed before, between or after the letters of a heading.
type Gap = Int where 0 <= it <= 8
type Insertions = List<(Gap, Piece)> where it.size <= 3

// The letters of "sameherd", with the pieces put in, and quoted as a spreadsheet saves it.
fn heading_with(insertions: Insertions, letters: Str) -> Text {
  var heading = ""
  for gap in 0..=8 {
    heading += typed(insertions.filter(((at, _)) => at == gap).map(((_, piece)) => piece))
    if gap < 8 { heading.push(letters[gap]) }
  }

  quoted(heading)
}

fn spells_same_herd(insertions: Insertions) -> Bool {
  insertions.all(((_, piece)) => not piece.is_letter_or_digit)
}

test "the marks are under the one heading whose letters and digits spell sameherd" (
  one: Insertions,
  other: Insertions,
) {
  headings = "{heading_with(one, "sameherd")},{heading_with(other, each("SameHerd", "SAMEHERD"))}"
  text = "{headings},{sheet_header}A,B,1,kudu,4,100,90".replace(",", each(",", ";"))
  route = Route.read(route_text)
  if spells_same_herd(one) and spells_same_herd(other) {
    expect read_sightings(text, route, :north) fails BadInput {
      line: some(1),
      message: "two columns have the same name",
    }
  } else {
    expect read_sightings(text, route, :north)[0].mark
      == if spells_same_herd(one) { "A" } else if spells_same_herd(other) { "B" } else { "" }
  }
}

test "the other headings must still be spelt exactly" {
  (column, typed_as) = each(("odometer_km", "odometer km"), ("distance_m", "distance-m"))
  route = Route.read(route_text)
  expect read_sightings(sheet_header.replace(column, typed_as), route, :north) fails BadInput {
    line: none,
    ..,
  }

  expect read_sightings("{typed_as},{sheet_header}x,1,kudu,4,100,90", route, :north)
    == sheet(["1,kudu,4,100,90"])
}
