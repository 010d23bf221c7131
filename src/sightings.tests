import ./rows { BadInput }
import ./samples { route_text, sheet, sheet_header }

test "a sighting is placed by its distance and bearing" {
  kudu = sheet(["2,Kudu,4,200,30"])[0]
  offset = Position(0.0, 0.0).offset_to(kudu.position)
  expect (offset.east.round(), offset.north.round()) == (100.0, 2173.0)
  expect (kudu.size, kudu.distance, kudu.off_road, kudu.line) == (4, 200, 100, 2)
}

test "a bearing from the vehicle turns with the road" {
  text = "{sheet_header}5,kudu,4,200,-90\n15,kudu,4,200,-90"
  turned = read_sightings(text, Route.read(route_text), :vehicle)
  for at, expected in sheet(["5,kudu,4,200,270", "15,kudu,4,200,0"]) {
    expect turned[at].position.distance_to(expected.position) < 0.1
  }
}

test "a herd ahead is measured from where the road will pass it" {
  expect sheet(["9.7,kudu,4,500,53.13"])[0].off_road == 0
}

test "the route's ends and the extremes of each column are accepted" {
  expect sheet(["0,kudu,1,0,-180", "20,kudu,1000000000,20000000,360"]).size == 2
  expect sheet([]).is_empty()
}

test "a sighting off the route is refused" {
  expect sheet(["1,kudu,4,200,90", "20.1,kudu,4,200,90"]) fails BadInput {
    line: some(3),
    message: `odometer_km must be on the route, from 0 to 20, not "20.1"`,
  }
}

test "a bad cell is refused" {
  row = each(
    ",kudu,4,9,0",
    "1,,4,9,0",
    "1,kudu,0,9,0",
    "1,kudu,2.5,9,0",
    "1,kudu,4,-1,0",
    "1,kudu,4,9,361",
    "1,kudu,4,9,NE",
  )
  expect sheet([row]) fails BadInput { line: some(2), .. }
}
