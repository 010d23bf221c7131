import ./herds { gather }
import ./samples { route_text, sheet }

fn drawn(first: [Str], second: [Str], labels: [Int]) -> Text {
  herds = gather(sheet(first), sheet(second), labels)
  route_map(Route.read(route_text), herds, Names("a&b", "c"))
}

test "north is up, east is right, and the route fills the page" {
  svg = drawn([], [], [])
  expect svg.contains(`points="50,950 50,50 950,50"`)
  expect svg.contains(">km 0<") and svg.contains(">km 20<") and svg.contains(">1 km<")
}

test "each herd has a dot in its rangers' colour, and each sighting has a line" {
  svg = drawn(["5,kudu,1,1000,90", "8,gnu,1,100,90"], ["5,kudu,1,1000,90"], [0, 1, 0])
  expect svg.count("<circle") == 2 and svg.count(`opacity="0.6"`) == 3
  expect svg.contains("<title>Herd 1 at km 5: 1 kudu</title>")
  expect svg.contains("cx=\"140\" cy=\"500\" r=\"3\" fill=\"{both_colour}\"")
  expect svg.contains("cx=\"59\" cy=\"230\" r=\"3\" fill=\"{first_colour}\"")
}

test "the second ranger's herds and lines have their own colour, as the legend says" {
  svg = drawn(["5,kudu,1,1000,90"], ["5,kudu,1,1000,90", "8,gnu,1,100,90"], [0, 0, 1])
  expect svg.contains("cx=\"59\" cy=\"230\" r=\"3\" fill=\"{second_colour}\"")
  expect svg.count("stroke=\"{first_colour}\"") == 1
    and svg.count("stroke=\"{second_colour}\"") == 2
  expect svg.contains("{first_colour}\">● only a&amp;b<")
    and svg.contains("{second_colour}\">● only c<")
}

test "a dot lies between its sightings, and each line starts where its ranger was" {
  svg = drawn(["5,kudu,1,1000,90"], ["6,kudu,1,2000,90"], [0, 0])
  expect svg.contains(`x1="50" y1="500" x2="140" y2="500"`)
  expect svg.contains(`x1="50" y1="410" x2="230" y2="410"`)
  expect svg.contains(`cx="185" cy="455"`)
}

test "the scale bar is as long as it says" {
  // The route's 10 km take 900 pixels.
  svg = drawn([], [], [])
  expect svg.contains(">1 km<") and svg.contains(`<line x1="810" x2="900"`)
}

test "names can't break the markup" {
  svg = drawn(["5,<script>,1,100,90"], [], [0])
  expect svg.contains("&lt;script&gt;") and svg.contains("only a&amp;b")
}

expect [0.2, 1.9, 2.0, 49.0, 50.0, 1500.0].map(limit => round_length(limit))
  == [1, 1, 2, 20, 50, 1000]

test "a character that XML forbids doesn't spoil the map" {
  forbidden = each("\u{fffe}", "\u{ffff}")
  expect not drawn(["5,kudu{forbidden},1,100,90"], [], [0]).contains(forbidden)
}
