# gamecount

Two rangers ride one counting route, and each notes the herds they see. `gamecount` places both
sheets on the map and pairs them, allowing for a herd that one ranger split in two or saw later
around a bend. It prints the combined count, each ranger's detection rate by distance, and an
estimate of the herds that both missed. It can also count a survey of several drives, and give each
species' density.

    stet build
    tmp/main example/route.csv example/ann.csv example/ben.csv --herds tmp/herds.csv --map tmp/map.svg

The example is a simulated drive. Its report has these lines:

    SEEN
    species     herds  by both  animals
    ...
    total seen     68       38      800

    DETECTION (a ranger's rate is their share of the herds that the other saw)
    from road  both  only ann  only ben   ann's rate   ben's rate
    0-100 m      11         4         3  79% (11/14)  73% (11/15)
    ...

    ESTIMATED (missed by both rangers, and not included in the seen totals)
    from road    herds  std. error  animals
    ...
    these bands    4.3         2.7       44
    No estimate for 400+ m: too little overlap. A band needs 7 herds seen by both.

## Input
The three files are CSV with a heading row. Columns may be in any order, and others are ignored.

The route has `odometer_km`, `latitude` and `longitude`, in driving order. The road is taken to run
straight between waypoints, so give one at each bend. A route is refused if two neighbouring
waypoints are further apart on the map than 1.25 times the distance driven between them, plus
1,000 metres. It's also refused if the distance driven between them is more than three times their
distance on the map, plus 1,000 metres. The message names both lines, since either may be the wrong
one. A smaller slip passes, as it can't be told from a real position or reading, so still check the
route on the map, and its length in the report's first line. A waypoint that repeats the last one's
reading or position is skipped, and isn't checked.

Each ranger's sheet has a row for each sighting, in any order:

| Column | Holds |
|-|-|
| `odometer_km` | the reading, which must be on the route |
| `species` | a name, a choice such as `kudu/nyala`, or `unknown` |
| `size` | the number of animals |
| `distance_m` | metres from the vehicle to the herd |
| `bearing` | degrees clockwise from true north, from -180 to 360 |
| `same_herd` | a mark, as below. The column may be left out |

A species is refused if the word just before or just after a slash is a single letter, a to z in
either case, as in `kudu w/ calf`, `impala m/f` or `n/a`. **Every other slash makes a choice, so write
each name in full, with no remarks:** `black rhino/white rhino`, and not `black/white rhino` or
`kudu cow/calf`.

A species is also refused if any of its names has no letter or digit in any script, as with a ditto
mark, or if it has a `?`. For a doubt, write a choice or `unknown`.

| Option | Default | Does |
|-|-|-|
| `--survey FOLDER` | | counts a survey, in place of the three files |
| `--herds FILE` | | saves the combined herds as CSV, with the lines of the sheets that each came from |
| `--map FILE` | | saves an SVG map, whose herds are numbered as in that list |
| `--bearings-from vehicle` | `north` | takes 0 as straight ahead, and 90 as to the right |
| `--tolerance METRES` | 100 | sets how far apart two nearby sightings of one herd may be placed |
| `--max-lag METRES` | 1000 | sets how much further on the other ranger may see the same herd, and how far apart one ranger's rows with a mark may be |
| `--bands EDGES` | `100,200,400` | divides the distances from the road. Fewer bands have more overlap each |
| `--min-overlap HERDS` | 7 | sets how many herds both must see in a band for an estimate |

It exits with 1 for a mistake in a file, 2 for a wrong command line or a file that it can't read,
and 3 if it can't write its output.

## Marking sightings as one herd
If the rangers compare sheets and know that certain sightings were one herd, they can give them the
same mark in the column `same_herd`. **Add marks only after the drive, and change nothing else on the
sheets,** since the estimate needs independent sightings.

    odometer_km,species,size,distance_m,bearing,same_herd
    1.0,impala,30,80,90,A
    3.0,zebra,6,150,270,

If Ben's three rows of 10 impala are marked `A` too, they and Ann's 30 are one herd of 30.

- A mark is any text with a letter or digit in any script, so a ditto mark or a dash is refused. Marks
  are compared exactly once the spaces around them are dropped, so `A` isn't `a`. A blank cell is no
  mark. In a survey, each drive has its own marks.
- All of a drive's sightings with one mark are one herd, however many they are, and however much their
  counts and places differ. Unmarked sightings are paired among themselves.
- A mark must be on both sheets, and its sightings must be able to be one species: `kudu` can share a
  mark with `kudu/nyala` or `unknown`, but not with `zebra`. Neither ranger's species wins. A mark
  that breaks this rule is refused: the count exits with 1 and names a line that has the mark, and
  nothing else is printed or saved.
- A mark is refused in the same way if two of its rows on one sheet have readings more than
  `--max-lag` apart. So give each herd its own mark, and leave the cell blank for none. One ranger's
  rows may be any distance from the other's.
- Within that distance, a ranger's rows with one mark are added up as parts, so **a herd that one
  ranger noted twice is doubled.**
- A marked herd is seen by both, and its animals, place and distance from the road are worked out as
  for any herd. The report doesn't count it as a split, but says `They matched 2 herds by hand.`
- A heading is this column if its letters and digits alone spell `sameherd`, in any case, as in
  `Same Herd` or `same-herd`. Two such headings are refused as repeated. Under any other heading the
  marks are ignored, so **check that the report has the line `They matched`.**

## The estimate
In each band, missed herds = (seen only by one) × (seen only by the other) / (seen by both + 1),
which is Chapman's formula. Missed animals are those herds times the mean size of the band's herds
that only one ranger saw. This assumes that the rangers worked independently. A herd that's hidden
from both, as in thick bush, leaves no trace in the overlap, so the estimate tends to be low.

It's lower still where herds of one species are close together. Two neighbours that were each seen
by one ranger get paired, which overstates the overlap and the detection rates. On simulated drives
with one species, the estimate is about 20% low at 5 herds a kilometre, and 40% low at 10, while the
seen herds are within 5%. The standard error leaves this out, so the report warns of it.

A herd that both rangers saw is doubtful if any of its sightings could pair with one of the other
ranger's that's in a different herd, whoever saw that herd. That goes by place, lag, species and
counts, with the options given, and possible splits don't count. A marked herd is never doubtful, and
makes no other herd doubtful, but it's among those seen by both. If any band has an estimate, and
more than a quarter of the herds seen by both are doubtful, the report ends with a line like this:

    The estimate may be low: 67% (2/3) of the herds seen by both could be paired another way.

Its counts are for the whole drive, including bands with no estimate. It changes no figure, nor the
exit code. On simulated 40 km drives of one species, it appears on about 3% at one herd a kilometre,
and 98% at five. An estimate with no warning can still be low.

NOTES.md has the rules for pairing.

## A survey
One drive seldom has enough overlap for a species, so the same two rangers' drives can be counted
together.

    tmp/main --survey example --bands 200,400 --herds tmp/herds.csv

The folder's `drives.csv` has exactly three columns, in any order: `route`, and one headed with each
ranger's name. Each row is a drive, numbered from 1, and its paths are relative to the folder.

    route,ann,ben
    route.csv,ann.csv,ben.csv
    route.csv,day2/ann.csv,day2/ben.csv

A route may be driven again. But a sheet that's listed twice, by any path, is a mistake in
`drives.csv`. So is a path that leaves the folder, a blank cell, wrong or repeated headings, or no
drives. Then nothing is printed or saved but the message.

Each drive is paired by itself, with the options given. The herds of all the drives are then counted
and estimated together, and the warning adds up each drive's two counts. `--herds` saves each drive's
own list in turn, with a first column `drive`. A survey has no `--map`. Its report has one more
section, before any warning:

    Game count of 2 drives, 50 km in all, with bearings from true north
    ...
    DENSITY (animals in each species' strip, on both sides of the road)
    species     strip  seen  missed  seen/km2  missed/km2
    wildebeest  200 m   375       0     18.75        0.00
    No density for gemsbok, giraffe, kudu, springbok, zebra: too little overlap.
    Left out: 65 animals of uncertain species.

- A species' herds are those whose combined species is that one name. Those that remain a choice or
  `unknown` are left out, at any distance.
- Its strip runs out from the road, band by band, and stops before the first band where fewer than
  `--min-overlap` of its own herds were seen by both. It never includes the last band, which has no
  far edge. If the first band falls short, the species has no density.
- `seen` is its animals in the strip. `missed` adds up the rounded missed animals of each of the
  strip's bands, worked out from this species' herds alone.
- Each is divided by the area, which is twice the strip times the length of all the drives, including
  those where it wasn't seen. A drive's length is between the two readings in its own report's
  heading. Halves are rounded up.

Mind these limits when you set a quota:
- A herd that's seen on two drives counts in both, so the seen totals aren't a population.
- A density holds only near the road. Animals may be scarcer or commoner beyond the strip.
- A density that barely has enough overlap tends to be high, since a lucky count is likelier to reach
  the minimum.

## What's proved, and what's only tested
The proofs start once the files are read and the sightings are placed, and stop at the figures, before
they're printed or saved. They hold for every run that finishes. They take distances as the program
measures them, and bands as it makes them from `--bands`. Both of those are only tested.

Proved of a drive:
- No count is made on a route with a leg over either limit, on the map or on the odometer. A leg runs
  between the waypoints that are kept, so this says nothing of one that's skipped.
- Every sighting is in exactly one combined herd, under the ranger who noted it.
- Sightings of incompatible species are never in the same herd.
- A marked herd is seen by both, and holds all the sightings with its mark and no others.
- The check on marks refuses a drive exactly when a mark is on only one sheet, its sightings can't be
  one species, or two of them on one sheet are more than the lag apart. No count is made with such a
  mark. Swapping the rangers doesn't change whether that check refuses.
- Two sightings that could pair, by the rule in NOTES.md, are never both left alone, even in a crowd.
  At least one is in a herd that both rangers saw, though perhaps with another partner. Rounding may
  decide for two that are exactly at the limit on distance.
- In an unmarked herd, each of one ranger's sightings is within the allowed distance and lag of each
  of the other's.
- Swapping the rangers changes no seen total, species' row or estimate.
- The seen animals are at least what either ranger noted, and at most what the two noted together.
- Each species' row counts just the herds of that species, and the rows add up to the total seen.
- Each herd is in exactly one band, and the bands' counts add up to the herds seen.
- A band gets an estimate exactly when its overlap reaches the minimum. Its missed herds, their
  variance and its missed animals follow the formulas, rounded. The total is the sum of just those
  bands, and there's no total if no band has an estimate.
- The warning that the estimate may be low is due exactly when its rule says, and its two counts are
  right. Swapping the rangers changes neither the warning nor its counts.

Proved of a survey:
- Its herds are exactly those of its drives counted one by one, so each sighting is in just one. Its
  totals and its estimate follow the same rules as a drive's.
- The warning follows its rule, with the drives' counts added up.
- Each species that's certain gets its strip, and its seen and missed animals, by the rules above,
  from its own herds alone. The animals left out are just those of uncertain species. The division by
  the area is rounded as above.
- Reordering the drives changes no seen total, species' row or estimate, and none of the figures that
  a density is made from. Nor does swapping the rangers' columns, unless a drive's two sheets have the
  very same sightings on the same lines. That case is only tested.

Only tested:
- Reading the options and the files, and passing them to the proved code. That includes which
  waypoints are skipped, that a good route is accepted, which species and marks are refused as they're
  read, which heading has the marks, finding the mistakes in `drives.csv`, and each refusal's line and
  exit code.
- Each sighting's place and distance from the road, and each drive's length.
- The detection rates, the standard error as the root of the variance, and all that's printed or
  saved. On generated drives and surveys, the figures are compared with a plain model, which is told
  which sightings were put together. Positions are tested by examples only.
- That reordering `drives.csv` keeps the warning.
- That unmarked sightings are paired just as if the marked rows weren't there.
- That an unmarked herd is no more than a pair or a split, that its rangers' counts are close enough,
  and that both parts of a split join it. The possible pairs and splits are compared with trying every
  two and three sightings, and the search for the best of them with trying every choice. Either may
  fall short only where the report warns of a crowd.
- Whether the right sightings are paired. On each of ten simulated drives of 20,000 herds, at least
  99% of the seen herds are rebuilt exactly, and the estimate of missed herds is within 9% of the
  truth, and usually below it. On a simulated survey of 500 drives, the densities add up to within 10%
  of the truth. These simulations have two herds a kilometre, of six species. Their rangers are
  independent, and their herds stand still.

Checked at run time: an output is never saved over an input. It's proved that no file is changed
without that check against all three inputs, or in a survey against each file that was read. Another
program could still swap a file between the check and the save. An output can replace any file that
this count doesn't read, even another drive's sheet.
