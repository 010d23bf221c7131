# gamecount

Two rangers ride one counting route, and each notes the herds they see. `gamecount` places both
sheets on the map and pairs them, allowing for a herd that one ranger split in two or saw later
around a bend. It prints the combined count, each ranger's detection rate by distance, and an
estimate of the herds that both missed.

    stet build
    tmp/main example/route.csv example/ann.csv example/ben.csv --herds tmp/herds.csv --map tmp/map.svg

The example is a simulated drive. Its report has these lines:

    SEEN
    species     herds  by both  animals
    ...
    total seen     68       38      800

    DETECTION (a ranger's rate is their share of the herds that the other saw)
    from road  both  only ann  only ben   ann's rate   ben's rate
    0-100 m      11         4         3  79% (11/14)  73% (11/15)
    ...

    ESTIMATED (missed by both rangers, and not included in the seen totals)
    from road    herds  std. error  animals
    ...
    these bands    4.3         2.7       44
    No estimate for 400+ m: too little overlap. A band needs 7 herds seen by both.

## Input
The three files are CSV with a heading row. Columns may be in any order, and others are ignored.

The route has `odometer_km`, `latitude` and `longitude`, in driving order. The road is taken to run
straight between waypoints, so give one at each bend. A route is refused if two neighbouring
waypoints are further apart on the map than 1.25 times the distance driven between them, plus
1,000 metres. The message names both lines, since either may be the wrong one. A smaller slip can't
be told from a real position, so still check the route on the map.

Each ranger's sheet has a row for each sighting, in any order:

| Column | Holds |
|-|-|
| `odometer_km` | the reading, which must be on the route |
| `species` | a name, a choice such as `kudu/nyala`, or `unknown` |
| `size` | the number of animals |
| `distance_m` | metres from the vehicle to the herd |
| `bearing` | degrees clockwise from true north, from -180 to 360 |

| Option | Default | Does |
|-|-|-|
| `--herds FILE` | | saves the combined herds as CSV, with the lines of the sheets that each came from |
| `--map FILE` | | saves an SVG map, whose herds are numbered as in that list |
| `--bearings-from vehicle` | `north` | takes 0 as straight ahead, and 90 as to the right |
| `--tolerance METRES` | 100 | sets how far apart two nearby sightings of one herd may be placed |
| `--max-lag METRES` | 1000 | sets how much further on the other ranger may see the same herd |
| `--bands EDGES` | `100,200,400` | divides the distances from the road. Fewer bands have more overlap each |
| `--min-overlap HERDS` | 7 | sets how many herds both must see in a band for an estimate |

It exits with 1 for a mistake in a file, 2 for a wrong command line or a file that it can't read,
and 3 if it can't write its output.

## The estimate
In each band, missed herds = (seen only by one) × (seen only by the other) / (seen by both + 1),
which is Chapman's formula. Missed animals are those herds times the mean size of the band's herds
that only one ranger saw. This assumes that the rangers worked independently. A herd that's hidden
from both, as in thick bush, leaves no trace in the overlap, so the estimate tends to be low.

It's lower still where herds of one species are close together. Two neighbours that were each seen
by one ranger get paired, which overstates the overlap and the detection rates. On simulated drives
with one species, the estimate is about 20% low at 5 herds a kilometre, and 40% low at 10, while the
seen herds are within 5%. The standard error leaves this out, so the report warns of it.

A herd that both rangers saw is doubtful if any of its sightings could pair with one of the other
ranger's that's in a different herd, whoever saw that herd. That goes by place, lag, species and
counts, with the options given, and possible splits don't count. If any band has an estimate, and
more than a quarter of the herds seen by both are doubtful, the report ends with a line like this:

    The estimate may be low: 67% (2/3) of the herds seen by both could be paired another way.

Its counts are for the whole drive, including bands with no estimate. It changes no figure, nor the
exit code. On simulated 40 km drives of one species, it appears on about 3% at one herd a kilometre,
and 98% at five. An estimate with no warning can still be low.

NOTES.md has the rules for pairing.

## What's proved, and what's only tested
Proved of the route: no count is made on one that has a leg over the limit, by the program's own
measure of distance. That measure, that a route within the limit is accepted, and the lines that a
refusal names are only tested.

Proved, for any sightings once they've been read and placed, in every run that finishes:
- Every sighting is in exactly one combined herd, under the ranger who noted it.
- Sightings of incompatible species are never in the same herd.
- Two sightings that could pair, by the rule in NOTES.md, are never both left alone: at least one is
  in a herd that both rangers saw, even in a crowd. Which partner it gets, and that both parts of a
  split join it, are only tested.
- In a herd, each of one ranger's sightings is within the allowed distance and lag of each of the
  other's. This and the last proof take the distance between two places as the program measures it,
  which is only tested. A gap that's on the limit to the last digit may go either way.
- Swapping the rangers changes no seen total, no species' row, no band's estimate and not the
  estimated total.
- The seen animals are at least what either ranger noted, and at most what the two noted together.
- Each species' row counts just the herds of that species, and the rows add up to the total seen.
- Each herd is in exactly one band, and the bands' counts add up to the herds seen.
- A band gets an estimate exactly when its overlap reaches the minimum. Its missed herds, their
  variance and its missed animals follow the formulas, rounded. The total is the sum of just those
  bands, and there's none if no band has an estimate.
- The warning that the estimate may be low is called for exactly when its rule says, with the right
  two counts, and swapping the rangers changes neither it nor them. This too takes distances as the
  program measures them. Printing it, with its percentage, is only tested.

The proofs stop at those figures. Only tested:
- Reading the options and the files, and placing sightings on the map.
- The detection rates, the standard error as the root of the variance, and all that's printed or
  saved. On generated drives, the figures in the report, the list and the map's titles are compared
  with a plain model, which is told which sightings were put together. Positions have examples only.
- That a herd is no more than a pair or a split, and which splits are possible. The possible pairs
  and splits are compared with trying every two and three sightings, and the search for the best of
  them with trying every choice. Either may fall short only where the report warns of a crowd.
- Whether the right sightings are paired. On each of ten simulated drives of 20,000 herds, at least
  99% of the seen herds are rebuilt exactly, and the estimate of missed herds is within 9% of the
  truth, and usually below it. That simulation has two herds a kilometre, of six species. Its rangers
  are independent, and its herds stand still.

Checked at run time: an output is never saved over an input. It's proved that no file is changed
without that check against all three inputs. Another program could still swap a file between the
check and the save.
