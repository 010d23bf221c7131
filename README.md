# gamecount

`gamecount` turns two rangers' notes from a game drive into one count. The rangers ride the same
route, and each notes the herds they see without telling the other. The program places both sheets on
the map and pairs them, allowing for a herd that one ranger split in two or saw later around a bend.
It reports the animals that were seen, and uses the overlap between the sheets to estimate the herds
that both rangers missed. It can also count a survey of several drives, and give each species' density.

Read [the limits of a count](#the-limits-of-a-count) before you rely on its figures.

## Counting a drive
You need three files: the route, and each ranger's sheet. The folder `example` has a simulated drive.
To build the program and count that drive, run these commands in this project's folder:

    stet build
    tmp/main example/route.csv example/ann.csv example/ben.csv --herds tmp/herds.csv --map tmp/map.svg

The second command saves a list of the herds and a map, and prints this report:

    Game count from km 0 to 25, with bearings from true north

    SEEN
    species     herds  by both  animals
    gemsbok        12        5       57
    giraffe         9        5       25
    kudu           11        4       58
    springbok       9        5      238
    wildebeest     17       14      286
    zebra           8        5      110
    unknown         2        0       26
    total seen     68       38      800

    ann noted 644 animals in 54 sightings.
    ben noted 622 animals in 56 sightings.
    One of them split 4 herds in two.

    DETECTION (a ranger's rate is their share of the herds that the other saw)
    from road  both  only ann  only ben   ann's rate   ben's rate
    0-100 m      11         4         3  79% (11/14)  73% (11/15)
    100-200 m    13         5         5  72% (13/18)  72% (13/18)
    200-400 m    12         5         4  75% (12/16)  71% (12/17)
    400+ m        2         2         2    50% (2/4)    50% (2/4)

    ESTIMATED (missed by both rangers, and not included in the seen totals)
    from road    herds  std. error  animals
    0-100 m        1.0         1.2        7
    100-200 m      1.8         1.8       30
    200-400 m      1.5         1.6        7
    these bands    4.3         2.7       44
    No estimate for 400+ m: too little overlap. A band needs 7 herds seen by both.

SEEN has only animals that a ranger wrote down, and counts a herd that both saw once. DETECTION
divides those herds into bands by their distance from the road, and shows how well each ranger did in
each band. ESTIMATED says how many more herds and animals both are likely to have missed. So on this
drive the rangers saw 800 animals, and missed about 44 more within 400 m of the road.

### The three files
Each file is CSV with a heading row. The columns may be in any order, and other columns are ignored.

The route has a row for each waypoint, in driving order. The road is taken to run straight between
waypoints, so give one at each bend. A waypoint that repeats the last one's reading or position is
skipped.

    odometer_km,latitude,longitude
    0.0,-19.20000,15.90000
    0.1,-19.19968,15.90089

Each ranger's sheet has a row for each sighting, in any order.

    odometer_km,species,size,distance_m,bearing
    0.7,zebra,6,110,160
    0.8,kudu,4,60,350

| Column | What it holds |
|-|-|
| `odometer_km` | The reading at which the herd was noted, which must be on the route. |
| `species` | A name, a choice such as `kudu/nyala`, or `unknown`. |
| `size` | The number of animals. |
| `distance_m` | The metres from the vehicle to the herd. |
| `bearing` | The degrees clockwise from true north, from -180 to 360. |
| `same_herd` | A [mark](#marking-sightings-as-one-herd). This column may be left out. |

Two sightings are paired only if they could be the same species: `kudu` can pair with `kudu/nyala` or
`unknown`, but not with `zebra`. **A slash makes a choice, so write each name in full, with no
remarks.** Write `black rhino/white rhino`, and not `black/white rhino` or `kudu cow/calf`. NOTES.md
has the rest of the rules for pairing.

### Options
| Option | Default | What it does |
|-|-|-|
| `--herds FILE` | | It saves the combined herds as CSV. |
| `--map FILE` | | It saves an SVG map, whose herds are numbered as in that list. |
| `--bearings-from vehicle` | `north` | It takes a bearing of 0 as straight ahead, and 90 as to the right. |
| `--tolerance METRES` | 100 | It sets how far apart two nearby sightings of one herd may be placed. |
| `--max-lag METRES` | 1000 | It sets how much further on the other ranger may see the same herd, and how far apart one ranger's rows with a mark may be. |
| `--bands EDGES` | `100,200,400` | It divides the distances from the road. Fewer bands have more overlap each. |
| `--min-overlap HERDS` | 7 | It sets how many herds both must see in a band for an estimate. |
| `--survey FOLDER` | | It counts a [survey](#counting-a-survey), in place of the three files. |

### The saved list
`--herds` saves a row for each combined herd, in order along the route, so that you can trace it back
to the sheets. "First" and "second" are the rangers in the order that you gave their sheets.

| Column | What it holds |
|-|-|
| `drive` | The drive's number. Only a survey's list has this column. |
| `herd` | The herd's number, which starts from 1 on each drive. |
| `odometer_km` | The reading at which either ranger first noted it. |
| `species` | The names that all of its sightings allow. |
| `animals` | The larger of the two rangers' counts, since a hidden animal is likelier than an imagined one. |
| `latitude`, `longitude` | The middle of the places where its sightings put it. |
| `from_road_m` | The mean of its sightings' distances from the road, which decides its band. |
| `first_count`, `second_count` | The animals that each ranger noted in it, or 0 if that ranger missed it. |
| `first_lines`, `second_lines` | The lines of each sheet that it came from, such as `5 and 6`. The headings' line is counted too. |

## Marking sightings as one herd
If the rangers compare sheets and know that certain sightings were one herd, they can give them the
same mark in the column `same_herd`. **Add marks only after the drive, and change nothing else on the
sheets,** since the estimate needs independent sightings.

    odometer_km,species,size,distance_m,bearing,same_herd
    1.0,impala,30,80,90,A
    3.0,zebra,6,150,270,

If Ben's three rows of 10 impala are marked `A` too, they and Ann's 30 are one herd of 30.

- Give each herd its own mark, and leave the cell blank for none. In a survey, each drive has its own
  marks.
- A mark is any text with a letter or digit. Marks are compared exactly once the spaces around them are
  dropped, so `A` isn't `a`.
- All of a drive's sightings with one mark are one herd, however many they are, and however much their
  counts and places differ. Each ranger's rows are added up as its parts, and may be any distance from
  the other ranger's. Unmarked sightings are paired among themselves.
- A marked herd is seen by both, and its animals, place and distance from the road are worked out as
  for any herd. The report doesn't count it as a split, but says `They matched 2 herds by hand.`
- A heading is this column if its letters and digits alone spell `sameherd`, in any case, as in
  `Same Herd` or `same-herd`. Under any other heading the marks are ignored, so **check that the report
  has the line `They matched`.**

## Counting a survey
One drive seldom has enough overlap for a single species, so the same two rangers' drives can be
counted together. Put their files in one folder, and list them in a file there named `drives.csv`:

    route,ann,ben
    route.csv,ann.csv,ben.csv
    route.csv,day2/ann.csv,day2/ben.csv

It has exactly three columns, in any order: `route`, and one headed with each ranger's name. Each row
is a drive, numbered from 1, and its paths are relative to the folder. A route may be driven again.
This command counts the example's two drives:

    tmp/main --survey example --bands 200,400 --herds tmp/herds.csv

Each drive is paired by itself, with the options given. The herds of all the drives are then counted
and estimated together. `--herds` saves each drive's own list in turn, and a survey has no `--map`.
The report has one more section, before any warning:

    DENSITY (animals in each species' strip, on both sides of the road)
    species     strip  seen  missed  seen/km2  missed/km2
    wildebeest  200 m   375       0     18.75        0.00
    No density for gemsbok, giraffe, kudu, springbok, zebra: too little overlap.
    Left out: 65 animals of uncertain species.

- A species' herds are those whose combined species is that one name. Those that remain a choice or
  `unknown` are left out, at any distance.
- Its strip runs out from the road, band by band, and stops before the first band where fewer than
  `--min-overlap` of its own herds were seen by both. It never includes the last band, which has no
  far edge. If the first band falls short, the species has no density.
- `seen` is its animals in the strip. `missed` adds up the rounded missed animals of each of the
  strip's bands, worked out from this species' herds alone.
- Each is divided by the area, which is twice the strip times the length of all the drives, including
  those where it wasn't seen. A drive's length is between the two readings in its own report's
  heading. Halves are rounded up.

## How the estimate is made
In each band, missed herds = (seen only by one) × (seen only by the other) / (seen by both + 1),
which is Chapman's formula. Missed animals are those herds times the mean size of the band's herds
that only one ranger saw. All species are pooled in the detection rates and the estimate, and only a
survey's densities take each species by itself.

Close herds can be paired by mistake, which lowers the estimate, so the report watches for that. A
herd that both rangers saw is doubtful if any of its sightings could pair with one of the other
ranger's that's in a different herd, whoever saw that herd. That goes by place, lag, species and
counts, with the options given, and possible splits don't count. A marked herd is never doubtful, and
makes no other herd doubtful, but it's among those seen by both. If any band has an estimate, and
more than a quarter of the herds seen by both are doubtful, the report ends with a line like this:

    The estimate may be low: 67% (2/3) of the herds seen by both could be paired another way.

Its counts are for the whole drive, including bands with no estimate, and a survey adds up each
drive's two counts. The warning changes no figure, nor the exit code.

## When a count is refused
The program exits with 1 for a mistake in a file, 2 for a wrong command line or a file that it can't
read, and 3 if it can't write its output. For a mistake in a file, it names the file and any line at
fault, and prints and saves nothing else. Besides a missing or repeated column and a cell that can't
be read, these are mistakes:

- **A route** is refused if two neighbouring waypoints are further apart on the map than 1.25 times
  the distance driven between them, plus 1,000 metres. It's also refused if the distance driven is more
  than three times their distance on the map, plus 1,000 metres. The message names both lines, since
  either may be the wrong one. A winding road or a loop with few waypoints can be refused though
  nothing is mistyped, and then it needs more waypoints.
- **A species** is refused if the word just before or just after a slash is a single letter, a to z in
  either case, as in `kudu w/ calf`, `impala m/f` or `n/a`. It's also refused if any of its names has
  no letter or digit in any script, as with a ditto mark, or if it has a `?`. For a doubt, write a
  choice or `unknown`.
- **A mark** is refused if it has no letter or digit in any script, as with a ditto mark or a dash. It's
  also refused if it's on only one sheet, if its sightings can't all be one species, or if two of its
  rows on one sheet have readings more than `--max-lag` apart. So a mark can't settle a disagreement
  about the species. Two headings that both spell `sameherd` are refused as repeated.
- **A survey's `drives.csv`** is refused if it lists a sheet twice, by any path, or has a path that
  leaves the folder, a blank cell, wrong or repeated headings, or no drives.

## The limits of a count
The program can't notice these mistakes in the files:
- A copy of one ranger's sheet, given as the other's, fakes the overlap, so nothing seems to be missed.
- A wrong file is counted if it has the right columns, as another day's sheet does.
- A slip in the route passes if it's within the limits above, and a skipped waypoint isn't checked
  against them. So check the route on the map, and its length in the report's first line.
- A last waypoint that repeats the position before it is dropped, which shortens the drive and raises a
  density.

Some herds are counted more than once:
- An unmarked herd that one ranger split in three is overcounted, since the third part stays a herd of
  its own. Mark its rows to join them.
- An unmarked herd that's noted again where the road doubles back is overcounted too.
- A mark doesn't help with a herd that one ranger noted twice. The two rows are added up as parts, so
  the herd is doubled.
- An `unknown` can take a named sighting's partner, so that a species is counted twice. If Ann notes 4
  kudu, and Ben notes 4 kudu and 4 `unknown` nearer to hers, the report can have 8 kudu.
- With `--bearings-from vehicle`, a reading at a waypoint takes the heading of the leg ahead. A herd
  that was noted just before that turn is then misplaced, and may not be paired.
- A herd that's seen on two drives counts in both, so a survey's seen totals aren't a population.

The estimate tends to be low:
- It assumes that the rangers worked independently. A herd that's hidden from both, as in thick bush,
  leaves no trace in the overlap.
- Where herds of one species are close together, two neighbours that were each seen by one ranger get
  paired, which overstates the overlap and the detection rates. On simulated drives with one species,
  the estimate is about 20% low at 5 herds a kilometre, and 40% low at 10, while the seen herds are
  within 5%. The standard error leaves this out.
- An estimate with no warning can still be low. On simulated 40 km drives of one species, the warning
  appears on about 3% at one herd a kilometre, and 98% at five.

Mind these too when you set a quota from a density:
- A density holds only near the road. Animals may be scarcer or commoner beyond the strip.
- A density that barely has enough overlap tends to be high, since a lucky count is likelier to reach
  the minimum.

An output can replace any file that this count doesn't read, even another drive's sheet.

## What's proved, and what's only tested
What's proved has been checked by the compiler for every possible input. What's only tested has been
tried on examples, and on generated drives. `stet prove` checks the proofs, and `stet test --scripts`
runs the tests.

The proofs start once the files are read and the sightings are placed, and stop at the figures, before
they're printed or saved. They hold for every run that finishes. They take distances as the program
measures them, and bands as it makes them from `--bands`. Both of those are only tested.

These are proved of a drive:
- No count is made on a route with a leg over either limit, on the map or on the odometer. A leg runs
  between the waypoints that are kept, so this says nothing of one that's skipped.
- Every sighting is in exactly one combined herd, under the ranger who noted it.
- Sightings of incompatible species are never in the same herd.
- A marked herd is seen by both, and holds all the sightings with its mark and no others.
- The check on marks refuses a drive exactly when a mark is on only one sheet, its sightings can't be
  one species, or two of them on one sheet are more than the lag apart. No count is made with such a
  mark. Swapping the rangers doesn't change whether that check refuses.
- Two sightings that could pair, by the rule in NOTES.md, are never both left alone, even in a crowd.
  At least one is in a herd that both rangers saw, though perhaps with another partner. Rounding may
  decide for two that are exactly at the limit on distance.
- In an unmarked herd, each of one ranger's sightings is within the allowed distance and lag of each
  of the other's.
- Swapping the rangers changes no seen total, species' row or estimate.
- The seen animals are at least what either ranger noted, and at most what the two noted together.
- Each species' row counts just the herds of that species, and the rows add up to the total seen.
- Each herd is in exactly one band, and the bands' counts add up to the herds seen.
- A band gets an estimate exactly when its overlap reaches the minimum. Its missed herds, their
  variance and its missed animals follow the formulas, rounded. The total is the sum of just those
  bands, and there's no total if no band has an estimate.
- The warning that the estimate may be low is due exactly when its rule says, and its two counts are
  right. Swapping the rangers changes neither the warning nor its counts.

These are proved of a survey:
- Its herds are exactly those of its drives counted one by one, so each sighting is in just one. Its
  totals and its estimate follow the same rules as a drive's.
- The warning follows its rule, with the drives' counts added up.
- Each species that's certain gets its strip, and its seen and missed animals, by the rules above,
  from its own herds alone. The animals left out are just those of uncertain species. The division by
  the area is rounded as above.
- Reordering the drives changes no seen total, species' row or estimate, and none of the figures that
  a density is made from. Nor does swapping the rangers' columns, unless a drive's two sheets have the
  very same sightings on the same lines. That case is only tested.

These are only tested:
- Reading the options and the files, and passing them to the proved code. That includes which
  waypoints are skipped, that a good route is accepted, which species and marks are refused as they're
  read, which heading has the marks, finding the mistakes in `drives.csv`, and each refusal's line and
  exit code.
- Each sighting's place and distance from the road, and each drive's length.
- The detection rates, the standard error as the root of the variance, and all that's printed or
  saved. On generated drives and surveys, the figures are compared with a plain model, which is told
  which sightings were put together. Positions are tested by examples only.
- That reordering `drives.csv` keeps the warning.
- That unmarked sightings are paired just as if the marked rows weren't there.
- That an unmarked herd is no more than a pair or a split, that its rangers' counts are close enough,
  and that both parts of a split join it. The possible pairs and splits are compared with trying every
  two and three sightings, and the search for the best of them with trying every choice. Either may
  fall short only where the report warns of a crowd.
- Whether the right sightings are paired. On each of ten simulated drives of 20,000 herds, at least
  99% of the seen herds are rebuilt exactly, and the estimate of missed herds is within 9% of the
  truth, and usually below it. On a simulated survey of 500 drives, the densities add up to within 10%
  of the truth. These simulations have two herds a kilometre, of six species. Their rangers are
  independent, and their herds stand still.

One rule is checked on every run: an output is never saved over an input. It's proved that no file is
changed without that check against all three inputs, or in a survey against each file that was read.
Another program could still swap a file between the check and the save.

## Finding your way in the code
`src/main.stet` has the command line and is the only module that uses files. `src/pairing.stet`
combines two sheets, and `src/report.stet` writes the report. Most of what's proved is claimed beside
the code that does it. The promises that span several modules, such as those about swapping and
reordering, are each a function in `src/promises.stet`.

Each module's tests are beside it. The tests in `src/command` run the whole command, with a file for
each topic, and the scripts in `test` run the built program.
