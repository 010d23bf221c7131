# Reviews

## 2027-01-09, at 129c8f8 (after marks were added)
**No bug found.** Tried on the built program:
- 150 random surveys with marks, on winding roads, some across the date line, against a separate
  model. The marked herds, places, distances from the road, estimates, densities and warnings agreed.
  Swapping the rangers and shuffling the rows changed no total.
- 300 surveys with a drive whose two sheets are the same, most of them crowded, which the proof of
  swapping leaves out. Swapping the columns changed no figure.
- Odd marks, names and numbers, ditto marks, other separators, line ends and encodings, and files that
  are empty or cut short. Links, pipes, odd paths in `drives.csv`, outputs aimed at inputs, a full disk
  and extreme options. There was no panic, and no input was overwritten.
- Size: 1,000 sightings each at one spot took 3 s, one mark on 32,000 rows under 1 s, and 4,000
  sightings on a 200 km route with a waypoint every metre 9 s.

### For the owner to decide
These follow the written rules, but could hurt a user. Worst first. All but the last exit with 0 and
give no warning.

1. **A marked herd that one ranger noted twice is doubled.** Ann notes 30 impala at km 1, and the same
   30 at km 1.3. Ben notes them once. All three rows are marked `A`, and the report has one herd of 60,
   since a ranger's rows are added as parts. README.md invites that mark, and doesn't say this. Should
   it, or should the report point out a marked herd whose two counts are far apart?
2. **A mark that's reused, or that means "no mark", merges herds.** Both rangers put `A` on impala at
   km 1, 50 m from the road, and again at km 40, 450 m from it. That's one herd, placed near km 20 and
   250 m from the road. With `-` or `no` on Ann's 30 at km 1 and 5 at km 40, and on Ben's 28 at km 20,
   three herds of 63 animals become one of 35. Should a mark whose rows are kilometres apart be named?
3. **A ditto mark that a spreadsheet saved is taken as text.** It's saved as `""""`, which passes the
   check for ditto marks. As a species, Ann's 5 `"` and Ben's 5 impala at one spot count as 10. `?`,
   `kudu?` and `n/a` (read as the choice `a/n`) are species too. As a mark, `"` under `A` on Ann's sheet
   and under `B` on Ben's makes a third herd: 38 animals were counted as 58.
4. **A misspelt heading turns the marks off.** If both sheets have `same herd`, a blank heading, or
   `same_herd` and a no-break space, Ann's 30 and Ben's 3, both marked `A`, count as 33. The only sign
   is that no line says `They matched`.
5. **A copy of a sheet fakes the overlap.** With a copy of example/ann.csv as Ben's sheet, each rate is
   100%, and the estimate is 0.0 missed herds with a standard error of 0.0.
6. **A skipped waypoint changes the route.** With readings of 0, 5 and 10 km, the last two at one
   position (a lost fix, or a loop), the drive is 5 km long, which would double a density. A bend that
   repeats the last reading, as with whole kilometres, is cut off, and sightings near it move.
7. **Unmarked herds can be counted twice.** 30 against 10, 10 and 10 is 40. 30 against 20 at the same
   spot and 19 that are 120 m away is 49, as the pair beats the split. Where the road doubles back, 3
   kudu that both rangers note on the way out and on the way back are 6.
8. **A mark can't settle a disagreement on species.** `A` on Ann's kudu and Ben's nyala exits with 1,
   and the rangers must then change a species, which README.md tells them not to do. This is the open
   question in NOTES.md.

## 2027-01-09, at 81f70bc (a second look, at the same code)
**No bug found.** Tried on the built program, where the review above didn't look:
- 4,000 small random drives with no marks, against a separate model that tries every pairing. They had
  hairpins, both kinds of bearing, latitudes up to 78°, and several tolerances and lags. The pairing
  was the best, up to rounding, even in the 11 that warned of a crowd. The saved list agreed, and so
  did the map's scale and north.
- README.md's figures for close herds, on 2,000 km of one species. The estimate was 21% low at 5 herds
  a kilometre and 38% low at 10, as it says.
- Slashes and look-alikes in species, line numbers after blank rows and long remarks, ditto marks with
  each kind of line end, absolute links within a survey, and the saved list fed back in.
- 5,000 randomly damaged routes, sheets and lists of drives. Each was counted or refused, with no panic.
- Size: 5,000 drives took 4 s with only 64 open files allowed, and six kills along the way left the
  saved list whole. 200 herds a kilometre for 20 km took 1 s, or 3 s with wide tolerances.

### For the owner to decide
These are new, and the eight above still stand. Worst first. All exit with 0 and give no warning.

9. **A mistyped reading at the end of a route scales every density.** Change the last reading in
   example/route.csv from `25.0` to `250`, and run `--survey example --bands 200,400`. Wildebeest go
   from 18.75 to 1.88 a km2, and the only sign is "500 km in all". That leg is 225 km on the odometer
   and 100 m on the map. Should a leg that's far too short on the map be refused, as a long one is?
10. **Every slash in a species makes a choice.** Ann's 2 `kudu w/ calf` and Ben's 2 `eland w/ calf` at
    one spot merge into one herd of 2 `calf`. `impala m/f` and `kudu m/f` merge as `f`. The other way
    round, 2 `black/white rhino` and the same 2 as `black rhino` count as 4, since the choice is
    between `black` and `white rhino`. Should README.md say to write each name in full, with no
    remarks? Should a herd be pointed out whose species no ranger wrote by itself?
11. **With `--bearings-from vehicle`, a reading at a bend is taken to be after the turn.** The road
    runs north to km 5 and then east. Ann notes 6 kudu at km 4.9, 300 m dead ahead, and Ben at km 5.0,
    200 m dead ahead, just before turning. His are placed to the east, and the count is 12. An odometer
    read to 0.1 km can't say which side of the bend he was on. Likewise, a 2 m sideways wobble in the
    track at a stop put a herd that was 300 m to the right on the road itself. Neither README.md nor
    NOTES.md says which leg gives the heading.
12. **An output can replace a sheet that this count didn't read.** Counting the example's first drive
    with `--herds example/day2/ann.csv` replaces that sheet, and `--herds example/drives.csv` replaces
    the list. The user did name the file, and README.md promises only to spare the inputs. But rule 7
    in NOTES.md says "never". Should the rule be narrowed, or such a file be refused?
13. **An `unknown` can take a named sighting's partner, and double a species.** Ann notes 4 kudu at
    100 m. Ben notes 4 kudu at 120 m and 4 `unknown` at 90 m, all on one bearing. The report has 8 kudu
    and no unknown, though neither ranger noted more than 4. Should agreeing on the name count in a fit?
14. **The wrong file is counted if it has the right columns.** The saved list passes as a route, and the
    example's 800 animals become 922. Crossing Ben's two days in example/drives.csv makes 1,422 animals
    2,146, with rates under 10% near the road.
15. **One waypoint that's 900 m out passes the check,** as README.md warns. Moving each of the example's
    251 in turn raised the count in 48 cases, at worst from 800 to 867.
