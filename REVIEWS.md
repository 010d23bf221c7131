# Reviews

## 2027-01-09, at 129c8f8 (after marks were added)
**No bug found.** Tried on the built program:
- 150 random surveys with marks, on winding roads, some across the date line, against a separate
  model. The marked herds, places, distances from the road, estimates, densities and warnings agreed.
  Swapping the rangers and shuffling the rows changed no total.
- 300 surveys with a drive whose two sheets are the same, most of them crowded, which the proof of
  swapping leaves out. Swapping the columns changed no figure.
- Odd marks, names and numbers, ditto marks, other separators, line ends and encodings, and files that
  are empty or cut short. Links, pipes, odd paths in `drives.csv`, outputs aimed at inputs, a full disk
  and extreme options. There was no panic, and no input was overwritten.
- Size: 1,000 sightings each at one spot took 3 s, one mark on 32,000 rows under 1 s, and 4,000
  sightings on a 200 km route with a waypoint every metre 9 s.

### For the owner to decide
These follow the written rules, but could hurt a user. Worst first. All but the last exit with 0 and
give no warning.

1. **A marked herd that one ranger noted twice is doubled.** Ann notes 30 impala at km 1, and the same
   30 at km 1.3. Ben notes them once. All three rows are marked `A`, and the report has one herd of 60,
   since a ranger's rows are added as parts. README.md invites that mark, and doesn't say this. Should
   it, or should the report point out a marked herd whose two counts are far apart?
2. **A mark that's reused, or that means "no mark", merges herds.** Both rangers put `A` on impala at
   km 1, 50 m from the road, and again at km 40, 450 m from it. That's one herd, placed near km 20 and
   250 m from the road. With `-` or `no` on Ann's 30 at km 1 and 5 at km 40, and on Ben's 28 at km 20,
   three herds of 63 animals become one of 35. Should a mark whose rows are kilometres apart be named?
3. **A ditto mark that a spreadsheet saved is taken as text.** It's saved as `""""`, which passes the
   check for ditto marks. As a species, Ann's 5 `"` and Ben's 5 impala at one spot count as 10. `?`,
   `kudu?` and `n/a` (read as the choice `a/n`) are species too. As a mark, `"` under `A` on Ann's sheet
   and under `B` on Ben's makes a third herd: 38 animals were counted as 58.
4. **A misspelt heading turns the marks off.** If both sheets have `same herd`, a blank heading, or
   `same_herd` and a no-break space, Ann's 30 and Ben's 3, both marked `A`, count as 33. The only sign
   is that no line says `They matched`.
5. **A copy of a sheet fakes the overlap.** With a copy of example/ann.csv as Ben's sheet, each rate is
   100%, and the estimate is 0.0 missed herds with a standard error of 0.0.
6. **A skipped waypoint changes the route.** With readings of 0, 5 and 10 km, the last two at one
   position (a lost fix, or a loop), the drive is 5 km long, which would double a density. A bend that
   repeats the last reading, as with whole kilometres, is cut off, and sightings near it move.
7. **Unmarked herds can be counted twice.** 30 against 10, 10 and 10 is 40. 30 against 20 at the same
   spot and 19 that are 120 m away is 49, as the pair beats the split. Where the road doubles back, 3
   kudu that both rangers note on the way out and on the way back are 6.
8. **A mark can't settle a disagreement on species.** `A` on Ann's kudu and Ben's nyala exits with 1,
   and the rangers must then change a species, which README.md tells them not to do. This is the open
   question in NOTES.md.
