# Notes

## Open questions about the spec
None.

## Rules that must always hold
- Every sighting is in exactly one combined herd: none is lost, and none is counted twice. A survey's herds are exactly those of its drives counted one by one.
- Sightings of incompatible species are never in the same herd.
- A herd that both rangers noted is counted once, even if one split it in two or saw it later around a bend.
- A marked herd holds all of its drive's sightings with its mark, and no others.
- Swapping the two rangers, or reordering the rows or columns of `drives.csv`, changes no seen total, estimate or density. Nor does swapping them change the warning, its counts, or whether a count is refused.
- An animal that's reported as seen was written down by a ranger. Estimates are never added to the seen count, in a total or in a density.
- A distance band with too little overlap gets no estimate, and adds nothing to the estimated total. A density uses only that species' herds, in bands where they have enough overlap.
- The warning that the estimate may be low appears exactly when its rule in README.md says, and changes no figure.
- A count never overwrites a file that it reads: a ranger's sheet, a route or a survey's `drives.csv`.
- No count is made with any of these:
  - a route with a leg that's over either limit in README.md, on the map or on the odometer
  - a species that has a `?` or a single letter beside a slash, or a name or a mark that has no letter or digit
  - a mark that's on only one sheet, that would join incompatible species, or that has two rows on one sheet more than `--max-lag` apart
  - a `drives.csv` that lists a sheet twice, by any path, or a path that leaves its folder

## Other rules
- Two unmarked sightings can pair if their places on the map are within `--tolerance`, plus a quarter of their mean distance, plus a tenth of the road between them, and neither count is over three times the other.
- One ranger's unmarked sightings merge only as a split. Two can be a split of the other ranger's one if each is that near it, and their sum is closer to its count than either alone, and within a factor of 1.5. Its nearest neighbours are tried first. If it has over 30 possible splits, the rest are left untried, and the report warns of a crowd.
- Of all the possible pairs and splits, the set that fits best overall is chosen. So a split that fits poorly can lose to a close pair with one of its parts. Where similar herds are too crowded to try every set, the report says so, and gives the best that was found.
- Species are compared whatever their case, spacing, invisible characters and style of apostrophe (' or ’), and otherwise exactly: "gnu" isn't "wildebeest". A tab or a line break in a name is a space, and a name with any other control character or a direction mark is refused.
- A word beside a slash ends at a space or at any of `()[]{},;:"`, so `kudu (m/f)` is refused. Other signs are part of the word, so `grant's/thomson's` and `T. oryx/T. derbianus` are choices.
- Letters and digits are Unicode's letters and decimal digits, so `★` and `①` are neither. Only the plain `?` is refused in a species.
- A mark's sightings must all allow one name, so `kudu/nyala`, `nyala/eland` and `eland/kudu` can't share a mark.
- The spaces that are dropped around a mark include tabs and no-break spaces.
- A drive's marks are checked once both of its sheets are read, and before the next drive's files are. Only one wrong mark is named, at the first line that has it.
- A sighting's distance from the road is measured to the nearest point of the road within twice the noted distance's drive. A herd on a band's edge is in the further band.
- A detection rate is shown with its counts even where there's too little overlap for an estimate.
- A route's odometer never goes back. Only the first wrong leg, of either kind, is named.
- Readings and distances are rounded to the metre. A size is 1 to a billion, a distance at most 20,000 km, and a reading at most 10,000,000 km.
- A sheet with only its headings is a ranger who saw nothing.
- A quoted cell may run over several lines, but it's refused if it also holds as many separators as a row, with three numbers among them. That's what two ditto marks (`"`) make of the row between them.
- The list is saved before the map is checked or saved, so it stays saved if the map is refused.
- In a count of three files, rangers are named after their files, and the same file can't be both sheets.
- `drives.csv` is read like the other files: `route` may be in any case, spaces around a cell are dropped, and a row whose cells are all blank is skipped and gets no number.
- In a survey, rangers are named as their headings are typed. Headings that differ only in case are repeated, and one that's blank or runs over several lines is wrong.
- A path leaves the folder if it starts with `/`, if its `..` go above the folder at any point, or if a link takes it outside. A link to another file in the folder is followed.
- A hard or symbolic link to a sheet is the same sheet.
- All of `drives.csv` is checked before any file that it lists is read. Only the first mistake is named.
- A count in a sentence has commas, as in "Left out: 7,219 animals", and one in a table has none.
