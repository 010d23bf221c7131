# Notes

## Open questions about the spec
- **What is a bearing measured from?** True north, unless `--bearings-from vehicle` is given. The report says which was used.
- **Which species are compatible?** Those that could be the same animal. A ranger in doubt writes `kudu/nyala` or `unknown`.
- **Whose size counts when the rangers disagree?** The larger, since a hidden animal is likelier than an imagined one.
- **How much overlap is sufficient?** Seven herds seen by both in a distance band, the usual rule of thumb for mark and recapture.
- **Is the estimate by species?** No. Species are pooled, since one drive seldom has enough overlap for each.

## Rules that must always hold
1. Every sighting is in exactly one combined herd: none is lost, and none is counted twice.
2. Sightings of incompatible species are never in the same herd.
3. Swapping the two rangers changes no total, seen or estimated.
4. An animal that's reported as seen was written down by a ranger. Estimates are never added to the seen count.
5. A distance band with too little overlap gets no estimate, and adds nothing to the estimated total.
6. A herd that both rangers noted is counted once, even if one split it in two or saw it later around a bend.
7. The rangers' sheets and the route are never overwritten.
