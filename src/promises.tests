import ./detection { Edges }
import ./samples { Notes, sheet_of }

test "swapping the rangers keeps the species' totals and the estimated total" (
  first: Notes,
  second: Notes,
) {
  (forward, backward) = combine_both_ways(sheet_of(first), sheet_of(second), Tolerances {})
  bands = Edges.standard().bands()
  expect seen.by_species(forward) == seen.by_species(backward)
  expect Estimate(forward, bands, 1).total == Estimate(backward, bands, 1).total
  expect seen.by_species(forward).sum(((_, total)) => total.animals)
    == seen.total_of(forward).animals
}
