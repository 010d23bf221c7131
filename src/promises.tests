import ./estimate { Estimate }
import ./route { Route }
import ./samples { Notes, route_text, sheet_of }

test "swapping the rangers keeps the species' totals and the estimated total" (
  first: Notes,
  second: Notes,
) {
  (forward, backward) = combine_both_ways(sheet_of(first), sheet_of(second), Tolerances {})
  bands = Edges.standard().bands()
  expect seen.by_species(forward) == seen.by_species(backward)
  expect Estimate(forward, bands, 1).total == Estimate(backward, bands, 1).total
  expect seen.by_species(forward).sum(((_, total)) => total.animals)
    == seen.total_of(forward).animals
}

// The proof leaves out such a drive, since its sheets give no order for breaking ties.
test "swapping the columns keeps the figures, even if a drive's two sheets are the same" (
  twin: Notes,
  first: Notes,
  second: Notes,
) {
  route = Route.read(route_text)
  drives = [
    Drive { route, first: sheet_of(twin), second: sheet_of(twin) },
    Drive { route, first: sheet_of(first), second: sheet_of(second) },
  ]
  expect swapping_columns_keeps_the_figures(drives, Tolerances {}, Edges.standard(), 1)
}
