import ./route { Route }
import ./samples { Notes, route_text, sheet_of }

// The proof leaves out such a drive, since its sheets give no order for breaking ties.
test "swapping the columns keeps the figures, even if a drive's two sheets are the same" (
  twin: Notes,
  first: Notes,
  second: Notes,
) {
  route = Route.read(route_text)
  drives = [
    Drive { route, first: sheet_of(twin), second: sheet_of(twin) },
    Drive { route, first: sheet_of(first), second: sheet_of(second) },
  ]
  expect swapping_columns_keeps_the_figures(drives, Tolerances {}, Edges.standard(), 1)
}
