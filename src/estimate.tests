const fair = Overlap { both: 9, only_first: 6, only_second: 4, lone_animals: 50 }

test "a worked example" {
  // 16 * 14 / 10 - 1 = 21.4 herds, of which 19 were seen. The variance is 16 * 14 * 6 * 4 / 1100.
  missed = missed_from(fair, 7) else panic("9 is enough")
  expect missed == Missed { herds: 2.4, animals: 12, variance: 489 }
  expect missed.standard_error().to_fixed(2) == "2.21"
}

test "the overlap must reach the minimum" {
  expect missed_from(fair, 9) is not none
  expect missed_from(fair, 10) is none
}

test "full agreement leaves nothing missed" {
  expect missed_from(Overlap { both: 7, only_first: 0, only_second: 0, lone_animals: 0 }, 7)
    == Missed { herds: 0, animals: 0, variance: 0 }
}

fn total(overlaps: [Overlap]) -> Missed? {
  total_of(overlaps.map(overlap => band_estimate(Band { from: 0, to: none }, overlap, 7)))
}

test "a thin band adds nothing to the total, and thin bands aren't pooled" {
  thin = Overlap { both: 6, only_first: 50, only_second: 50, lone_animals: 900 }
  expect total([fair, thin, fair]) == Missed { herds: 4.8, animals: 24, variance: 978 }
  expect total([thin, thin]) is none
}

test "a hundred million of the largest herds don't overflow" {
  many = 100_000_000
  huge = Overlap {
    both: 1,
    only_first: many,
    only_second: many,
    lone_animals: 2 * many * 1_000_000_000,
  }

  expect missed_from(huge, 1)?.herds == 5_000_000_000_000_000
}
