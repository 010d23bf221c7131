// Joins what's proved of finding, choosing and gathering into the claims of `combine`.
part of pairing

proof fn sorting_follows_the_route(sheet: [Sighting]) {
  claim is_in_route_order(sheet.sorted())

  spec sorted = sheet.sorted()
  prove every later in 0..sorted.size {
    every earlier in 0..later { sorted[earlier].odometer <= sorted[later].odometer }
  } by {
    prove not (sorted[later] < sorted[earlier])
  }
}

proof fn pairs_are_joined_and_near(
  herds: [Herd],
  labels: [Int],
  matches: [Match],
  first: [Sighting],
  second: [Sighting],
  tolerances: Tolerances,
) {
  require labels.size == first.size + second.size

  // From find_matches.
  require every found in matches { could_be_one_herd(found.members, first, second, tolerances) }
  require every index in 0..first.size { has_pairs_of(matches, index, first, second, tolerances) }

  // From choose.
  require every index in 0..labels.size {
    is_matched(index, matches, labels) or is_group([index], labels)
  }

  require every found in matches {
    any member in found.members { is_matched(member, matches, labels) }
  }

  // From gather.
  require every herd in herds {
    any label: Int { herd.has_label(label, first, second, labels) }
  }

  require joins_labels(herds, first, second, labels)

  claim leaves_no_pair_apart(herds, first, second, tolerances)
  claim every herd in herds { joins_only_near(herd, tolerances) }

  // A chosen match agrees on a species, so it's gathered into a herd that both rangers saw.
  prove every found in matches {
    if is_group(found.members, labels) {
      label_agrees(labels[found.members[0]], first + second, labels)
    }
  }

  prove every one in 0..first.size {
    if is_matched(one, matches, labels) {
      any herd in herds { herd.first.has(first[one]) and herd.second.size > 0 }
    }
  }

  prove every other in 0..second.size {
    if is_matched(first.size + other, matches, labels) {
      any herd in herds { herd.second.has(second[other]) and herd.first.size > 0 }
    }
  }

  // A possible pair is a match, so it was either chosen or blocked by one that was.
  prove every one in 0..first.size {
    every other in 0..second.size {
      if can_pair(first[one], second[other], tolerances) {
        is_matched(one, matches, labels) or is_matched(first.size + other, matches, labels)
      }
    }
  }
}

proof fn marks_and_guesses_add_up(
  guessed: [Herd],
  by_hand: [Herd],
  first: [Sighting],
  second: [Sighting],
  tolerances: Tolerances,
) {
  // From pair_up.
  require accounts_for(guessed, with_mark("", first), with_mark("", second))
  require leaves_no_pair_apart(guessed, with_mark("", first), with_mark("", second), tolerances)

  // From marked_herds.
  require accounts_for_marked(by_hand, first, second)
  require every herd in by_hand { follows_marks(herd, first, second) }

  claim accounts_for(guessed + by_hand, first, second)
  claim leaves_no_pair_apart(guessed + by_hand, first, second, tolerances)
  claim every herd in guessed { follows_marks(herd, first, second) }

  prove every herd in guessed {
    every sighting in herd.first { sighting.mark == "" }
  }

  prove every herd in guessed {
    every sighting in herd.second { sighting.mark == "" }
  }

  prove every one in first {
    one.mark == "" or any herd in by_hand { herd.first.has(one) and herd.second.size > 0 }
  }

  prove every other in second {
    other.mark == "" or any herd in by_hand { herd.second.has(other) and herd.first.size > 0 }
  }
}

proof fn mirroring_keeps_pairs(
  herds: [Herd],
  first: [Sighting],
  second: [Sighting],
  tolerances: Tolerances,
) {
  require leaves_no_pair_apart(herds, first, second, tolerances)
  require every herd in herds { herd.is_marked() or joins_only_near(herd, tolerances) }

  claim leaves_no_pair_apart(mirrored(herds), second, first, tolerances)
  claim every herd in mirrored(herds) { herd.is_marked() or joins_only_near(herd, tolerances) }
}
