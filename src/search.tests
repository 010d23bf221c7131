import random

fn link(members: List<Int>, score: Int) -> Match { Match { members, score } }

fn complete(matches: List<Match>) -> Candidates { Candidates { matches, crowded: Set() } }

test "two fair pairs beat the one good pair between them" {
  matches = [link([0, 2], 6), link([1, 2], 9), link([1, 3], 6)]
  expect choose(complete(matches), [0, 2, 1, 3]) == Choice { labels: [0, 1, 0, 1], crowded: [] }
}

test "with nothing to match, each sighting is alone" {
  expect choose(complete([]), [1, 0]).labels == [0, 1]
  expect choose(complete([]), []).labels.is_empty()
}

test "a search that had to drop plans says so" {
  matches = [link([1, 3], 6), link([1, 4], 9), link([2, 3], 6), link([2, 4], 6)]
  expect choose(complete(matches), [0, 1, 2, 3, 4], width: 1)
    == Choice { labels: [0, 1, 2, 2, 1], crowded: [1] }
}

test "a crowd whose matches weren't all listed is pointed out, once" {
  matches = [link([0, 3], 6), link([1, 4], 6), link([2, 4], 9)]
  expect choose(Candidates { matches, crowded: Set.of([2, 4]) }, [0, 1, 2, 3, 4]).crowded == [1]
}

// Tries every set of matches that share no sighting.
fn best_score(matches: [Match]) -> Int {
  first = matches.first() else return 0
  others = matches[1..].filter(other => not other.members.any(member => first.members.has(member)))
  max(best_score(matches[1..]), first.score + best_score(others))
}

// Fails the test unless every group of two or more is one of the matches.
fn score_of(labels: [Int], matches: [Match]) -> Int {
  var total = 0
  for _, members in List.filled_by(labels.size, at => at).group_by(at => labels[at]) {
    if members.size == 1 { continue }
    found = matches.first_where(found => found.members == members) else panic("not a match")
    total += found.score
  }

  total
}

type Width = Int where 1 <= it <= 40

test "the choice is as good as the best of all, unless it says that it's crowded" (
  seed: u64,
  width: Width,
) {
  var rng = random.new(seed), order = List.filled_by(10, at => at), matches = List<Match>()
  for _ in 0..rng.below(25) {
    rng.shuffle(edit order)
    members = order[..2 + rng.below(2)].sorted()
    if not matches.any(found => found.members == members) {
      matches.push(link(members, 1 + rng.below(20)))
    }
  }

  best = best_score(matches)
  expect score_of(choose(complete(matches), order, width: 1024).labels, matches) == best

  narrow = choose(complete(matches), order, width)
  score = score_of(narrow.labels, matches)
  expect score == best or not narrow.crowded.is_empty()

  // However narrow the search, it leaves no match whose sightings are all alone.
  alone = order.filter(at => narrow.labels.count(label => label == narrow.labels[at]) == 1)
  expect not matches.any(found => found.members.all(member => alone.has(member)))
}
