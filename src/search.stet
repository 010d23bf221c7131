// Chooses the matches that fit best together, using no sighting twice. Taking the best match first
// wouldn't do: in a row of herds it can strand a sighting at each end, and count one herd too many.
import graph
import ./matches { Candidates, Match }

// How many partial choices the search keeps. Only a dense crowd of similar herds has more.
const default_width = 256

pub data Choice {
  labels: List<Int>,   // For each sighting, the first member of its match, or else its own index.
  crowded: List<Int>,  // A sighting from each crowd in which the choice may not be the best.
}

// The choices so far. Two plans that have taken the same later sightings have the same future, so
// only the better one is kept.
data Plan { taken: List<Int>, score: Int, latest: Int? }

// One chosen match, and the step before it. Plans share their earlier steps.
data Step { chosen: Int, previous: Int? }

// One way to continue a plan: by a match, or by none.
data Move { plan: Int, chosen: Int?, rank: Int }

// True if these sightings share a label, and no other has it.
pub spec fn is_group(members: [Int], labels: [Int]) -> Bool {
  members.size > 0
    and (every member in members { 0 <= member < labels.size })
    and every at, label in labels { (label == labels[members[0]]) == members.has(at) }
}

// True if the sighting's label picks out one of the matches.
pub spec fn is_matched(sighting: Int, matches: [Match], labels: [Int]) -> Bool {
  any found in matches {
    found.members.has(sighting) and is_group(found.members, labels)
  }
}

// `order` lists every sighting's index once. The search is exact for longest if sightings that
// might match are close together in it.
pub fn choose(candidates: Candidates, order: [Int], width: Int = default_width) -> Choice {
  claim result.labels.size == order.size

  // Only matches are put together, and none is passed over unless one of its sightings is taken.
  claim every sighting in 0..order.size {
    is_matched(sighting, candidates.matches, result.labels) or is_group([sighting], result.labels)
  }

  claim every found in candidates.matches {
    any member in found.members { is_matched(member, candidates.matches, result.labels) }
  }

  matches = candidates.matches
  var search = Search(matches, order), crowded = List<Int>()
  for cluster in clusters(matches, order) {
    var is_exact = not cluster.any(sighting => candidates.crowded.has(sighting))
    for sighting in cluster {
      if not search.decide(sighting, width) { is_exact = false }
    }

    if not is_exact { crowded.push(cluster[0]) }
  }

  Choice { labels: labels_of(matches, settle(matches, search.proposal(), order.size)), crowded }
}

// True if each chosen match is chosen by all of its members, and by no other sighting.
spec fn is_consistent(chosen: [Int?], matches: [Match]) -> Bool {
  every sighting, choice in chosen {
    if choice is some(at) {
      0 <= at < matches.size
        and matches[at].members.has(sighting)
        and every member in matches[at].members {
          0 <= member < chosen.size and chosen[member] == at
        }
    }
  }
}

spec fn is_touched(found: Match, chosen: [Int?]) -> Bool {
  any member in found.members { 0 <= member < chosen.size and chosen[member] is not none }
}

// Returns the match that each sighting is in. It takes the proposed matches, and then any others
// whose sightings are still free, which a search that dropped plans can leave.
fn settle(matches: [Match], proposal: [Int], count: Size) -> List<Int?> {
  claim result.size == count, is_consistent(result, matches)
  claim every found in matches { is_touched(found, result) }

  var chosen: List<Int?> = List.filled(count, none)
  for at in proposal { take_if_free(edit chosen, matches, at) }
  for at in 0..matches.size {
    // A sighting that's taken stays taken, so one pass is enough.
    invariant every done in 0..at { is_touched(matches[done], chosen) }

    take_if_free(edit chosen, matches, at)
  }

  chosen
}

fn take_if_free(edit chosen: List<Int?>, matches: [Match], at: Int) {
  require 0 <= at < matches.size
  proved require is_consistent(chosen, matches)

  claim chosen.size == old chosen.size,
    is_consistent(chosen, matches),
    is_touched(matches[at], chosen)
  claim every sighting, choice in old chosen { choice is none or chosen[sighting] == choice }

  members = matches[at].members
  if members.any(member => chosen[member] is not none) { return }
  for done, member in members {
    invariant every sighting, choice in chosen {
      choice == if members[..done].has(sighting) { some(at) } else { (old chosen)[sighting] }
    }

    chosen[member] = at
  }
}

fn labels_of(matches: [Match], chosen: [Int?]) -> List<Int> {
  proved require is_consistent(chosen, matches)

  claim result.size == chosen.size
  claim every sighting, choice in chosen {
    if choice is some(at) {
      is_group(matches[at].members, result)
    } else {
      is_group([sighting], result)
    }
  }

  List.filled_by(chosen.size, sighting => {
    if chosen[sighting] is some(at) { matches[at].members[0] } else { sighting }
  })
}

// Groups the sightings that compete for one another. Searching a group at a time keeps unrelated
// choices from multiplying.
fn clusters(matches: [Match], order: [Int]) -> List<List<Int>> {
  var sets = graph.UnionFind.new()
  for found in matches {
    for member in found.members { _ = sets.union(found.members[0], member) }
  }

  roots = sets.labels(order.size)
  order.group_by(sighting => roots[sighting]).values()
}

type Search {
  matches: [Match],
  led_by: List<List<Int>>,  // For each sighting, the matches of which it's the first to be decided.
  worth: List<Int>,         // For each sighting, its share of the best match that it's in.
  plans: List<Plan>,
  steps: List<Step>,
}

fn Search.new(matches: [Match], order: [Int]) -> Search {
  var turns = List.filled(order.size, 0)
  for turn, sighting in order { turns[sighting] = turn }

  var led_by = List.filled(order.size, List<Int>()), worth = List.filled(order.size, 0)
  for at, found in matches {
    leader = found.members.min_by(member => turns[member]) else panic("a match has members")
    led_by[leader].push(at)
    for member in found.members {
      worth[member] = max(worth[member], found.score / found.members.size)
    }
  }

  Search { matches, led_by, worth, plans: [Plan { taken: [], score: 0, latest: none }], steps: [] }
}

// Continues each plan in every way that it can treat this sighting. Returns false if there were
// more than `width` plans, so that the least promising were dropped.
fn Search.decide(edit self, sighting: Int, width: Int) -> Bool {
  var plans = List<Plan>(), futures = Set<List<Int>>(), is_exact = true
  for move in @moves(sighting) {
    var plan = copy @plans[move.plan]
    if move.chosen is some(chosen) {
      plan.taken = (plan.taken + @matches[chosen].members).sorted()
      plan.score += @matches[chosen].score
    }

    plan.taken.retain(member => member != sighting)
    if not futures.add(plan.taken) { continue }
    if plans.size == width {
      is_exact = false
      break
    }

    if move.chosen is some(chosen) {
      @steps.push(Step { chosen, previous: plan.latest })
      plan.latest = @steps.size - 1
    }

    plans.push(plan)
  }

  @plans = plans
  is_exact
}

// Returns the most promising first. A rank is the score less the worth of the later sightings that
// were used up for it, so it orders plans with the same future by their scores.
fn Search.moves(self, sighting: Int) -> List<Move> {
  var moves = List<Move>()
  for at, plan in @plans {
    rank = plan.score - @worth_after(plan.taken, sighting)
    moves.push(Move { plan: at, chosen: none, rank })
    for chosen in @led_by[sighting] {
      found = @matches[chosen]
      if found.members.any(member => plan.taken.has(member)) { continue }
      gain = found.score - @worth_after(found.members, sighting)
      moves.push(Move { plan: at, chosen, rank: rank + gain })
    }
  }

  moves.sort_by_int(move => -move.rank)
  moves
}

fn Search.worth_after(self, members: [Int], sighting: Int) -> Int {
  members.sum(member => if member == sighting { 0 } else { @worth[member] })
}

// The best plan's matches. Once every sighting is decided, none is taken, so one plan is left.
fn Search.proposal(self) -> List<Int> {
  var proposal = List<Int>(), latest = @plans[0].latest
  while latest is some(at) {
    proposal.push(@steps[at].chosen)
    latest = @steps[at].previous
  }

  proposal
}
